employer acme
college northtech
log acme ana 40
log northtech ana 6
retire acme to northtech closing in 100
wait 30
correct northtech ana 8 for acme
statement northtech ana
