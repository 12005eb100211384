# Three sites keep logging while the network loses, delays and repeats their messages.
employer acme
employer brightwire
college northtech

loss 30
repeat 30
delay 1 25

log acme ana 8
log brightwire ben 7
log northtech ana 6
log northtech ben 6
wait 60

# Only acme hears of this correction for now.
split acme
correct acme ana 2
crash northtech
log brightwire ben 8
wait 30
show

heal
restart northtech
retire acme
wait 100
