# Both sides of a handover crash at the worst moment. Play it with --trace.
employer acme
college northtech

log acme ana 8
retire acme

# The offer arrives at tick 6, and northtech crashes before it can save it. So acme has to stay up.
wait 7
crash northtech
wait 20
show

# This time northtech saves it, but acme crashes before it can act on the receipt.
restart northtech
wait 7
crash acme
wait 10

# It restarts as frozen as it was, and asks again.
restart acme
log acme ana 1
