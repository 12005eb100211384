# Acme's hours reach the college only by way of a peer that then retires in its turn.
employer acme
employer brightwire
employer cogworks
college northtech

loss 20
delay 1 6

split acme brightwire
log acme ana 8
retire acme
wait 200

# These two retire at once, and can reach only each other. Neither may shut down yet.
split brightwire cogworks
log brightwire ana 4
log cogworks ben 7
correct cogworks ben 2
retire brightwire
retire cogworks
wait 200
show

heal
wait 200
