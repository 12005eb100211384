# A site corrects a mistake and retires. Long after, everything that it ever sent turns up again,
# including the figure from before the correction. Ana has 8 + 6 = 14 hours, both before and after.
employer acme
employer brightwire
college northtech

repeat 50
delay 1 10
record acme

log acme ana 80
log northtech ana 6
wait 50
correct acme ana 72
retire acme
settle

crash northtech
restart northtech
replay acme
wait 50
replay acme
