# Reviews

## 2027-01-06: the whole program, as of 0605bde
One bug, which is slowness. I saw no wrong total, lost hour, early shutdown or panic.

### Bug: a run takes minutes when time passes between its entries
Input: 5 sites, 3,001 apprentices and 50,000 entries, one on each tick, on a perfect network.

    awk 'BEGIN {
      for (s = 0; s < 5; s++) print "employer s" s
      for (i = 1; i <= 50000; i++) { print "log s" i % 5, "p" i % 3001, 8; print "wait 1" }
    }' | tmp/main run -

**Right answer:** the audit, in seconds. Hours that come in a few at a time are the ordinary case, and
each tick brings just one entry of news. README.md warns that large runs are costly, but gives "up
to 5 seconds" for six times the sites and four times the entries, and doesn't say that spacing the
entries out matters.

**What it did:** it had printed nothing after 580 seconds, when I stopped it. The first 10,000 entries
alone take 39 seconds. With sites and apprentices drawn at random, 50,000 entries took 236 seconds,
and passed the audit.

This machine is slower than README.md's, whose 30-site run (seed 5) takes 11 seconds here. But the
same 50,000 entries over the same ticks take only 5 seconds here, with a `wait 1000` after each 1,000.

### For the owner to decide
README.md or NOTES.md names each of these, and each could hurt a user. Below, `a` is an employer, `b`,
`c` and `d` are colleges, and commas separate a scenario's lines.
1. **A site can miss its closing time, and nothing says so.** With `log a ana 1, split a, retire a
   closing in 100, wait 200`, it's still up at tick 200, and the run exits with 0. Even on a perfect
   network, `closing in 9` is missed. With 100 sites, of which the first 50 all retire `closing in
   100`, 31 miss it, and the last is 156 ticks late. Staying up keeps the hours safe, and is NOTES.md's
   first question. Should a line at least report it?
2. **A site that's waiting to close gives out-of-date statements, with no warning,** though they're
   what it stays up for. After `log a ana 80, retire a to b closing in 1000`, b took back 72 hours,
   retired to c and shut down. 500 ticks on, a still said "80 left, b in charge". One of the ticket's
   cases asks for the old figures.
3. **A long `wait` for a closing can take minutes on a perfect network.** `retire a closing in
   4294967295, wait 8, retire d, wait 4294967295` took 256 seconds here. With `record a` first, and
   31,536,000 (a year of seconds) for both numbers, it took 5 seconds and 415 MB.
4. **A bad choice of successor is accepted, and those hours can never be corrected.** That follows
   `retire a to b` if b has shut down without a successor, or if b then retires to a.
5. **If every site retires at once, none shows the full total.** With 1 hour logged at a and 2 at b,
   they show 1 and 2 for good, stay up past their closing times, and the run exits with 0.
6. **Names that look the same can split an apprentice's hours.** `björn` typed in two ways gives two
   rows, and so does `ana` with and without a no-break or zero-width space after it.
7. **Hours logged at a crashed site are refused, and never counted.** A line says so, but the run
   still ends "every active site shows the hours that are due", and exits with 0.

### What I tried
- 60,000 random scenarios of 1 to 9 sites, with closing times, successors, crashes, splits, replays
  and the longest delays. A separate model read each trace, and checked the totals, who made each
  correction, that a remaining site had each leaver's figures, and which sites closed, when and in
  what order. None broke a rule. Nor did 5,000 new seeds of `stress --successors`.
- The edges of a closing time: 9 and 10 ticks, the largest, and crashes and restarts just before and
  on it. Also circles of successors, and a chain of 498 that all close on one tick.
- Text: a byte order mark, CRLF and CR line ends, `#` in a name, Persian, Japanese and emoji names,
  sites named `to`, `closing` and `in`, and odd ways to write a number.
- Files: empty, missing, cut short, a folder, a link, a full disk for output, and the program's output
  piped into itself.

## 2027-01-06: a second look, as of 4431e7a
Three more bugs: memory, slowness, and an audit that comes a few ticks late. I saw no wrong total or
statement, lost hour, early shutdown or panic. The code hasn't changed since the review above, so its
bug and its seven gaps stand. I have no gap to add.

### Bug 1: `record` or a long delay takes gigabytes when time passes between entries
Input: 2 sites, 3,000 apprentices and 30,000 entries over 150,000 ticks, in a file of 620 KB.

    awk 'BEGIN {
      print "employer a\ncollege b\nrecord a\nsplit a"
      for (i = 0; i < 30000; i++) { print "log a p" i % 3000, 8; print "wait 5" }
    }' | /usr/bin/time -f '%M KB' tmp/main run - > /dev/null

**Right answer:** some tens of MB at most. README.md says that offers to a peer that's out of reach,
if recorded or still on their way, hold "10 to 40 MB for each million ticks", which is up to 6 MB
here. Without the `record` line, the whole run takes 5 MB.

**What it did:** it passed the audit, but took 5.4 GB. It took the same without the split, on a
perfect network, and the same with `delay 1000000 1000000` in place of both lines. Each further entry
adds about 180 KB, so README.md's 200,000 entries would need about 36 GB. I didn't run that one.

### Bug 2: 1,500 sites with one entry each take minutes
Input: 3,000 lines, on a perfect network, with no retirement.

    awk 'BEGIN {
      for (s = 0; s < 1500; s++) print "employer s" s
      for (s = 0; s < 1500; s++) print "log s" s, "p" s, 8
    }' | tmp/main run - > /dev/null

**Right answer:** the audit, in seconds. A scheme could well have that many small employers, with an
apprentice each. README.md warns that large runs are costly, but sets no limit on sites, and its only
run of minutes has 3,000,000 entries. The same 1,500 sites with one entry in all take 2 seconds.

**What it did:** it passed the audit after 279 seconds, on a machine that was busy for part of that
time. With the machine idle, 200 sites took 0.5 seconds, 400 took 5, and 800 took 40.

### Bug 3: `settle` can audit after the last closing time, though all else is quiet
Input, with commas between its lines:

    employer a, college b, retire a closing in 100, wait 99, crash a, settle

**Right answer:** the audit at tick 100. The ticket says that `settle` runs on to the last closing
time, and "if all else is quiet by then, it audits on that tick". README.md says much the same. Here
`--trace` shows no message or save after tick 11, and `a` closes on time.

**What it did:** `tick 100: a shuts down, as its closing time has come`, then `tick 104: settled`. The
totals are right, but any later step comes 4 ticks late too.

It needs no crash. With colleges `a` to `d`, `retire a closing in 103, wait 8, retire d, wait 94,
settle` audits at tick 105, though the last message ended at 101. With `wait 90`, it audits at 103.

### What I tried
- 30,000 random scenarios of 1 to 12 sites, half of them with closing times. A separate model rebuilt
  every site's ledger from the trace. It agreed with all 72,869 statements, every row of every table,
  each refusal and its reason, and each message's loss, copies, delay, split and replay. It also
  looked at the audit's tick, which was late as in bug 3 in 494 of 5,786 settles that were quiet by
  the closing time.
- The program from before closing times (21653cf) against today's: the same trace for the 15,000
  scenarios that have none, and the same output from `generate` and `stress` for 600 seeds and sizes.
- Taking the successors, statements and `show`s out of each scenario moved no message or shutdown.
- For those 600 seeds, `stress`'s counts matched the trace of `generate | run`.
- The command line: seeds at both ends of their range, zero sizes, repeated flags, odd file names, a
  pipe as the file, and closed input and output. Text: Latin-1, NUL, tabs, a right-to-left override,
  a binary file, and a comment of 50 MB.
