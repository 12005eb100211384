# Reviews

## 2027-01-06: the whole program, as of 0605bde
One bug, which is slowness. I saw no wrong total, lost hour, early shutdown or panic.

### Bug: a run takes minutes when time passes between its entries
Input: 5 sites, 3,001 apprentices and 50,000 entries, one on each tick, on a perfect network.

    awk 'BEGIN {
      for (s = 0; s < 5; s++) print "employer s" s
      for (i = 1; i <= 50000; i++) { print "log s" i % 5, "p" i % 3001, 8; print "wait 1" }
    }' | tmp/main run -

**Right answer:** the audit, in seconds. Hours that come in a few at a time are the ordinary case, and
each tick brings just one entry of news. README.md warns that large runs are costly, but gives "up
to 5 seconds" for six times the sites and four times the entries, and doesn't say that spacing the
entries out matters.

**What it did:** it had printed nothing after 580 seconds, when I stopped it. The first 10,000 entries
alone take 39 seconds. With sites and apprentices drawn at random, 50,000 entries took 236 seconds,
and passed the audit.

This machine is slower than README.md's, whose 30-site run (seed 5) takes 11 seconds here. But the
same 50,000 entries over the same ticks take only 5 seconds here, with a `wait 1000` after each 1,000.

### For the owner to decide
README.md or NOTES.md names each of these, and each could hurt a user. Below, `a` is an employer, `b`,
`c` and `d` are colleges, and commas separate a scenario's lines.
1. **A site can miss its closing time, and nothing says so.** With `log a ana 1, split a, retire a
   closing in 100, wait 200`, it's still up at tick 200, and the run exits with 0. Even on a perfect
   network, `closing in 9` is missed. With 100 sites, of which the first 50 all retire `closing in
   100`, 31 miss it, and the last is 156 ticks late. Staying up keeps the hours safe, and is NOTES.md's
   first question. Should a line at least report it?
2. **A site that's waiting to close gives out-of-date statements, with no warning,** though they're
   what it stays up for. After `log a ana 80, retire a to b closing in 1000`, b took back 72 hours,
   retired to c and shut down. 500 ticks on, a still said "80 left, b in charge". One of the ticket's
   cases asks for the old figures.
3. **A long `wait` for a closing can take minutes on a perfect network.** `retire a closing in
   4294967295, wait 8, retire d, wait 4294967295` took 256 seconds here. With `record a` first, and
   31,536,000 (a year of seconds) for both numbers, it took 5 seconds and 415 MB.
4. **A bad choice of successor is accepted, and those hours can never be corrected.** That follows
   `retire a to b` if b has shut down without a successor, or if b then retires to a.
5. **If every site retires at once, none shows the full total.** With 1 hour logged at a and 2 at b,
   they show 1 and 2 for good, stay up past their closing times, and the run exits with 0.
6. **Names that look the same can split an apprentice's hours.** `björn` typed in two ways gives two
   rows, and so does `ana` with and without a no-break or zero-width space after it.
7. **Hours logged at a crashed site are refused, and never counted.** A line says so, but the run
   still ends "every active site shows the hours that are due", and exits with 0.

### What I tried
- 60,000 random scenarios of 1 to 9 sites, with closing times, successors, crashes, splits, replays
  and the longest delays. A separate model read each trace, and checked the totals, who made each
  correction, that a remaining site had each leaver's figures, and which sites closed, when and in
  what order. None broke a rule. Nor did 5,000 new seeds of `stress --successors`.
- The edges of a closing time: 9 and 10 ticks, the largest, and crashes and restarts just before and
  on it. Also circles of successors, and a chain of 498 that all close on one tick.
- Text: a byte order mark, CRLF and CR line ends, `#` in a name, Persian, Japanese and emoji names,
  sites named `to`, `closing` and `in`, and odd ways to write a number.
- Files: empty, missing, cut short, a folder, a link, a full disk for output, and the program's output
  piped into itself.
