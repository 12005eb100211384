# Notes

## Open questions
- **Has a site missed its closing time if it shuts down later on that very tick?** Its receipt can
  arrive and be saved just after its turn to close. Rule 12 allows one line, so it's read as no miss,
  and the site prints only "shuts down, as OTHER has saved its final figures", where that happens.

## What must always hold
1. No hour and no correction is counted twice, however often or late a message arrives.
2. Once a site has accepted an entry, no crash, lost message or retirement loses it.
3. Once the network settles, every active site shows the hours logged minus all corrections,
   including those that successors made.
4. A retiring site shuts down only after another site has saved its final figures, even if that
   makes it miss its closing time.
5. A retired site's saved figures never change, and nor does the successor that it named.
6. No hour is taken back twice: no total, and no figure in a statement, is ever below zero.
7. When the faults stop, the network does settle, and every retirement finishes if a site is still
   active.
8. At most one site at a time can accept corrections of a site's hours.
9. A site never shuts down before its closing time, even after a crash.
10. A scenario without a closing time prints exactly what it did before there were closing times,
    apart from rule 11's warning.
11. A retiring site never gives a statement without the warning that it may be out of date.
12. At each closing time, exactly one line says that the site shut down or why it didn't.
13. Spacing out the entries of a few sites doesn't make a run slow or huge.

## Other rules
- The sites are fixed at the start. None joins later, and retiring can't be undone.
- Hours are whole numbers. Hours and ticks in one line run from 1 to 4,294,967,295.
- Every table has a row for each apprentice that the scenario names, even on a later line or only in
  a `statement`.
- Names are single words, and are compared byte for byte. So case matters, and `björn` typed with a
  separate accent, or `ana` with a no-break space after it, is a second apprentice.
- An entry or a retirement is saved and accepted in one step, so no crash comes between the two. News
  from peers waits up to 2 ticks for the disk, and a crash in that time loses it.
- A step that a site can't take, such as an entry while it's crashed or retiring, is reported as
  refused. It isn't tried again, doesn't count as due, and doesn't change the exit code.
- A retiring site takes in no more news, so its own totals and statements may stay behind.
- A total that hasn't heard of a correction is behind, and not inflated. If 80 hours are logged and 72
  taken back, a late message can take another site from 0 to 80 until it hears of the correction.
- If every site retires, those whose figures no active site took over stay up for good, even one that
  retired first. No hours are lost, but it may be that no one site shows the full total.
- Offers don't back off. A site goes on making one every 5 ticks, however long a peer doesn't answer.
- A split loses the messages that cross it, whether they're sent or arrive while it lasts. A new
  split replaces the last one.
- A replay gets past splits and loss, and includes messages that were lost the first time.
- After `settle`, the earlier loss, repeat and delay apply again, but a split stays healed.
- A scenario with a mistake in it plays no step at all.
- Hours that no one is in charge of still count, and can never be corrected.
- A successor can only take hours back. It can't log any for the site that retired.
- `--successors` keeps a seed's scenario, but names successors in most of its retirements, and puts
  corrections for other sites in place of some entries. So those count toward `--entries`.
- To close on time, a site needs a receipt for its final figures before the closing tick. On a
  perfect network that takes up to 9 ticks, if the first peer that it tries is active.
- A site that's crashed at its closing time gives that as its reason, whether or not it has a receipt.
- A site with a closing time saves its receipt, beside its frozen ledger. So a crash and restart
  don't make it late, unless the crash comes in the 2 ticks that the receipt waits for the disk.
- `settle` runs on to the last closing time even if that site then has to stay up. If it starts by
  that tick, and no message or save comes later, it audits on that tick, and leaves nothing pending.
  Any other `settle` ends with its last timer, which can be up to 5 ticks after all is quiet.
- A site that's waiting to close may not hear that a peer has shut down, and goes on making it
  offers. `wait` plays those, but `settle` skips them once the site has no others to make.
