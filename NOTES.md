# Notes
README.md explains the terms. There are no open questions about the spec.

## What must always hold
1. No hour and no correction is counted twice, however often or late a message arrives.
2. Once a site has accepted an entry, no crash, lost message or retirement loses it.
3. When the faults stop, the network settles. Every active site then shows the hours logged minus all
   corrections, including those that successors made. If there is an active site, every retirement
   has finished.
4. No hour is taken back twice. At most one site at a time can accept corrections of a site's hours,
   and no total or figure in a statement is ever below zero.
5. Once a site has retired, its saved figures and the successor that it named never change. Each
   statement that it gives has the warning that it may be out of date.
6. A retiring site shuts down only after another site has saved its final figures, and never before
   its closing time, even after a crash. At each closing time, exactly one line says that the site
   shut down or why it didn't.
   - It closes on time if it's running and its receipt came before that tick. It saves the receipt,
     so a crash and restart don't make it late, unless the crash comes while that waits for the disk.
   - Otherwise it misses its time, and stays up until it has a receipt. If it's crashed, it gives that
     as its reason, whether or not it had one.
   - If it saves a receipt later on its closing tick, it shuts down then and hasn't missed its time.
     Its one line is "shuts down, as OTHER has saved its final figures".
7. Spacing out the entries of a few sites doesn't make a run slow or huge, with one limit: offers to
   a peer that's out of reach or delayed cost time and memory by the tick.
8. Two ledgers are compared or merged only if their versions tell which knows more. Every caller has
   to prove that.

## Other rules
### Scenarios
- The sites are fixed at the start. None joins later, and retiring can't be undone.
- Hours are whole numbers. Hours and ticks in one line run from 1 to 4,294,967,295.
- Names are single words, and are compared byte for byte. So case matters, and `björn` typed with a
  separate accent, or `ana` with a no-break or zero-width space after it, is a second apprentice.
- A scenario with a mistake in it plays no step at all.
- A step that a site can't take, such as an entry while it's crashed or retiring, is reported as
  refused. It isn't tried again, doesn't count as due, and doesn't change the exit code.
- `--successors` keeps a seed's scenario, but names successors in most of its retirements, and puts
  corrections for other sites in place of some entries. So those count toward `--entries`.

### Totals
- Every table has a row for each apprentice that the scenario names, even on a later line or only in
  a `statement`.
- An entry or a retirement is saved and accepted in one step, so no crash comes between the two. News
  from peers, including a receipt, waits up to 2 ticks for the disk, and a crash in that time loses it.
- A total that hasn't heard of a correction is behind, and not inflated. If 80 hours are logged and 72
  taken back, a late message can take another site from 0 to 80 until it hears of the correction.

### Retiring
- Any other site can be named as a successor, even one that has retired or shut down. If that leaves
  no one in charge of some hours, they still count, and can never be corrected.
- A successor can only take hours back. It can't log any for the site that retired.
- On a perfect network a receipt takes up to 9 ticks, if the first peer that the site tries is active.
  So even there `closing in 9` can be missed, and so can a much later time if many sites retire at once.
- If every site retires, those whose figures no active site took over stay up for good, even one that
  retired first. No hours are lost and the audit passes, but it may be that no site shows the full total.

### The network
- Offers don't back off. A site goes on making one every 5 ticks, however long a peer doesn't answer.
- A split loses the messages that cross it, whether they're sent or arrive while it lasts. A new
  split replaces the last one.
- A replay gets past splits and loss, and includes messages that were lost the first time.

### `settle`
- It runs on to the last closing time even if that site then has to stay up. If it starts by that
  tick, and no message or save comes later, it audits on that tick, and leaves nothing pending. Any
  other `settle` ends with its last timer, which can be up to 5 ticks after all is quiet.
- A site that's waiting to close may go on making offers to a peer that has shut down. `wait` plays
  those, but `settle` skips them once the site has no others to make.
- Afterwards the earlier loss, repeat and delay apply again, but a split stays healed.
