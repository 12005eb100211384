# Notes

## Open questions
- **Who may correct a retired site's hours?** The spec doesn't say whose hours a correction may take
  back. Here a site takes back only hours that it logged itself, since two sites that can't reach
  each other could otherwise both take back the same hours, and leave a total below zero. The price
  is that a retired site's hours can never be corrected. The alternative is to let any site correct
  any hours, and accept that risk.
- **What if every site retires?** Only a site that was still active can take over another's figures,
  so any whose figures weren't taken over in time stays up for good, even if it retired first. No
  hours are lost, but they may be spread over those sites, with none showing the full total. The
  alternative is to let one of them go on taking in the others' figures after it has retired.
- **Is a total that hasn't heard of a correction yet "inflated"?** We take it to be behind, and not
  inflated: no design can avoid it while sites are out of touch. So an old message can raise the
  total at a site that knew even less, but never at one that already had those hours. If 80 hours
  are logged and 72 taken back, a late message can take another site from 0 to 80 until it hears of
  the correction.
- **Are two names that look alike one apprentice?** Here names are compared byte for byte. So `björn`
  typed with a separate accent, or `ana` with a no-break space after it, is a second apprentice, and
  the hours are split over two rows that look the same. The alternative is to join or refuse them.
- **How long may a site keep trying a peer that doesn't answer?** Here it offers every 5 ticks for
  ever, so a very long outage is slow to simulate (README.md has the figures). The alternative is to
  back off, which would make the sites slower to catch up afterward.

## What must always hold
1. No hour and no correction is counted twice, however often or late a message arrives.
2. Once a site has accepted an entry, no crash, lost message or retirement loses it.
3. Once the network settles, every active site shows the hours logged minus the corrections.
4. A retiring site shuts down only after another site has saved its final figures.
5. A retired site's figures never change again.
6. No apprentice's total is ever below zero.
7. When the faults stop, the network does settle, and every retirement finishes if a site is still
   active.

## Other rules
- The sites are fixed at the start. None joins later, and retiring can't be undone.
- Hours are whole numbers. Hours and ticks in one line run from 1 to 4,294,967,295.
- Every table has a row for each apprentice that the scenario names, even on a later line. Names are
  single words, and case matters.
- An entry or a retirement is saved and accepted in one step, so no crash comes between the two. News
  from peers waits up to 2 ticks for the disk, and a crash in that time loses it.
- A step that a site can't take, such as an entry while it's crashed or retiring, is reported as
  refused. It isn't tried again, doesn't count as due, and doesn't change the exit code.
- A retiring site takes in no more news, so its own totals may stay behind.
- A split loses the messages that cross it, whether they're sent or arrive while it lasts. A new
  split replaces the last one.
- A replay gets past splits and loss, and includes messages that were lost the first time.
- After `settle`, the earlier loss, repeat and delay apply again, but a split stays healed.
- A scenario with a mistake in it plays no step at all.
