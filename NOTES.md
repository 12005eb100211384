# Notes

## Open questions
- **Who may correct a retired site's hours?** The spec doesn't say whose hours a correction may take
  back. Here a site takes back only hours that it logged itself, since two sites that can't reach
  each other could otherwise both take back the same hours, and leave a total below zero. The price
  is that a retired site's hours can never be corrected.
- **What if every site retires?** Only a site that was still active can take over another's figures,
  so the last ones to retire stay up for good.
- **Is a total that hasn't heard of a correction yet "inflated"?** We take it to be behind, and not
  inflated: no design can avoid it while sites are out of touch. So an old message can raise the
  total at a site that knew even less, but never at one that already had those hours.

## What must always hold
1. No hour and no correction is counted twice, however often or late a message arrives.
2. Once a site has accepted an entry, no crash, lost message or retirement loses it.
3. Once the network settles, every active site shows the hours logged minus the corrections.
4. A retiring site shuts down only after another site has saved its final figures.
5. A retired site's figures never change again.
6. No apprentice's total is ever below zero.
7. When the faults stop, the network does settle, and every retirement finishes if a site is still
   active.
