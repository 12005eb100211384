# Training hours counter sync

Apprentices earn training hours at employers and colleges, which are called *sites*. Each site keeps
its own copy of the totals, and swaps news with the others, its *peers*. This program has the rules
that each site follows, so that every hour counts exactly once. It plays them on a simulated network
that loses, delays and repeats messages while sites crash, restart and leave.

## A first run
A *scenario* is a text that names the sites, and then says what happens to them. Time in it is counted
in *ticks*. In this one, acme and northtech both log hours for ana. Then acme *retires*: it freezes its
figures and hands them on. It names northtech as its *successor*, the site that may correct those
hours from then on. It also sets a *closing time*, the tick at which it's to shut down. Later northtech
takes back 8 of acme's hours, and prints a *statement*, which lists ana's hours site by site.

    employer acme
    college northtech
    log acme ana 40
    log northtech ana 6
    retire acme to northtech closing in 100
    wait 30
    correct northtech ana 8 for acme
    statement northtech ana

That scenario is in scenarios/successor.txt. Build the program with `stet build`, and play it with
`tmp/main run scenarios/successor.txt`. This is all that it prints:

    tick 0: retire acme to northtech closing in 100
    tick 30: statement northtech ana
      acme: 40 logged, 8 taken back, 32 left, northtech in charge
      northtech: 6 logged, 0 taken back, 6 left, northtech in charge
      total 38
    tick 100: acme shuts down, as its closing time has come
    tick 100: settled, and every active site shows the hours that are due

         due      acme  northtech
              employer    college
               retired     active
    ana   38         -         38

The site that's *in charge* of some hours is the one that may correct them. Every run ends by letting
the network *settle*, which means that the faults stop and the sites sync until they have nothing left
to say. Then an *audit* checks that each site that hasn't retired shows the hours that are *due*, which
are those logged minus the corrections. The table calls such a site *active*. It calls one that has
retired "retiring" while it's still up, and "retired" once it has shut down.

## The commands
`run` plays a scenario, `generate` makes one up, and `stress` plays many and counts what happened.
A *seed* is a number that decides all that's left to chance, so the same seed gives the same run.

    tmp/main run scenarios/bad-network.txt --seed 2        # play a scenario
    tmp/main run scenarios/crash-in-handover.txt --trace   # with every message and save
    tmp/main generate --seed 7 | tmp/main run - --seed 7   # make one up, and play it
    tmp/main stress --runs 1000 --sites 8                  # play many

To see one of `stress`'s runs, give its seed and sizes to `generate`, and the seed to `run` too.
`generate` and `stress` both take `--successors`, which adds successors and their corrections.

The exit code is 0 if every audit passed, 1 if one failed, and 2 for a bad command line or scenario.
It's 101 if output couldn't be written, and 141 if its pipe was closed.

## Writing a scenario
After the sites, each line is a *step*, and `#` starts a comment. A `log` or `correct` step is an
*entry*. Time passes only in `wait` and `settle`, and the network starts out with no faults. There are
five scenarios in scenarios/, and NOTES.md has the finer rules.

| Line | What it does |
|-|-|
| `employer NAME`, `college NAME` | Names a site. Both kinds follow the same rules. |
| `log SITE APPRENTICE HOURS` | Adds hours. |
| `correct SITE APPRENTICE HOURS` | Takes back hours that this site logged. |
| `correct SITE APPRENTICE HOURS for OTHER` | Takes back hours that OTHER logged, if SITE is in charge of them. |
| `retire SITE` | Freezes the site's figures, and starts to hand them on. |
| `retire SITE to OTHER` | Does the same, and names OTHER as its successor, for good. |
| `retire SITE closing in TICKS`, `retire SITE to OTHER closing in TICKS` | Does the same, but the site stays up and answers statements until that many ticks have passed. |
| `crash SITE`, `restart SITE` | The site loses all that it hasn't saved, and starts again from the rest. |
| `loss PERCENT`, `repeat PERCENT` | Sets how many messages are lost, and how many of the rest arrive twice. |
| `delay SHORTEST LONGEST` | Sets how many ticks each message takes, so they can overtake each other. |
| `split SITE...`, `heal` | Cuts these sites off from the rest, and joins them again. |
| `record SITE`, `replay SITE` | Keeps all that the site sends from now on, and delivers it all again, newest first. |
| `wait TICKS` | Lets time pass. |
| `show` | Prints each site's totals. |
| `statement SITE APPRENTICE` | Prints what SITE has saved of each site's hours for the apprentice, and who is in charge of them. A retiring site adds a warning that its figures are frozen, and may be out of date. |
| `settle` | Restarts crashed sites, heals the network, runs with no faults until it's quiet and the last closing time has come, and audits. |

## How it works
- **Counting** (src/ledger.stet). What a site knows is its *ledger*. That has two counters for each
  apprentice at each site, one for hours added and one for hours taken back. Merging two ledgers keeps
  the higher of each counter. One site's counters make up a *page*, whose *version* is the number of
  entries that it has counted. Only one site at a time writes to a page, so merging just takes the
  later version. Versions share the memory for all that they have in common (src/trie.stet).
- **Syncing** (src/node.stet). Every 5 ticks, a site sends an *offer* of its whole ledger to the next
  peer that may lack some of it. The peer saves the news, and then sends an *answer* with its own
  ledger. A site shows and sends only what it has saved, and falls quiet once every active peer has
  caught up.
- **Retiring** (src/node.stet). The site marks itself retired in its ledger, which then never changes,
  and goes on offering it. A *receipt* is a message which shows that a peer has saved all of that
  ledger, mark included. The peer mustn't be one that the ledger says has retired. It's called the
  site's *confirmer*, and it needn't be the successor. The site may shut down only once it has a
  receipt. Its ledger also has the figures of sites that left before it, so those are handed on too.
  Figures stay under the name of the site that logged them, so its old messages have nothing to add.
- **Successors** (src/chains.stet). The mark names the successor, so that news travels with the final
  figures. A successor may retire in its turn, which makes a *chain*. Each site follows the chain in
  its saved ledger to the first site that hasn't retired, and that one is in charge. If the chain ends
  with no successor, or goes round in a circle, no one is. The site in charge corrects by raising the
  retired site's taken-back counter in its own ledger. It has the final figures of every site before
  it in the chain, so it carries on from where they stopped.
- **Closing times** (src/node.stet and src/observer.stet). The site saves its closing time beside its
  ledger, and its receipt too once that comes. It goes on syncing, and shuts down at that time. **If
  it has no receipt by then, it stays up,** since leaving could lose hours. A site that misses its
  time, for that reason or because it's crashed, says so on that tick. It then shuts down after its
  next receipt, like one with no closing time.

src/cluster.stet holds all the sites and their messages, and src/simulation.stet chooses what happens
to them next. The files whose names end in `_lemmas.stet` have only proofs. Each file's tests are
beside it, and those of the whole command are in src/main.tests, src/end_to_end/ and test/.

## What it costs
A message costs the same however many apprentices there are, so spacing entries out costs little. An
entry holds about 1 KB more while a message from before it is recorded or on its way. These are
measurements of `run` on one core. Tests hold runs like the first three to 10 seconds, and limit what
entries and messages allocate. They hold the others to no limit.

| Sites | Apprentices | Entries | Scenario | Time | Memory |
|-:|-:|-:|-|-|-|
| 5 | 3,001 | 50,000 | an entry on each tick | 0.2 seconds | 10 MB |
| 2 | 3,000 | 30,000 | one every 5 ticks, split and recorded | 0.1 seconds | 25 MB |
| 2 | 3,000 | 30,000 | one every 5 ticks, with a delay of 1,000,000 | 0.2 seconds | 30 MB |
| 2 | 50,000 | 1,000,000 | one every 5 ticks, split and recorded | 3 seconds | 900 MB |
| 5 | 50,000 | 3,000,000 | an entry on each tick | 11 seconds | 400 MB |
| 30 | 3,000 | 200,000 | from `generate`, seeds 1 to 20 | up to 0.5 seconds | 35 MB |
| 100 | 50,000 | 3,000,000 | from `generate`, seeds 1 and 2 | 35 to 55 seconds | 730 MB |
| 800 | 800 | 800 | an entry at each site | 25 seconds | 130 MB |
| 1,500 | 1,500 | 1,500 | an entry at each site | over 3 minutes | 450 MB |

Many sites are costly, since each offers to every other and each message has a page for every site
with hours. Twice the sites take about ten times as long.

A short scenario can be costly too. While a peer is out of reach, or its answer is delayed, every offer
to it is simulated, so the longest `wait` takes a minute or more for each site that's trying. If those
offers are recorded or still on their way, they also hold 10 to 40 MB for each million ticks, which is
more than most machines have for the longest `wait`. That goes by the ticks and not the entries: with
1,000 ticks between entries, the second run above takes 420 MB, and the third 15 seconds. A site that's
waiting to close keeps trying too, if it hasn't heard that a peer has shut down. And each `show` or
`settle` adds up all the entries so far, so 80,000 entries with one after each take up to 20 seconds.

## What's proved
`stet prove` checks what this section says, for every input.

These hold for any number of sites, and any order of entries, losses, delays, repeats, crashes and
retirements (src/cluster.stet, src/node.stet, src/ledger.stet and src/chains.stet). Here the sites have
*settled* when none is crashed, has anything left to offer, or has a receipt and is still up.
- No site ever counts more hours, or more corrections, than were entered. A message that has no news
  for a site changes none of its counters.
- What a site has saved of any site's hours is exactly the first so many entries for them. So it's a
  figure that those hours really had, and taking the later page keeps the higher of each counter.
- A running, active site accepts all hours. It accepts a correction exactly when it's in charge of
  those hours and enough are left, counting the corrections made at every site. Every accepted entry
  stays on the disk of some site that hasn't shut down.
- The site in charge is the first along the chain of successors that hasn't retired, if there is one,
  going by the retirements that a site has saved. No two sites take themselves to be in charge of the
  same hours.
- No hour is taken back twice: a site and its successors never take back more of an apprentice's
  hours than that site logged.
- No saved counter ever goes down, even in a crash, and no total is below zero.
- Once the sites have settled, every active site's totals are the hours logged minus the corrections,
  including those of retired sites and successors. That they already agree while a site is waiting
  for its closing time is only tested.
- A site shuts down only after it has retired and another site has saved its final figures. It then
  stays down, and sends and takes in nothing more.
- A site never shuts down before the closing time that it has saved, and no crash or later step
  cancels or moves that time. At that time, a running site is free to shut down exactly when it has a
  receipt, even one that it saved before a crash. Working out the closing time, keeping the clock and
  shutting the site down on time are only tested.
- A crash loses all that the site had heard and not saved, and changes no other site. A message
  that has been delivered can be delivered again.
- A retired site's saved ledger never changes. Any ledger that says it has retired has all of its
  figures, and the successor that it named.
- Only a crash, or saving something new, gives a site more to offer. Peers that are owed an offer
  take turns, and every offer that's received is answered at the next save, unless a crash comes
  first. No later save answers it again, and an answer is never answered.

These say that the sites get somewhere once the faults stop, from any state that they can be in
(src/settling.stet). In a *lap*, a site makes up to as many offers as there are sites. Each offer to
a running peer arrives and is saved, and its answer comes back, before the next is made.
- After one lap, every running, active peer has all of that site's figures. If there is such a peer
  and the site is retiring, it then has its receipt, however many others are crashed.
- Restart the crashed sites, and give each site a lap in turn, twice over. Then let every closing time
  pass, and shut down the sites that have a receipt. The sites have now settled, and if any is active,
  every retirement has finished.

These are about the audit (src/audit.stet, src/simulation.stet, src/settle_step.stet, src/stress.stet
and src/main.stet).
- It passes sites that have settled. It reports those that haven't, each wrong total at an active
  site, and each retirement that's unfinished while a site is active.
- Every run is audited. `stress` keeps the seed of each run that fails an audit, and the exit code is
  1 exactly when some audit has failed.

The proofs suppose that a save is all or nothing, that a disk survives a crash, and that nobody
forges or damages a message. They say nothing of a run that panics, as it would if a 64-bit counter
overflowed, or that runs out of memory.

## What's only tested
`stet test --scripts` tries these on chosen and random scenarios.
- The sites settle on the simulation's own timers, where laps overlap and old messages are still
  arriving. The proof covers just the order above. Each run's audit checks this too, and allows four
  laps' time after the last late message or closing time.
- No message or timer is left once the sites have settled. The audit doesn't look at those.
- Naming a successor changes no message's or shutdown's timing, and a statement changes no site.
- The simulation closes each site on its tick, in the order that they retired. `settle` waits for the
  last, and audits on that tick if all is quiet by then.
- Each closing time has exactly one line, which says that the site shut down or why it didn't.
- Each statement from a retiring site has the warning, and no other does.
- The network loses, repeats, delays, splits and replays just as the scenario asks, and the
  generator's scenarios are harsh and varied.
- A run's last audit comes after its last step, and is asked about every apprentice.
- Scenarios are read correctly, and the simulation's timing, the printed report, the statements and
  `stress`'s counts are right.
