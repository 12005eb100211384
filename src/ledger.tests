fn entry(site: Site, change: Change, hours: Hours) -> Entry {
  Entry { account: Account { site, apprentice: 0 }, change, hours }
}

fn ledger_of(entries: [Entry]) -> Ledger {
  var ledger = Ledger.new()
  for each_entry in entries { ledger.record(each_entry) }
  ledger
}

fn merged(take ledger: Ledger, other: Ledger) -> Ledger {
  ledger.merge(other)
  ledger
}

test "a total is every site's hours minus its corrections" {
  ledger = ledger_of([entry(0, :log, 8), entry(1, :log, 5), entry(0, :correct, 2)])
  expect ledger.total(0, 2) == 11
  expect ledger.total(1, 2) == 0
  expect ledger.counters(Account { site: 0, apprentice: 0 }) == Counters { added: 8, taken_back: 2 }
}

test "a site takes back only what it has logged" {
  var ledger = ledger_of([entry(0, :log, 8), entry(1, :log, 5)])
  expect not ledger.allows(entry(1, :correct, 6))
  expect ledger.allows(entry(1, :correct, 5))
  ledger.record(entry(1, :correct, 5))
  expect not ledger.allows(entry(1, :correct, 1))
  expect ledger.total(0, 2) == 8
}

test "an old copy doesn't undo a correction" {
  before = ledger_of([entry(0, :log, 8)])
  after = ledger_of([entry(0, :log, 8), entry(0, :correct, 3)])
  expect after.covers(before) and not before.covers(after)
  expect merged(after, before).total(0, 1) == 5
  expect merged(before, after).total(0, 1) == 5
}

type DrawnSite = Int where 0 <= it <= 2
type DrawnApprentice = Int where 0 <= it <= 2
type History = List<(DrawnSite, DrawnApprentice, Change, Hours)>

// How many entries a ledger has heard of for each site's hours, and of which retirements.
data Knowledge { entry_counts: [u8; 3], retired: Map<Site, Retirement> }

fn ledger_from(history: History, knowledge: Knowledge) -> Ledger {
  var ledger = Ledger { retired: knowledge.retired }
  for (site, apprentice, change, hours) in history {
    next = Entry { account: Account { site, apprentice }, change, hours }
    if ledger.version(site) < knowledge.entry_counts[site] and ledger.allows(next) {
      ledger.record(next)
    }
  }

  ledger
}

test "the order and number of merges don't matter" (history: History, known: [Knowledge; 3]) {
  a = ledger_from(history, known[0])
  b = ledger_from(history, known[1])
  c = ledger_from(history, known[2])
  expect merged(a, b) == merged(b, a)
  expect merged(merged(a, b), c) == merged(a, merged(b, c))
  expect merged(merged(a, b), b) == merged(a, b)
}
