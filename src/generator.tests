type SmallCount = Int where 1 <= it <= 7

test "a generated scenario has the size that was asked for, and can be read back" (
  sites: SmallCount,
  apprentices: SmallCount,
  entries: SmallCount,
  seed: Int,
) {
  made = generate(Shape { sites, apprentices, entries, successors: each(false, true) }, seed)
  expect made.sites.size == sites
  expect made.steps.count(step => step is :enter(_)) == entries
  expect made.steps.count(step => step is :retire(_, _, _)) < sites
  expect scenario.parse(made.text()).text() == made.text()
}

test "generated scenarios have every kind of trouble" {
  text = List
    .filled_by(5, seed => generate(Shape { sites: 5, apprentices: 3, entries: 50 }, seed).text())
    .join("")
  for word in "correct retire crash restart loss repeat delay split heal replay".words() {
    expect text.contains("\n{word}")
  }
}

// The steps of twenty scenarios.
fn samples() -> List<List<Step>> {
  List.filled_by(20, seed => generate(Shape { sites: 5, apprentices: 3, entries: 50 }, seed).steps)
}

test "the trouble is severe, and differs from seed to seed" {
  scenarios = samples()
  expect Set.of(scenarios).size == scenarios.size
  expect scenarios.any(steps => steps.count(step => step is :retire(_, _, _)) == 4)

  steps = scenarios.flat_map(one => one)
  expect steps.any(step => step is :loss(percent) and percent > 50)
  expect steps.any(step => step is :repeat(percent) and percent > 40)
  expect steps.any(step => step is :delay(delay) and delay.longest > 50)

  // Every apprentice has hours at several sites.
  accounts =
    Set.of(steps.filter_map(step => if step is :enter(entry) { entry.account } else { none }))
  for apprentice in 0..3 {
    expect accounts.count(account => account.apprentice == apprentice) >= 3
  }
}

test "leavers' old messages turn up during a scenario, and again once it has settled" {
  var early_replays = 0
  for steps in samples() {
    recorded = steps.filter_map(step => if step is :record(site) { site } else { none })
    settled_at = steps.find(:settle) else panic("the scenario never settles")
    expect steps[settled_at + 1..] == recorded.map(site => Step.replay(site))
    expect recorded.count(site => steps.has(:retire(site, none, none)))
      == min(steps.count(step => step is :retire(_, _, _)), 3)
    early_replays += steps[..settled_at].count(step => step is :replay(_))
  }

  expect early_replays > 20
}

test "successors change only retirements and entries" (sites: SmallCount, seed: Int) {
  shape = Shape { sites, apprentices: 3, entries: 50 }
  plain = generate(shape, seed).steps
  steps = generate(Shape { ..shape, successors: true }, seed).steps
  expect steps.size == plain.size
  for index, step in steps {
    match step {
      :retire(site, _, closing_in) =>
        expect plain[index] == :retire(site, none, none) and closing_in is none
      :enter(entry) if entry.successor is not none =>
        expect plain[index] is :enter(own) and own.successor is none
      else => expect plain[index] == step
    }
  }
}

test "successors come in chains, circles and dead ends" {
  var endings = Set<Text>()
  for seed in 0..40 {
    var ledger = Ledger.new()
    for step in generate(
      Shape { sites: 5, apprentices: 1, entries: 1, successors: true },
      seed,
    ).steps {
      if step is :retire(site, successor, _) { ledger.mark_retired(site, successor) }
    }

    for site, retirement in ledger.retired {
      successor = retirement.successor else continue
      next = ledger.retired.get(successor) else continue
      if ledger.in_charge_of(site) is not none { endings.add("chain") }
      if next.successor == site { endings.add("circle") }
      if next.successor is none { endings.add("dead end") }
    }
  }

  expect endings.size == 3
}
