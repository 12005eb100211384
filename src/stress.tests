type SmallCount = Int where 1 <= it <= 7

test "any generated scenario passes its audits" (
  sites: SmallCount,
  apprentices: SmallCount,
  seed: u32,
) {
  tally = run(Shape { sites, apprentices, entries: 60, successors: each(false, true) }, seed, 1)
  expect tally.failed_seeds.is_empty()
  expect tally.entries + tally.refusals == 60
}

test "the runs do meet faults" {
  tally = run(Shape { sites: 5, apprentices: 2, entries: 60 }, 1, 5)
  expect tally.crashes > 0 and tally.shutdowns > 0 and tally.lost > 0
  expect tally.entries > tally.refusals > 0

  // Some messages arrive more than once.
  expect tally.delivered + tally.lost > tally.sent
}

test "the summary puts each count under its own name" {
  tally = Tally {
    entries: 1,
    refusals: 2,
    sent: 3,
    lost: 4,
    delivered: 5,
    crashes: 6,
    shutdowns: 7,
  }

  expect tally.summary() == """
    entries   1 accepted, 2 refused
    messages  3 sent, 4 copies lost, 5 delivered
    sites     6 crashed, 7 retired
    every run settled with the right totals
    """
}

expect Tally { failed_seeds: [3, 9] }.summary().ends_with("the audit FAILED for these seeds: 3 9")
