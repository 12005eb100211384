// These use the helpers in simulation.tests.
import ./drawn { SiteCount }

with Observer = Watcher {}

// Ending the faults, and auditing

test "settling ends every fault, and waits for the slowest message" {
  done = played("delay 900 900, log a ana 8, wait 5, loss 100, split b, crash c, retire a, settle")
  expect done.totals() == [8, 8, 8] and done.cluster.power == [:shut_down, :up, :up]
  expect done.now > 905 and done.agenda.is_empty()
  expect done.network.loss == 100 and done.network.cut_off.is_empty()
}

test "while the network settles, each message arrives once, a tick later" {
  _ = played("loss 50, repeat 100, delay 9 9, split a, log a ana 8, settle")
  expect not trips().is_empty() and trips().all((_, trip) => trip.delays == [1])
}

test "sites that can't settle fail the audit after four laps" {
  var simulation = played("log a ana 8")
  simulation.timers.add(:save(1))  // So b never saves, and the others never stop offering.
  Observer.faults_expected = [:unsettled, :wrong_total(1, 0)]
  simulation.play(:settle)
  expect simulation.has_faults and simulation.now == 5 + 4 * 15
}

// No scenario can make a correct cluster fail its audit, so this stops the sites' timers.
test "a failed audit is reported, and a later pass doesn't hide it" {
  var simulation = played("log a ana 8")
  while simulation.agenda.pop(is_sooner) is not none {}
  Observer.faults_expected = [:unsettled, :wrong_total(1, 0), :wrong_total(2, 0)]
  simulation.play(:settle)
  expect Observer.audited called and simulation.has_faults

  simulation.timers.clear()
  for site in 0..3 { simulation.plan_offer(site) }
  Observer.faults_expected = []
  simulation.play(:settle)
  expect simulation.totals() == [8, 8, 8] and simulation.has_faults
}

// The audit looks at the sites, so it wouldn't notice messages that go back and forth for ever.
test "after any steps at all, settling passes the audit and leaves the network silent" (
  site_count: SiteCount,
  steps: List<Step>,
  seed: Int,
) {
  script = drawn.scenario_of(site_count, steps + [:settle])
  _ = played_with_check(script, seed, (step, simulation) => if step is :settle {
    expect not simulation.has_faults and simulation.agenda.is_empty()
  })
}

// Waiting for closing times

test "settling restarts a crashed site in time for its closing" {
  expect departures("retire a closing in 500, crash a, settle") == ["500: 0 closed"]
}

test "settling skips the offers that a closing site could only make to one that has shut down" {
  // Both leave through b, which has answered a before it hears from d.
  sites = "college a\ncollege b\ncollege c\ncollege d"
  var simulation =
    played_scenario("{sites}\nretire a closing in 4294967295\nwait 8\nretire d\nwait 99")
  expect simulation.cluster.power[3] is :shut_down and simulation.cluster.nodes[0].owes_offer(3)
  expect trips().any((_, trip) => trip.from == 0 and trip.sent_at == 105)

  simulation.play(:settle)
  expect simulation.now == 4_294_967_295 and simulation.cluster.power[0] is :shut_down
}

// Plays the scenario, and holds the end of each settle to what the observer saw.
fn expect_audits_on_time(script: Scenario, seed: Int) {
  var start = 0, seen = 0, last_closing = -1
  _ = played_with_check(script, seed, (step, simulation) => {
    events = Observer.events[seen..]
    if events[0] is (_, :step(:retire(_, _, some(ticks)), none)) {
      last_closing = max(last_closing, start + ticks)
    }

    if step is :settle {
      expect simulation.agenda.is_empty() and simulation.timers.is_empty()
      expect events.all(((tick, _)) => tick <= simulation.now)
      is_quiet_by_then = events.all(
        ((tick, event)) => tick <= last_closing or event is not (:message(_, _, _) | :saved(_))
      )

      if start <= last_closing and is_quiet_by_then { expect simulation.now == last_closing }
    }

    start = simulation.now
    seen = Observer.events.size
  })
}

test "a settle that's quiet by the last closing time audits on that tick" (
  site_count: SiteCount,
  steps: List<Step>,
  seed: Int,
) {
  expect_audits_on_time(drawn.scenario_of(site_count, steps + [:settle]), seed)
}

test "a quiet settle audits on the closing tick, whichever step comes just before that tick" (
  site_count: SiteCount,
  step: Step,
) {
  steps: List<Step> = [:retire(0, none, 60), :wait(each(53..=60)), step, :settle, :settle]
  expect_audits_on_time(drawn.scenario_of(site_count, steps), 1)
}

test "any other settle ends with its last timer, even one that has nothing to do" {
  expect played("log a ana 8, settle").now == 27
  expect played("retire a closing in 50, wait 49, log b ana 8, settle").now == 73

  // This one has no message or save, but starts a tick after the closing time.
  alone = "retire b, retire c, wait 30, retire a closing in 10"
  expect played("{alone}, wait 11, crash a, settle").now == 46
}
