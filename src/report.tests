import ./drawn { SiteCount }
import ./ledger { Account, Entry }
import ./scenario { Step }
import ./simulation

// Runs the scenario, which has to pass its audits, and returns what the report printed.
fn printed_lines(script: Scenario, seed: Int = 1) -> List<Text> {
  with Observer = Report { scenario: script, is_tracing: false } {
    expect simulation.run(script, seed)
  }

  Console.print.calls.map(call => "{call.args.t}")
}

// No scenario can make a correct cluster fail its audit, so this audits one that hasn't synced.
test "a failed audit names each fault" {
  report = Report {
    scenario: scenario.parse("employer a\nemployer b\ncollege c\nlog a ana 8\nlog b ben 2"),
    is_tracing: false,
  }

  var cluster = Cluster.new(3)
  entry = Entry { account: Account { site: 0, apprentice: 0 }, change: :log, hours: 8 }
  expect cluster.enter(entry) is none and cluster.retire(2) is none
  other = Entry { account: Account { site: 1, apprentice: 1 }, change: :log, hours: 2 }
  expect cluster.enter(other) is none
  with Observer = report { Observer.audited(9, cluster, audit.faults(cluster, 2)) }
  expect Console.print.calls[..5].map(call => "{call.args.t}") == [
    "tick 9: the audit FAILED",
    "  the sites didn't fall quiet",
    "  a has the wrong total for ben",
    "  b has the wrong total for ana",
    "  c didn't finish retiring",
  ]
}

test "each verdict names just the sites that have retired and not shut down" (
  site_count: SiteCount,
  steps: List<Step>,
) {
  // Whatever came before, no site is active at the last verdict.
  var ending = List<Step>()
  for site in 0..site_count { ending.append([:restart(site), :retire(site, none, none)]) }
  script = drawn.scenario_of(site_count, steps + ending)
  var waiting = Set<Text>()
  for line in printed_lines(script) {
    words = line.words().list()
    match words {
      ["tick", _, "retire", site, ..] if not words.has("refused,") => waiting.add(site)
      ["tick", _, site, "shuts", ..] => _ = waiting.swap_remove(site)
      ["tick", _, "settled,", ..] => {
        named = script.sites.map(site => site.name).filter(name => words.has(name))
        expect Set.of(named) == waiting
      }
      else => {}
    }
  }

  expect not waiting.is_empty()
}

test "a statement ends with the warning just when its site has retired" (
  site_count: SiteCount,
  steps: List<Step>,
) {
  statements = List.filled_by(site_count, site => Step.statement(site, site % 2))
  script = drawn.scenario_of(site_count, steps.flat_map(step => [step] + statements))
  lines = printed_lines(script)
  var retired = Set<Text>(), warnings = 0
  for at, line in lines {
    words = line.words().list()
    match words {
      ["tick", _, "retire", site, ..] if not words.has("refused,") => retired.add(site)
      ["tick", _, "statement", site, _] if retired.has(site) => {
        total =
          lines[at..].find_where(later => later.starts_with("  total ")) else panic("no total")
        expect lines[at + total + 1]
          == "  these figures were frozen when {site} retired, and may be out of date"
        warnings += 1
      }
      else => {}
    }
  }

  expect lines.count(line => line.contains("frozen")) == warnings
}

// Plays the scenario, and checks what's printed at each closing time.
fn expect_one_line_for_each_closing(script: Scenario, seed: Int) {
  // Each site's closing time and place in the order of retiring.
  var due = Map<Text, (Int, Int)>(), crashed = Set<Text>()
  var reported = List<Text>(), closings_and_misses = List<(Int, Int)>()
  for line in printed_lines(script, seed) {
    words = line.words().list()
    ["tick", stamp, ..] = words else continue
    tick = stamp.trim_suffix(":").to_int() else panic("a tick is a number")
    match words[2..] {
      ["retire", site, .., "in", ticks] =>
        due[site] = (tick + (ticks.to_int() else panic("ticks are a number")), due.size)
      ["crash", site] => crashed.add(site)
      ["restart", site] => _ = crashed.swap_remove(site)
      [site, "misses", ..] => {
        why = if crashed.has(site) {
          "it has crashed"
        } else {
          "no site has confirmed its final figures"
        }

        expect line == "tick {due[site].0}: {site} misses its closing time, as {why}"
        reported.push(site)
        closings_and_misses.push(due[site])
      }
      [site, "shuts", ..] if due.get(site)?.0 == tick => {
        reported.push(site)
        if line.ends_with("its closing time has come") { closings_and_misses.push(due[site]) }
      }
      else => {}
    }
  }

  expect reported.sorted() == due.keys().sorted()
  expect closings_and_misses.is_sorted()
}

test "at each closing time, exactly one line says that the site shut down or why it didn't" (
  site_count: SiteCount,
  steps: List<Step>,
  seed: Int,
) {
  expect_one_line_for_each_closing(drawn.scenario_of(site_count, steps), seed)
}

test "a closing time has exactly one line, however near to it a receipt comes" (seed: Int) {
  sites = "college a\ncollege b\ncollege c\ncollege d\nrepeat 50\ndelay 1 6"
  ticks = each(10..20)
  leavers = "retire b closing in {ticks}\nretire a closing in {ticks}"
  expect_one_line_for_each_closing(scenario.parse("{sites}\n{leavers}\nwait 30"), seed)
}
