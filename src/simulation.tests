import ./audit { Fault }
import ./drawn { SiteCount }
import ./ledger { Apprentice }
import ./node { Node }
import ./scenario { Delay, Percent }

pub data Watcher { events: List<(Int, Event)> = [], faults_expected: List<Fault> = [] }

pub Watcher is Observer {
  fn notice(edit self, tick: Int, event: Event) { @events.push((tick, event)) }
  fn show(self, _tick: Int, _cluster: Cluster) {}
  fn statement(self, _node: Node, _apprentice: Apprentice) {}
  fn audited(self, _tick: Int, _cluster: Cluster, faults: [Fault]) {
    expect faults == @faults_expected
  }
}

with Observer = Watcher {}

// Plays the scenario's steps, with no settle at the end, and calls `check` after each.
fn played_with_check(script: Scenario, seed: Int, check: fn(Step, Simulation)) -> Simulation {
  var simulation = Simulation.new(script, seed)
  for step in script.steps {
    simulation.play(step)
    check(step, simulation)
  }

  simulation
}

fn played_scenario(text: Str, seed: Int = 1) -> Simulation {
  played_with_check(scenario.parse(text), seed, (_, _) => {})
}

// Plays these steps, which are separated by commas, at the sites a, b and c.
fn played(steps: Str, seed: Int = 1) -> Simulation {
  played_scenario("employer a\nemployer b\ncollege c\n" + steps.replace(",", "\n"), seed)
}

// The first apprentice's total at each site.
fn Simulation.totals(self) -> List<Int> { @cluster.nodes.map(node => node.saved.total(0, 3)) }

// Syncing

test "hours spread after an offer, a delay and a save, and then the network goes quiet" {
  expect played("log a ana 8, wait 7").totals() == [8, 0, 0]
  expect played("log a ana 8, wait 8").totals() == [8, 8, 0]

  done = played("log a ana 8, log c ana 3, correct a ana 1, wait 4294967295")
  expect done.totals() == [10, 10, 10] and done.now == 4_294_967_295
  expect done.agenda.is_empty() and done.cluster.in_flight.is_empty()
}

test "a crash before the save loses the news, and a later offer brings it again" {
  expect played("log a ana 8, wait 7, crash b, restart b, wait 1").totals() == [8, 0, 0]
  expect played("log a ana 8, wait 7, crash b, restart b, wait 30").totals() == [8, 8, 8]
}

test "news that arrives together is saved together" {
  _ = played("repeat 100, wait 8")
  expect Observer.events.count(((_, event)) => event == :saved(1)) == 1
}

// The network's faults

// What the observer saw of one message. `delays` has the time that each delivered copy took.
data Trip { from: Site, sent_at: Int, delays: List<Int> = [] }

fn trips() -> Map<MessageId, Trip> {
  var found = Map<MessageId, Trip>()
  for (tick, event) in Observer.events {
    match event {
      :message(id, message, :sent) => found[id] = Trip { from: message.from, sent_at: tick }
      :message(id, _, :delivered) => found[id].delays.push(tick - found[id].sent_at)
      else => {}
    }
  }

  found
}

// Keeps the sites talking for 5,000 ticks, and then lets the last message arrive.
fn chatter() -> Text {
  "log a ana 1, log b ana 1, log c ana 1, wait 5,".repeat(1000) + "wait 999"
}

// Whether `part` is the given percentage of `whole`, to within 3 points, or exactly for 0 and 100.
fn is_share(part: Int, whole: Int, percent: Int) -> Bool {
  slack = if percent is 0 | 100 { 0 } else { 3 }
  (part * 100 - whole * percent).abs() <= whole * slack
}

test "the network loses and repeats as many messages as the scenario asks" {
  (loss, repeat) = each((0, 0), (0, 100), (10, 85), (40, 15), (100, 0))
  _ = played("loss {loss}, repeat {repeat}, {chatter()}")
  copies = trips().map((_, trip) => trip.delays.size)
  arrived = copies.count(count => count > 0)
  expect copies.size > 3000 and copies.all(count => count <= 2)
  expect is_share(copies.size - arrived, copies.size, loss)
  expect is_share(copies.count(count => count == 2), arrived, repeat)
}

test "messages take every time in the range that the scenario asks, and no other" {
  _ = played("repeat 50, delay 30 90, {chatter()}")
  delays = Set.of(trips().values().flat_map(trip => trip.delays))
  expect delays.keys().sorted() == List.filled_by(61, offset => 30 + offset)
}

test "a step sets exactly the fault that it names" (loss: Percent, repeat: Percent, delay: Delay) {
  steps = "loss {loss}, repeat {repeat}, delay {delay.shortest} {delay.longest}, split a, split b"
  expect played(steps).network == Network { loss, repeat, delay, cut_off: Set.of([1]) }
  expect played("{steps}, heal").network == Network { loss, repeat, delay }
  expect played("{steps}, settle").network == Network { loss, repeat, delay }
}

test "a message that's sent across a split is lost, even if the split heals before it's due" {
  expect played("delay 9 9, log a ana 8, split a, wait 5, heal, wait 11").totals() == [8, 0, 0]
  expect played("delay 9 9, log a ana 8, wait 5, heal, wait 11").totals() == [8, 8, 0]
}

test "a message that a split catches on its way is reported as lost" {
  _ = played("delay 9 9, wait 5, split a, wait 9")
  expect Observer.events.any(((tick, event)) => tick == 14 and event is :message(1, _, :lost))
}

test "a replay delivers all that the site sent since it was first recorded, newest first" {
  busy = "log a ana 1, log b ana 1, wait 30"
  var simulation =
    played("{busy}, record a, record b, loss 50, {busy}, record a, {busy}, loss 100, split a")
  recorded = trips().filter((_, trip) => trip.from == 0 and trip.sent_at > 30)
  expect recorded.any((_, trip) => trip.delays.is_empty())
  expect recorded.any((_, trip) => not trip.delays.is_empty())

  for _ in 0..2 {
    Observer.events.clear()
    simulation.play(:replay(0))
    delivered = Observer.events.filter_map(((_, event)) => if event is :message(id, _, :delivered) {
      id
    } else {
      none
    })

    expect delivered == recorded.keys().reversed()
  }
}

test "a message to a crashed site is reported as lost" {
  _ = played("crash b, wait 30")
  fates = Observer.events.filter_map(
    ((_, event)) => if event is :message(_, message, fate) and message.to == 1 {
      fate
    } else {
      none
    }
  )
  expect Set.of(fates) == Set.of([Fate.sent, :lost])
}

test "a split holds back news until it heals, even news that's on its way" {
  expect played("log a ana 8, split a b, wait 100").totals() == [8, 8, 0]
  expect played("log a ana 8, wait 5, split a, wait 100").totals() == [8, 0, 0]
  expect played("log a ana 8, split a b, wait 100, heal, wait 100").totals() == [8, 8, 8]
}

test "hours count once on a bad network" (seed: Int) {
  done =
    played("loss 30, repeat 50, delay 1 40, log a ana 8, wait 20, correct a ana 3, wait 9999", seed)
  expect done.totals() == [5, 5, 5] and done.cluster.in_flight.is_empty()
}

test "a replay brings back a retired site's messages, and changes nothing" {
  done = played(
    "record a, log a ana 8, wait 20, correct a ana 3, retire a, wait 100, replay a, wait 100"
  )
  expect done.totals()[1..] == [5, 5]
  expect Observer.events.any(
    ((tick, event)) => tick == 120
      and event is :message(_, message, :delivered)
      and message.ledger.total(0, 3) == 8
  )
}

// Refusals and statements

fn last_obstacle(steps: Str) -> Obstacle? {
  _ = played(steps)
  (_, :step(_, obstacle)) = Observer.events[Observer.events.size - 1] else panic("expected a step")
  obstacle
}

test "a step that a site can't take is reported" {
  expect last_obstacle("log a ana 1") is none
  expect last_obstacle("log a ana 1, correct b ana 1") == :refused(:too_few_own_hours)
  expect last_obstacle("retire a, log a ana 1") == :refused(:retiring)
  expect last_obstacle("retire a, retire a") == :refused(:retiring)
  expect last_obstacle("crash a, log a ana 1") == :power(:crashed)
  expect last_obstacle("restart a") == :power(:up)
  expect last_obstacle("retire a, wait 50, restart a") == :power(:shut_down)
}

test "a correction for another site is refused for the first reason that applies" {
  left = "log a ana 8, retire a to b, wait 50"
  expect last_obstacle("{left}, correct b ana 8 for a") is none
  expect last_obstacle("{left}, crash c, correct c ana 9 for a") == :power(:crashed)
  expect last_obstacle("{left}, correct a ana 9 for b") == :power(:shut_down)
  expect last_obstacle("{left}, retire c, correct c ana 9 for a") == :refused(:retiring)
  expect last_obstacle("{left}, correct c ana 9 for a") == :refused(:not_in_charge)
  expect last_obstacle("{left}, log b ana 9, correct b ana 9 for a")
    == :refused(:too_few_for_successor)
  expect last_obstacle("{left}, correct b ana 1") == :refused(:too_few_own_hours)
}

test "a statement changes no site, message or timer" {
  before = played("log a ana 8, retire a to b, wait 7")
  after = played("log a ana 8, statement a ana, retire a to b, wait 7, statement b ana")
  expect after.cluster == before.cluster and after.appointments_made == before.appointments_made
}

// Retiring

test "a retiring site waits for as long as nobody can save its figures" {
  waiting = "log a ana 8, crash b, crash c, retire a, wait 1000"
  expect played(waiting).cluster.power == [:up, :crashed, :crashed]
  expect played("{waiting}, restart c, wait 20").cluster.power == [:shut_down, :crashed, :up]
}

test "a site that had fallen quiet wakes up to retire" {
  expect played("log a ana 8, wait 100, retire a, wait 11").cluster.power == [:shut_down, :up, :up]
}

test "a successor is named for good, and a refused retirement names no one" {
  done = played("crash a, retire a to b, restart a, retire a to c, retire a to b, retire a, settle")
  expect done.cluster.nodes.all(node => node.saved.retired[0].successor == 2)
}

// When each message, save and shutdown happened.
fn timeline(script: Scenario, seed: Int) -> List<Text> {
  start = Observer.events.size
  expect run(script, seed)
  Observer.events[start..].map(((tick, event)) => match event {
    :step(_, none) => "{tick} done"
    :step(_, some(obstacle)) => "{tick} {obstacle}"
    :message(id, message, fate) => "{tick} {id} {message.from} {message.to} {fate}"
    :saved(site) => "{tick} {site} saved"
    :shut_down(site, confirmer) => "{tick} {site} confirmed by {confirmer}"
    :closed(site) => "{tick} {site} closed"
    :missed(site, miss) => "{tick} {site} missed {miss}"
  })
}

test "naming successors changes no refusal, message, save or shutdown" (
  site_count: SiteCount,
  steps: List<Step>,
  seed: Int,
) {
  // A successor's corrections are the one difference that naming it should make.
  named = steps.filter(step => not (step is :enter(entry) and entry.successor is not none))
  plain = named.map(step => if step is :retire(site, _, closing_in) {
    Step.retire(site, none, closing_in)
  } else {
    step
  })

  expect timeline(drawn.scenario_of(site_count, named), seed)
    == timeline(drawn.scenario_of(site_count, plain), seed)
}

test "if every site retires, those with no confirmer stay up, and keep what they took over" {
  done = played("log a ana 8, retire a, wait 20, log b ana 1, retire b, retire c, settle")
  expect done.cluster.power == [:shut_down, :up, :up] and done.totals()[1] == 9
}

test "a retirement finishes while the other sites stay busy" {
  busy = "log b ana 1, log c ana 1, wait 1,".repeat(60)
  expect played("delay 20 20, retire a, {busy}").cluster.power[0] is :shut_down
}

// Closing times

// When each site shut down in these steps, and whether that was for its closing time.
fn departures(steps: Str) -> List<Text> {
  start = Observer.events.size
  _ = played(steps)
  Observer.events[start..].filter_map(((tick, event)) => match event {
    :closed(site) => "{tick}: {site} closed"
    :shut_down(site, confirmer) => "{tick}: {site} confirmed by {confirmer}"
    else => none
  })
}

test "a site closes on time if its receipt came before that tick, and otherwise waits for it" {
  ticks = each(1..20)
  expect departures("log a ana 8, retire a closing in {ticks}, settle")
    == [if ticks <= 9 { "11: 0 confirmed by 1" } else { "{ticks}: 0 closed" }]
}

test "a site that nobody can take over from stays up past its closing time, and loses no hours" {
  (trouble, cure) =
    each(("split a", "heal"), ("loss 100", "loss 0"), ("crash b, crash c", "restart b"))
  waiting = "log a ana 8, {trouble}, retire a closing in 50, wait 100"
  expect departures(waiting).is_empty()
  expect departures("{waiting}, {cure}, wait 11") == ["111: 0 confirmed by 1"]
  expect played("{waiting}, settle").totals() == [8, 8, 8]
}

test "if every site retires at once, none closes, and settling still waits for the closing times" {
  done = played("log a ana 8, retire a closing in 90, retire b closing in 70, retire c, settle")
  expect done.cluster.power == [:up, :up, :up] and done.now == 90
}

test "a site that has its receipt closes on time, though it's been cut off since" {
  expect departures("retire a closing in 99, wait 20, split a, wait 79") == ["99: 0 closed"]
}

test "a site goes on syncing until it closes" {
  steps = "log a ana 8, crash c, retire a closing in 99, wait 20, crash b, restart c, wait 20"
  expect played(steps).totals() == [8, 8, 8]
}

test "a crash and restart don't make a site late, however near its closing time they come" {
  restart_at = each(11..50)
  trouble = each("", "split a,")
  steps = "retire a closing in 50, wait 11, {trouble} crash a,"
    + "wait 1,".repeat(restart_at - 11)
    + "restart a, wait 100"
  expect departures(steps) == ["50: 0 closed"]
}

test "a crash loses a receipt that's still waiting for the disk" {
  // The receipt from b comes at tick 9. The one from c, for the offer at tick 10, is saved at 16.
  expect departures("retire a closing in 12, wait 10, crash a, restart a, settle")
    == ["16: 0 confirmed by 2"]
}

test "a site that's restarted on its closing tick has missed it" {
  expect departures("retire a closing in 50, wait 20, crash a, wait 30, restart a, settle")
    == ["61: 0 confirmed by 1"]
}

test "whatever happens, no site shuts down before its closing time, and they close in order" (
  site_count: SiteCount,
  steps: List<Step>,
  seed: Int,
) {
  expect run(drawn.scenario_of(site_count, steps), seed)
  var due = Map<Site, (Int, Int)>(), closings = List<(Int, Int)>()
  for order, (tick, event) in Observer.events {
    match event {
      :step(:retire(site, _, some(ticks)), none) => due[site] = (tick + ticks, order)
      :shut_down(site, _) => if due.get(site) is some((time, _)) { expect tick >= time }
      :closed(site) => {
        expect tick == due[site].0
        closings.push(due[site])
      }
      else => {}
    }
  }

  expect closings.is_sorted()
}

// Whole runs

test "each seed gives its own run" {
  ends = List.filled_by(20, seed => played("delay 1 1000000, wait 5, settle", seed).now)
  expect Set.of(ends).size == ends.size
}

test "a run ends with exactly one audit" {
  expect run(scenario.parse("college a\nlog a ana 1\n" + each("", "settle")), 1)
  expect Observer.audited.calls.size == 1
}

test "steps that follow a settle are audited too" {
  expect run(scenario.parse("college a\nsettle\nlog a ana 1"), 1)
  expect Observer.audited.calls.map(call => call.args.cluster.journal.size) == [0, 1]
}

const shipped = embed "../scenarios/"

// Each apprentice's total at the last site, which stays active in each of these scenarios.
table totals_at_end(file: Str) -> List<Int> {
  "bad-network.txt"        => [12, 21]
  "chain-of-handovers.txt" => [12, 5]
  "crash-in-handover.txt"  => [8]
  "old-messages.txt"       => [14]
  "successor.txt"          => [38]
  else                     => []
}

test "the shipped scenarios end with the right totals, whatever the seed" (seed: Int) {
  for (file, bytes) in shipped {
    done = played_scenario("{bytes.utf8_lossy()}\nsettle", seed)
    last = done.cluster.nodes[done.cluster.nodes.size - 1]
    totals = List.filled_by(
      done.apprentice_count,
      apprentice => last.saved.total(apprentice, last.site_count),
    )
    expect totals == totals_at_end(file)
  }
}
