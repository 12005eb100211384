import sim
import ./counters { Counters }
import ./ledger { Hours }
import ./settling

const last_tick = 3

// These ranges are small, so that drawn steps often meet.
type DrawnSite = Int where 0 <= it <= 2
type DrawnApprentice = Int where 0 <= it <= 1
type DrawnTick = Int where 0 <= it <= last_tick
type DrawnHours = Int where 1 <= it <= 9

// No message is ever discarded here, so `deliver` can pick any that was ever sent.
type Step =
  | enter(DrawnSite, DrawnApprentice, Change, DrawnHours)
  | correct_for(site: DrawnSite, other: DrawnSite, DrawnApprentice, DrawnHours)
  | offer(DrawnSite)
  | lap(DrawnSite)
  | deliver(u8)
  | deliver_latest
  | save(DrawnSite)
  | crash(DrawnSite)
  | restart(DrawnSite)
  | retire(site: DrawnSite, successor: DrawnSite?, closing_tick: DrawnTick?)
  | shut_down(site: DrawnSite, now: DrawnTick)

// Each account's counters as they were after each of its entries.
type Model {
  history: Map<Account, List<Counters>> = Map(),
  retired: Set<Site> = Set(),
  successors: Map<Site, Site> = Map(),
  closing_ticks: Map<Site, Int> = Map(),
}

fn Model.states(self, account: Account) -> List<Counters> {
  @history.get(account) else [Counters {}]
}

fn Model.latest(self, account: Account) -> Counters {
  states = @states(account)
  states[states.size - 1]
}

// The sites whose hours an active site is in charge of, if it has heard of the retirements in
// `saved`. Unlike the ledger, this works back from the successor.
fn Model.charges(self, site: Site, saved: Ledger) -> Set<Site> {
  var found = Set.of([site])
  for _ in 0..3 {
    for leaver, successor in @successors {
      if saved.retired.has(leaver) and found.has(successor) { found.add(leaver) }
    }
  }

  found
}

// What's left is judged by all the entries so far, wherever they were made.
fn Model.enter(edit self, site: Site, saved: Ledger, entry: Entry) -> Refusal? {
  if @retired.has(site) { return :retiring }
  if not @charges(site, saved).has(entry.account.site) { return :not_in_charge }
  var added = @latest(entry.account).added, taken_back = @latest(entry.account).taken_back
  if entry.change is :log { added += entry.hours } else { taken_back += entry.hours }
  if taken_back > added {
    return if site == entry.account.site { :too_few_own_hours } else { :too_few_for_successor }
  }

  @history.get_or_insert(entry.account, [Counters {}]).push(Counters { added, taken_back })
  none
}

fn take_step(edit cluster: Cluster, edit model: Model, step: Step) {
  match step {
    :enter(site, apprentice, change, hours) => if cluster.is_up(site) {
      entry = Entry { account: Account { site, apprentice }, change, hours }
      expected = model.enter(site, cluster.nodes[site].saved, entry)
      expect cluster.enter(entry) == expected
    }
    :correct_for(site, other, apprentice, hours) => if cluster.is_up(site) and other != site {
      account = Account { site: other, apprentice }
      entry = Entry { account, change: :correct, hours, successor: site }
      expected = model.enter(site, cluster.nodes[site].saved, entry)
      expect cluster.enter(entry) == expected
    }
    :lap(site) => if cluster.is_up(site) { settling.lap(edit cluster, site) }
    :offer(site) => if cluster.is_up(site) { _ = cluster.offer(site) }
    :deliver(pick) => if cluster.next_id > 0 { cluster.deliver(1 + Int(pick) % cluster.next_id) }
    :deliver_latest => if cluster.next_id > 0 { cluster.deliver(cluster.next_id) }
    :save(site) => if cluster.is_up(site) { _ = cluster.save(site) }
    :crash(site) => if cluster.is_up(site) { cluster.crash(site) }
    :restart(site) => if cluster.power[site] is :crashed { cluster.restart(site) }
    :retire(site, successor, closing) => if cluster.is_up(site) {
      expect (cluster.retire(site, successor, closing) is none) == not model.retired.has(site)
      if not model.retired.has(site) and successor is some(other) { model.successors[site] = other }
      if not model.retired.has(site) and closing is some(tick) { model.closing_ticks[site] = tick }
      model.retired.add(site)
    }
    :shut_down(site, now) => if cluster.is_up(site)
        and cluster.try_shut_down(site, now) is not none {
      if model.closing_ticks.get(site) is some(tick) { expect now >= tick }
    }
  }
}

// Runs the three sites with no faults.
fn settle(edit cluster: Cluster) {
  for site in 0..3 {
    if cluster.power[site] is :crashed { cluster.restart(site) }
  }

  var delivered = cluster.next_id
  for _ in 0..10 {
    for site in 0..3 {
      if not cluster.is_up(site) or cluster.try_shut_down(site, last_tick) is not none { continue }
      _ = cluster.save(site)
      _ = cluster.offer(site)
      while delivered < cluster.next_id {
        delivered += 1
        cluster.deliver(delivered)
      }
    }
  }
}

// What a site shows for an account is always something that the account really held.
fn expect_real_figures(cluster: Cluster, model: Model) {
  for node in cluster.nodes {
    for site in 0..3 {
      for apprentice in 0..2 {
        account = Account { site, apprentice }
        expect model.states(account).has(node.saved.counters(account))
      }
    }
  }
}

fn expect_nothing_lost(cluster: Cluster, model: Model) {
  remaining = cluster.nodes.filter(node => cluster.power[node.site] is not :shut_down)
  for account, _ in model.history {
    expect remaining.any(node => node.saved.counters(account) == model.latest(account))
  }
}

fn expect_agreement(cluster: Cluster, model: Model) {
  expect cluster.is_settled()
  if model.retired.size < 3 {
    for site in 0..3 {
      expect (cluster.power[site] is :shut_down) == model.retired.has(site)
    }
  }

  for apprentice in 0..2 {
    var due = 0
    for site in 0..3 {
      counters = model.latest(Account { site, apprentice })
      due += counters.added - counters.taken_back
    }

    for site in 0..3 {
      if not model.retired.has(site) {
        expect cluster.nodes[site].saved.total(apprentice, 3) == due
      }
    }
  }
}

fn expect_one_in_charge(cluster: Cluster) {
  for site in 0..3 {
    expect cluster.nodes.count(node => node.saved.in_charge_of(site) == node.site) <= 1
  }
}

fn expect_model_holds(steps: [Step]) {
  var cluster = Cluster.new(3), model = Model {}
  for step in steps {
    take_step(edit cluster, edit model, step)
    expect_real_figures(cluster, model)
    expect_nothing_lost(cluster, model)
    expect_one_in_charge(cluster)
  }

  settle(edit cluster)
  expect_agreement(cluster, model)

  // Every message that was ever sent turns up again, the oldest last.
  for id in reverse 1..cluster.next_id + 1 { cluster.deliver(id) }
  settle(edit cluster)
  expect_agreement(cluster, model)
}

test "whatever happens in whatever order, the sites end up agreeing with a model" (
  steps: List<Step>,
) {
  expect_model_holds(steps)
}

test "no hour is taken back twice, though every site keeps trying as a chain of successors forms" (
  early: List<Step>,
  late: List<Step>,
) {
  first_leaver = each(0, 1)
  var steps: List<Step> = List.filled(20, Step.enter(0, 0, :log, 9)) + [:enter(1, 0, :log, 3)]
  for (leaver, between) in [(first_leaver, early), (1 - first_leaver, late)] {
    for step in [Step.retire(leaver, leaver + 1, none)] + between + [:lap(leaver)] {
      steps.append([step, :enter(0, 0, :correct, 1), :enter(1, 0, :correct, 1)])
      for site in 0..3 {
        steps.append([:correct_for(site, 0, 0, 1), :correct_for(site, 1, 0, 1)])
      }
    }
  }

  expect_model_holds(steps)
}

// The proof covers the calls that return, so this shows that they do.
test "two rounds of offers settle the sites, whatever came before" (steps: List<Step>) {
  var cluster = Cluster.new(3), model = Model {}
  for step in steps { take_step(edit cluster, edit model, step) }
  settling.settle(edit cluster)
  expect_agreement(cluster, model)
}

// Logs 8 hours.
pub fn log_for(edit cluster: Cluster, site: Site, apprentice: Apprentice) {
  entry = Entry { account: Account { site, apprentice }, change: :log, hours: 8 }
  expect cluster.enter(entry) is none
}

test "a message to a crashed site is lost" {
  var cluster = Cluster.new(2)
  log_for(edit cluster, 0, 0)
  id = cluster.offer(0) else panic("site 0 has news")
  cluster.crash(1)
  cluster.deliver(id)
  cluster.restart(1)
  expect cluster.save(1).is_empty() and not cluster.is_settled()

  cluster.deliver(id)
  cluster.discard(id)
  expect cluster.in_flight.is_empty()
  expect cluster.save(1).size == 1 and cluster.nodes[1].saved.total(0, 2) == 8
}

test "a receipt still holds if its sender has since handed on and shut down" {
  var cluster = Cluster.new(3)
  log_for(edit cluster, 0, 0)
  expect cluster.retire(0) is none
  cluster.deliver(cluster.offer(0) else panic("site 0 is retiring"))
  late_receipts = cluster.save(1)
  expect cluster.try_shut_down(0, now: 0) is none

  expect cluster.retire(1) is none
  cluster.deliver(cluster.offer(1) else panic("site 1 is retiring"))
  cluster.deliver(cluster.save(2)[0])
  expect cluster.try_shut_down(1, now: 0) == 2

  cluster.deliver(late_receipts[0])
  expect cluster.try_shut_down(0, now: 0) == 1
  expect cluster.is_settled() and cluster.nodes[2].saved.total(0, 3) == 8
}

// A message that's recorded or delayed stays in flight, as these do.
test "30,000 entries take tens of MB, though an offer is kept from after each" {
  var cluster = Cluster.new(2), bytes = 0
  for number in 0..30_000 {
    bytes += sim.bytes_allocated(() => {
      log_for(edit cluster, 0, number % 3000)
      _ = cluster.offer(0)
    })

    expect bytes < 50_000_000
  }

  expect cluster.in_flight.size == 30_000
}

test "no step takes more than a few KB, however many apprentices the sites have" (
  steps: List<Step>,
) {
  // The steps are about apprentices 0 and 1.
  var cluster = Cluster.new(3), model = Model {}
  for site in 0..3 {
    for apprentice in 2..1000 { log_for(edit cluster, site, apprentice) }
  }

  var bytes = 0
  for done, step in steps {
    bytes += sim.bytes_allocated(() => take_step(edit cluster, edit model, step))
    expect bytes < 8000 * (done + 1)
  }
}
