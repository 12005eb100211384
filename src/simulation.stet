// Plays a scenario on a cluster, in simulated time. The same seed always gives the same run.
part settle_step

import random { Rng }
import ./audit
import ./cluster { Cluster, MessageId, Power }
import ./ledger { Site }
import ./network { Network }
import ./node { ticks_between_offers }
import ./observer { Announcer, Event, Fate, Observer, Obstacle }
import ./scenario { Scenario, Step }

// How long news waits for the disk. A crash in that time loses it.
const ticks_to_save = 2

// What happens by itself as time passes, unlike a scenario's steps.
type Action =
  | offer(Site)                           // The site's sync timer fires.
  | save(Site)                            // Its disk finishes a write.
  | close(Site)                           // Its closing time has come.
  | arrive(id: MessageId, is_last: Bool)  // A copy arrives. After the last, the message is dropped.

type Appointment { tick: Int, order: Int, action: Action }

fn is_sooner(a: Appointment, b: Appointment) -> Bool { (a.tick, a.order) < (b.tick, b.order) }

type Simulation {
  cluster: Cluster,
  apprentice_count: Size,
  has_faults: Bool = false,
  now: Int = 0,
  rng: Rng,
  network: Network = Network {},
  agenda: Heap<Appointment> = Heap(),
  appointments_made: Int = 0,
  timers: Set<Action> = Set(),  // The offers and saves that are on the agenda.
  recordings: Map<Site, List<MessageId>> = Map(),
  announcer: Announcer = Announcer.new(),
}

// Some audit so far has found a fault.
spec fn has_found_fault() -> Bool {
  any audit.faults(_, _) returned faults { not faults.is_empty() }
}

// Plays the steps and lets the network settle. Returns false if an audit found a fault.
pub fn run(scenario: Scenario, seed: Int) -> Bool {
  claim audit.faults called
  claim result == not has_found_fault()

  var simulation = Simulation.new(scenario, seed)
  for index, step in scenario.steps {
    invariant if index > 0 and scenario.steps[index - 1] is :settle { audit.faults called }

    simulation.play(step)
  }

  if scenario.steps.last() is not some(:settle) { simulation.play(:settle) }
  not simulation.has_faults
}

fn Simulation.new(scenario: Scenario, seed: Int) -> Simulation {
  var simulation = Simulation {
    cluster: Cluster.new(scenario.sites.size),
    apprentice_count: scenario.apprentices.size,
    rng: random.new(seed),
  }

  for site in 0..scenario.sites.size { simulation.plan_offer(site) }
  simulation
}

fn Simulation.play(edit self, step: Step) {
  claim @has_faults == (old @has_faults or has_found_fault())
  claim if step is :settle { audit.faults called }

  obstacle = @apply(step)
  @announce(:step(step, obstacle))
  match step {
    :replay(site) => for id in reverse copy @recordings[site] { @deliver(id) }
    :wait(ticks) => {
      end = @now + ticks
      @run_until(end)
      @now = end
    }
    :show => Observer.show(@now, @cluster)
    :statement(site, apprentice) if obstacle is none =>
      Observer.statement(@cluster.nodes[site], apprentice)
    :settle => @settle()
    else => {}
  }
}

// Does the part of a step that may be refused, or that nobody needs to watch.
fn Simulation.apply(edit self, step: Step) -> Obstacle? {
  if needed_power(step) is some((site, power)) and @cluster.power[site] != power {
    return :power(@cluster.power[site])
  }

  match step {
    :enter(entry) => {
      if @cluster.enter(entry) is some(refusal) { return :refused(refusal) }
      @plan_offer(entry.entered_at())
    }
    :retire(site, successor, closing_in) => {
      closing_tick = closing_in.map(ticks => @now + ticks)
      if @cluster.retire(site, successor, closing_tick) is some(refusal) {
        return :refused(refusal)
      }

      if closing_in is some(ticks) { @plan(ticks, :close(site)) }
      @plan_offer(site)
    }
    :crash(site) => @cluster.crash(site)
    :restart(site) => {
      @cluster.restart(site)
      @plan_offer(site)
    }
    :loss(percent) => @network.loss = percent
    :repeat(percent) => @network.repeat = percent
    :delay(delay) => @network.delay = delay
    :split(sites) => @network.cut_off = Set.of(sites)
    :heal => @network.cut_off.clear()
    :record(site) => _ = @recordings.get_or_insert(site, [])
    :replay(_) | :wait(_) | :show | :statement(_, _) | :settle => {}
  }

  none
}

fn needed_power(step: Step) -> (Site, Power)? {
  match step {
    :enter(entry) => (entry.entered_at(), :up)
    :retire(site, _, _) | :crash(site) | :statement(site, _) => (site, :up)
    :restart(site) => (site, :crashed)
    else => none
  }
}

fn Simulation.run_until(edit self, end: Int) {
  while @next_action(end) is some(action) { @act(action) }
}

// Takes the next action that's due by `end` off the agenda, and moves the clock on to it.
inline fn Simulation.next_action(edit self, end: Int) -> Action? {
  next_tick = @agenda.peek()?.tick
  if next_tick != @now { @announcer.end_tick(@now) }
  if (try next_tick) > end { return none }

  next = @agenda.pop(is_sooner) else panic("the agenda isn't empty")
  @now = next.tick
  _ = @timers.swap_remove(next.action)
  next.action
}

// This and `next_action` are inline because a long wait spends its time in them.
inline fn Simulation.act(edit self, action: Action) {
  match action {
    :offer(site) => if @cluster.is_up(site) and @cluster.offer(site) is some(id) {
      @send(id)
      @plan_offer(site)
    }
    :save(site) => if @cluster.is_up(site) { @save(site) }
    :close(site) => @close(site)
    :arrive(id, is_last) => {
      if @network.connects(@cluster.in_flight[id].from, @cluster.in_flight[id].to) {
        @deliver(id)
      } else {
        @announce_fate(id, :lost)
      }

      if is_last { @cluster.discard(id) }
    }
  }
}

// A site that misses its closing time shuts down after a later save.
fn Simulation.close(edit self, site: Site) {
  if not @cluster.is_up(site) {
    @announce(:missed(site, :crashed))
  } else if @cluster.try_shut_down(site, @now) is none {
    @announce(:missed(site, :no_receipt))
  } else {
    @announce(:closed(site))
  }
}

fn Simulation.save(edit self, site: Site) {
  answers = @cluster.save(site)
  @announce(:saved(site))
  for id in answers { @send(id) }
  if @cluster.try_shut_down(site, @now) is some(confirmer) {
    @announce(:shut_down(site, confirmer))
  } else {
    @plan_offer(site)
  }
}

fn Simulation.send(edit self, id: MessageId) {
  from = @cluster.in_flight[id].from
  delays = @network.delays(from, @cluster.in_flight[id].to, edit @rng)
  @announce_fate(id, :sent)
  if delays.is_empty() { @announce_fate(id, :lost) }

  is_recorded = @recordings.has(from)
  if is_recorded { @recordings[from].push(id) } else if delays.is_empty() { @cluster.discard(id) }
  for index, delay in delays {
    @plan(delay, :arrive(id, not is_recorded and index == delays.size - 1))
  }
}

fn Simulation.deliver(edit self, id: MessageId) {
  to = @cluster.in_flight[id].to
  @cluster.deliver(id)
  @announce_fate(id, if @cluster.is_up(to) { :delivered } else { :lost })
  if @cluster.is_up(to) { @set_timer(ticks_to_save, :save(to)) }
}

fn Simulation.announce(edit self, event: Event) { @announcer.announce(@now, event) }

fn Simulation.announce_fate(edit self, id: MessageId, fate: Fate) {
  @announce(:message(id, @cluster.in_flight[id], fate))
}

fn Simulation.plan_offer(edit self, site: Site) { @set_timer(ticks_between_offers, :offer(site)) }

fn Simulation.set_timer(edit self, delay: Int, action: Action) {
  if @timers.has(action) { return }
  @timers.add(action)
  @plan(delay, action)
}

fn Simulation.plan(edit self, delay: Int, action: Action) {
  @appointments_made += 1
  @agenda.push(Appointment { tick: @now + delay, order: @appointments_made, action }, is_sooner)
}
