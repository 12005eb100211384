// What there is to see in a simulation, and the order in which it's told.
import ./audit { Fault }
import ./cluster { Cluster, MessageId, Power }
import ./ledger { Apprentice, Site }
import ./node { Message, Node, Refusal }
import ./scenario { Step }

// Why a step did nothing.
pub type Obstacle = refused(Refusal) | power(Power)
pub type Miss = crashed | no_receipt
pub type Fate = sent | lost | delivered

pub type Event =
  | step(Step, Obstacle?)
  | message(MessageId, Message, Fate)
  | saved(Site)
  | shut_down(site: Site, confirmer: Site)
  | closed(Site)        // It shut down at its closing time.
  | missed(Site, Miss)  // It didn't.

// Whoever runs a simulation watches it through this.
pub port Observer {
  notice(tick: Int, event: Event)
  show(tick: Int, cluster: Cluster)
  statement(node: Node, apprentice: Apprentice)
  audited(tick: Int, cluster: Cluster, faults: [Fault])
}

// Passes events on to the observer, in the order that they happened.
//
// A site that misses its turn to close may still save a receipt and shut down later on that tick,
// and then it hasn't missed its closing time after all. So a miss is held until the tick is over,
// along with all that follows it, and is withdrawn if the site shuts down meanwhile.
pub type Announcer { held: List<Event> = [] }

pub fn Announcer.new() -> Announcer { Announcer {} }

pub fn Announcer.announce(edit self, tick: Int, event: Event) {
  if @held.is_empty() and event is not :missed(_, _) {
    Observer.notice(tick, event)
  } else {
    @hold(event)
  }
}

fn Announcer.hold(edit self, event: Event) {
  if event is :shut_down(site, _) {
    @held.retain(earlier => not (earlier is :missed(late, _) and late == site))
  }

  @held.push(event)
}

pub fn Announcer.end_tick(edit self, tick: Int) {
  if @held.is_empty() { return }
  for event in @held { Observer.notice(tick, event) }
  @held.clear()
}
