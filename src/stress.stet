// Plays many generated scenarios, and counts what they went through.
import ./audit { Fault }
import ./cluster { Cluster }
import ./generator { Count, Shape }
import ./ledger { Apprentice }
import ./node { Node }
import ./observer { Event, Observer }
import ./simulation

pub data Tally {
  entries: Int = 0,
  refusals: Int = 0,
  crashes: Int = 0,
  shutdowns: Int = 0,
  sent: Int = 0,
  delivered: Int = 0,
  lost: Int = 0,
  failed_seeds: List<Int> = [],
}

Tally is Observer {
  fn notice(edit self, _tick: Int, event: Event) {
    match event {
      :step(:enter(_), none) => @entries += 1
      :step(:enter(_), some(_)) => @refusals += 1
      :step(:crash(_), none) => @crashes += 1
      :shut_down(_, _) | :closed(_) => @shutdowns += 1
      :message(_, _, :sent) => @sent += 1
      :message(_, _, :delivered) => @delivered += 1
      :message(_, _, :lost) => @lost += 1
      :step(_, _) | :saved(_) | :missed(_, _) => {}
    }
  }

  fn show(self, _tick: Int, _cluster: Cluster) {}
  fn statement(self, _node: Node, _apprentice: Apprentice) {}
  fn audited(self, _tick: Int, _cluster: Cluster, _faults: [Fault]) {}
}

// Each run uses one seed for both its scenario and its network, so it can be played again alone.
// The seed of every run that fails is kept.
pub fn run(shape: Shape, first_seed: u32, runs: Count) -> Tally {
  claim simulation.run.calls.size == runs
  claim every simulation.run(_, seed) returned passed { passed or result.failed_seeds.has(seed) }
  claim result.failed_seeds.is_empty() == simulation.run never returned false

  var tally = Tally {}
  for seed in Int(first_seed)..Int(first_seed) + runs {
    passed = with Observer = edit tally { simulation.run(generator.generate(shape, seed), seed) }
    if not passed { tally.failed_seeds.push(seed) }
  }

  tally
}

pub fn Tally.summary(self) -> Text {
  verdict = if @failed_seeds.is_empty() {
    "every run settled with the right totals"
  } else {
    "the audit FAILED for these seeds: " + @failed_seeds.map(seed => "{seed}").join(" ")
  }

  """
    entries   {@entries} accepted, {@refusals} refused
    messages  {@sent} sent, {@lost} copies lost, {@delivered} delivered
    sites     {@crashes} crashed, {@shutdowns} retired
    {verdict}
    """
}
