// Decides what becomes of each message: whether it's lost, how late it is, and whether it repeats.
import random { Rng }
import ./ledger { Site }
import ./scenario { Delay, Percent }

// The defaults make a perfect network.
pub data Network {
  loss: Percent = 0,
  repeat: Percent = 0,
  delay: Delay = Delay { shortest: 1, longest: 1 },
  cut_off: Set<Site> = Set(),  // These sites can reach only each other.
}

pub fn Network.connects(self, from: Site, to: Site) -> Bool {
  @cut_off.has(from) == @cut_off.has(to)
}

// Returns how long each copy of a message takes, soonest first. A lost message has no copies.
pub fn Network.delays(self, from: Site, to: Site, edit rng: Rng) -> List<Int> {
  if not @connects(from, to) or rng.below(100) < @loss { return [] }
  copies = if rng.below(100) < @repeat { 2 } else { 1 }
  List.filled_by(copies, _ => rng.between(@delay.shortest, @delay.longest)).sorted()
}
