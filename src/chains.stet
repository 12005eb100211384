// Chains of successors. A site that retires may name a successor, which may retire in its turn. The
// first site along the chain that hasn't retired is in charge of the hours of all those before it.
part of ledger

// The site that's `steps` successors on from `site`, if the ledger knows of that many.
pub spec fn successor_after(ledger: Ledger, site: Site, steps: Size) -> Site? {
  if steps == 0 { return site }
  leaver = try successor_after(ledger, site, steps - 1)
  (try ledger.retired.get(leaver)).successor
}

// `other` is `site`, or its successor, or that one's successor, and so on.
pub spec fn leads_to(ledger: Ledger, site: Site, other: Site) -> Bool {
  opaque

  any steps: Size { successor_after(ledger, site, steps) == other }
}

pub spec fn agree_on_successors(a: Ledger, b: Ledger) -> Bool {
  every site, retirement in a.retired {
    not b.retired.has(site) or b.retired.get(site) == retirement
  }
}

// Follows the site's successors to the first that hasn't retired, as far as this ledger knows.
pub fn Ledger.in_charge_of(self, site: Site) -> Site? {
  claim if result is some(found) { leads_to(self, site, found) and not @retired.has(found) }
  claim every other: Site {
    if leads_to(self, site, other) and not @retired.has(other) { result == other }
  }

  claim if not @retired.has(site) { result == site }

  proof chains_are_short(self, site)
  var current = site
  for steps in 0..@retired.size + 1 {
    invariant successor_after(self, site, steps) == current

    proof chain_ends_once(self, site, steps)
    retirement = @retired.get(current) else return current
    current = try retirement.successor
  }

  // That was more steps than there are retirements, so the successors go round in a circle.
  none
}
