// The lemmas about the chains of successors in chains.stet.
part of ledger

proof fn earlier_sites_retired(ledger: Ledger, site: Site, fewer: Size, more: Size) {
  require fewer < more, successor_after(ledger, site, more) is not none
  claim successor_after(ledger, site, fewer) is some(leaver)
    and ledger.retired.get(leaver) is some(retirement)
    and retirement.successor is not none

  if fewer < more - 1 { earlier_sites_retired(ledger, site, fewer, more - 1) }
}

// Once a chain comes to a site with no successor, no other site on it is still active.
proof fn chain_ends_once(ledger: Ledger, site: Site, steps: Size) {
  claim if successor_after(ledger, site, steps) is some(last)
      and not (ledger.retired.get(last) is some(retirement) and retirement.successor is not none) {
    every other: Site {
      not leads_to(ledger, site, other) or ledger.retired.has(other) or other == last
    }
  }

  prove every more: Size {
    if steps < more and successor_after(ledger, site, more) is not none {
      successor_after(ledger, site, steps) is some(leaver)
        and ledger.retired.get(leaver) is some(retirement)
        and retirement.successor is not none
    }
  }

  prove every fewer: Size {
    if fewer < steps and successor_after(ledger, site, steps) is not none {
      successor_after(ledger, site, fewer) is some(leaver) and ledger.retired.has(leaver)
    }
  } by {
    earlier_sites_retired(ledger, site, fewer, steps)
  }
}

proof fn circles_repeat(ledger: Ledger, site: Site, first: Size, again: Size, later: Size) {
  require first <= again <= later
  require successor_after(ledger, site, first) == successor_after(ledger, site, again)
  claim successor_after(ledger, site, later - (again - first))
    == successor_after(ledger, site, later)

  if later > again { circles_repeat(ledger, site, first, again, later - 1) }
}

// A chain that reaches an active site has no circle, so it meets each retirement at most once.
proof fn chain_is_short(ledger: Ledger, site: Site, steps: Size) {
  require successor_after(ledger, site, steps) is some(last) and not ledger.retired.has(last)
  claim steps <= ledger.retired.size

  prove every fewer in 0..steps {
    successor_after(ledger, site, fewer) is some(leaver) and ledger.retired.has(leaver)
  } by {
    earlier_sites_retired(ledger, site, fewer, steps)
  }

  prove every again in 0..steps {
    every first in 0..again {
      successor_after(ledger, site, first) != successor_after(ledger, site, again)
    }
  } by {
    if successor_after(ledger, site, first) == successor_after(ledger, site, again) {
      circles_repeat(ledger, site, first, again, steps)
    }
  }

  pigeonhole(
    range_list(0, steps),
    fewer => if 0 <= fewer < steps { successor_after(ledger, site, fewer) else site } else { site },
    ledger.retired.keys(),
  )
}

proof fn chains_are_short(ledger: Ledger, site: Site) {
  claim if successor_after(ledger, site, ledger.retired.size + 1) is not none {
    every other: Site {
      not leads_to(ledger, site, other) or ledger.retired.has(other)
    }
  } by {
    prove every steps: Size {
      if successor_after(ledger, site, steps) is some(other) { ledger.retired.has(other) }
    } by {
      if successor_after(ledger, site, steps) is some(last) and not ledger.retired.has(last) {
        chain_is_short(ledger, site, steps)
        earlier_sites_retired(ledger, site, steps, ledger.retired.size + 1)
      }
    }
  }
}

proof fn chains_agree(a: Ledger, b: Ledger, site: Site, steps: Size) {
  require agree_on_successors(a, b)
  claim if successor_after(a, site, steps) is some(one)
      and successor_after(b, site, steps) is some(other) {
    one == other
  }

  if steps > 0 { chains_agree(a, b, site, steps - 1) }
}

proof fn chain_is_kept(newer: Ledger, older: Ledger, site: Site, steps: Size) {
  require includes(newer, older), agree_on_successors(older, newer)
  claim if successor_after(older, site, steps) is some(other) {
    successor_after(newer, site, steps) == other
  }

  if steps > 0 { chain_is_kept(newer, older, site, steps - 1) }
}

// A chain that a ledger knows of is never broken by what it learns later.
pub proof fn chains_are_kept(newer: Ledger, older: Ledger, site: Site, other: Site) {
  require includes(newer, older), agree_on_successors(older, newer), leads_to(older, site, other)
  claim leads_to(newer, site, other)

  prove every steps: Size {
    if successor_after(older, site, steps) == other { successor_after(newer, site, steps) == other }
  } by {
    chain_is_kept(newer, older, site, steps)
  }
}

// If `b` follows a chain as far as an active site, it knows that every other site on it has
// retired.
pub proof fn others_have_retired(a: Ledger, b: Ledger, site: Site, other: Site, active: Site) {
  require agree_on_successors(a, b), leads_to(a, site, other), leads_to(b, site, active)
  require not a.retired.has(active)
  claim other == active or b.retired.has(other)

  prove every to_other: Size {
    every to_active: Size {
      if successor_after(a, site, to_other) == other
          and successor_after(b, site, to_active) == active {
        other == active or b.retired.has(other)
      }
    }
  } by {
    if to_other < to_active { earlier_sites_retired(b, site, to_other, to_active) }
    if to_active < to_other { earlier_sites_retired(a, site, to_active, to_other) }
    chains_agree(a, b, site, min(to_other, to_active))
  }
}
