// The lemmas behind the claims in cluster.stet.
part of cluster

// Whoever keeps the heir's ledger keeps the leaver's too, and that keeper isn't the leaver. If the
// heir has itself shut down, its keeper knows that it retired, and the leaver doesn't.
proof fn hand_over(nodes: [Node], power: [Power], leaver: Site, heir: Site) {
  require power.size == nodes.size, leaver < nodes.size, heir < nodes.size, heir != leaver
  require includes(nodes[heir].saved, nodes[leaver].saved),
    not nodes[leaver].saved.retired.has(heir)
  require power[heir] is not :shut_down or nodes[heir].saved.retired.has(heir)
  require every node in nodes { is_kept(node.saved, nodes, power) }
  claim every node in nodes {
    is_kept(node.saved, nodes, power.with_item_at(leaver, :shut_down))
  }

  prove is_kept(nodes[leaver].saved, nodes, power.with_item_at(leaver, :shut_down))
}

// What was true of the retired sites' figures stays true, as long as those don't change.
proof fn figures_stay_final(was: [Node], now: [Node]) {
  require now.size == was.size
  require every site, node in was {
    not node.saved.retired.has(site) or identical(now[site].saved, node.saved)
  }

  claim every ledger: Ledger {
    if has_final_figures(ledger, was) { has_final_figures(ledger, now) }
  }
}

proof fn merge_has_final_figures(merged: Ledger, a: Ledger, b: Ledger, nodes: [Node]) {
  require is_merge_of(merged, a, b), has_final_figures(a, nodes), has_final_figures(b, nodes)
  claim has_final_figures(merged, nodes)
}

proof fn names_earlier_leavers(ledger: Ledger, nodes: [Node]) {
  require has_final_figures(ledger, nodes)
  claim every site, _ in ledger.retired {
    site < nodes.size
      and every earlier, _ in nodes[site].saved.retired { ledger.retired.has(earlier) }
  }
}

// The rest show that adding up a ledger site by site gives the same total as adding up the journal
// entry by entry.
spec fn due_by_site(journal: [Entry], apprentice: Apprentice, count: Size) -> Int {
  if count == 0 { return 0 }
  account = Account { site: count - 1, apprentice }
  due_by_site(journal, apprentice, count - 1)
    + entered(journal, account, :log)
    - entered(journal, account, :correct)
}

proof fn one_more_entry(journal: [Entry], entry: Entry, apprentice: Apprentice, count: Size) {
  claim due_by_site(journal + [entry], apprentice, count)
    == due_by_site(journal, apprentice, count)
      + if entry.account.site < count { hours_due([entry], apprentice) } else { 0 }
}

proof fn sites_add_up(journal: [Entry], apprentice: Apprentice, count: Size) {
  require every entry in journal { entry.account.site < count }
  claim due_by_site(journal, apprentice, count) == hours_due(journal, apprentice)

  if journal.last() is some(last) {
    earlier = journal[..journal.size - 1]
    sites_add_up(earlier, apprentice, count)
    one_more_entry(earlier, last, apprentice, count)
  }
}

proof fn ledger_adds_up(ledger: Ledger, journal: [Entry], apprentice: Apprentice, count: Size) {
  require every site in 0..count { has_own_entries(ledger, site, journal) }
  claim hours_in(ledger, apprentice, count) == due_by_site(journal, apprentice, count)

  if count > 0 { ledger_adds_up(ledger, journal, apprentice, count - 1) }
}

proof fn totals_match(ledger: Ledger, journal: [Entry], count: Size) {
  require every entry in journal { entry.account.site < count }
  require every site in 0..count { has_own_entries(ledger, site, journal) }
  claim every apprentice: Apprentice {
    hours_in(ledger, apprentice, count) == hours_due(journal, apprentice)
  } by {
    ledger_adds_up(ledger, journal, apprentice, count)
    sites_add_up(journal, apprentice, count)
  }
}
