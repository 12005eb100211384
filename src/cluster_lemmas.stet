// The lemmas behind the claims in cluster.stet.
part of cluster

// Whoever keeps the confirmer's ledger keeps the leaver's too, and that keeper isn't the leaver. If
// the confirmer has itself shut down, its keeper knows that it retired, and the leaver doesn't.
proof fn hand_over(nodes: [Node], power: [Power], leaver: Site, confirmer: Site) {
  require power.size == nodes.size, leaver < nodes.size, confirmer < nodes.size, confirmer != leaver
  require includes(nodes[confirmer].saved, nodes[leaver].saved),
    not nodes[leaver].saved.retired.has(confirmer)
  require power[confirmer] is not :shut_down or nodes[confirmer].saved.retired.has(confirmer)
  require every node in nodes { is_kept(node.saved, nodes, power) }
  claim every node in nodes {
    is_kept(node.saved, nodes, power.with_item_at(leaver, :shut_down))
  }
}

// What was true of the retired sites' figures stays true, as long as those don't change.
proof fn figures_stay_final(was: [Node], now: [Node]) {
  require now.size == was.size
  require every site, node in was {
    not node.saved.retired.has(site) or identical(now[site].saved, node.saved)
  }

  claim every ledger: Ledger {
    if has_final_figures(ledger, was) { has_final_figures(ledger, now) }
  }
}

proof fn merge_has_final_figures(merged: Ledger, a: Ledger, b: Ledger, nodes: [Node]) {
  require is_merge_of(merged, a, b), has_final_figures(a, nodes), has_final_figures(b, nodes)
  claim has_final_figures(merged, nodes)
}

proof fn names_earlier_leavers(ledger: Ledger, nodes: [Node]) {
  require has_final_figures(ledger, nodes)
  claim every site, _ in ledger.retired {
    site < nodes.size
      and every earlier, _ in nodes[site].saved.retired { ledger.retired.has(earlier) }
  }
}

proof fn ledgers_agree(a: Ledger, b: Ledger, nodes: [Node]) {
  require has_final_figures(a, nodes), has_final_figures(b, nodes)
  claim agree_on_successors(a, b)
}

proof fn held_from_the_start(nodes: [Node]) { claim are_all_held([], nodes) }

proof fn entries_stay_held(journal: [Entry], was: [Node], now: [Node]) {
  require are_all_held(journal, was), now.size == was.size
  require every site, node in was {
    identical(now[site].saved, node.saved)
      or (includes(now[site].saved, node.saved)
        and agree_on_successors(node.saved, now[site].saved))
  }

  claim are_all_held(journal, now)

  prove every account: Account {
    every holder: Site {
      if holder < was.size and leads_to(was[holder].saved, account.site, holder) {
        leads_to(now[holder].saved, account.site, holder)
      }
    }
  } by {
    chains_are_kept(now[holder].saved, was[holder].saved, account.site, holder)
  }
}

proof fn new_entry_is_held(journal: [Entry], entry: Entry, nodes: [Node]) {
  require are_all_held(journal, nodes), entry.entered_at() < nodes.size
  require leads_to(nodes[entry.entered_at()].saved, entry.account.site, entry.entered_at())
  require has_all_entries(nodes[entry.entered_at()].saved, entry.account, journal + [entry])
  claim are_all_held(journal + [entry], nodes)
}

// Whichever site holds an account's entries is either the one in charge, or one whose retirement,
// and so whose final figures, that one has saved.
proof fn in_charge_has_all(cluster: Cluster, account: Account, site: Site) {
  require site < cluster.nodes.size
  claim if leads_to(cluster.nodes[site].saved, account.site, site)
      and not cluster.nodes[site].is_retiring() {
    account.site < cluster.nodes.size
      and has_all_entries(cluster.nodes[site].saved, account, cluster.journal)
  } by {
    nodes = cluster.nodes
    others_have_retired(nodes[site].saved, nodes[site].saved, account.site, account.site, site)
    prove is_held(account, cluster.journal, nodes)
    prove every holder: Site {
      if holder < nodes.size and leads_to(nodes[holder].saved, account.site, holder) {
        includes(nodes[site].saved, nodes[holder].saved)
      }
    } by {
      ledgers_agree(nodes[holder].saved, nodes[site].saved, nodes)
      others_have_retired(nodes[holder].saved, nodes[site].saved, account.site, holder, site)
    }
  }
}

// A ledger that has all that the sites have saved has every entry.
pub proof fn nothing_is_missing(cluster: Cluster, ledger: Ledger) {
  require every node in cluster.nodes { includes(ledger, node.saved) }
  claim every account: Account {
    account.site >= cluster.nodes.size or has_all_entries(ledger, account, cluster.journal)
  }
}

// The rest show that adding up a ledger site by site gives the same total as adding up the journal
// entry by entry.
spec fn due_by_site(journal: [Entry], apprentice: Apprentice, count: Size) -> Int {
  if count == 0 { return 0 }
  account = Account { site: count - 1, apprentice }
  due_by_site(journal, apprentice, count - 1)
    + entered(journal, account, :log)
    - entered(journal, account, :correct)
}

proof fn one_more_entry(journal: [Entry], entry: Entry, apprentice: Apprentice, count: Size) {
  claim due_by_site(journal + [entry], apprentice, count)
    == due_by_site(journal, apprentice, count)
      + if entry.account.site < count { hours_due([entry], apprentice) } else { 0 }
}

proof fn sites_add_up(journal: [Entry], apprentice: Apprentice, count: Size) {
  require every entry in journal { entry.account.site < count }
  claim due_by_site(journal, apprentice, count) == hours_due(journal, apprentice)

  if journal.last() is some(last) {
    earlier = journal[..journal.size - 1]
    sites_add_up(earlier, apprentice, count)
    one_more_entry(earlier, last, apprentice, count)
  }
}

proof fn ledger_adds_up(ledger: Ledger, journal: [Entry], apprentice: Apprentice, count: Size) {
  require every site in 0..count { has_exact_page(ledger, site, journal) }
  claim hours_in(ledger, apprentice, count) == due_by_site(journal, apprentice, count)

  if count > 0 { ledger_adds_up(ledger, journal, apprentice, count - 1) }
}

proof fn totals_match(ledger: Ledger, journal: [Entry], count: Size) {
  require every entry in journal { entry.account.site < count }
  require every site in 0..count { has_exact_page(ledger, site, journal) }
  claim every apprentice: Apprentice {
    hours_in(ledger, apprentice, count) == hours_due(journal, apprentice)
  } by {
    ledger_adds_up(ledger, journal, apprentice, count)
    sites_add_up(journal, apprentice, count)
  }
}
