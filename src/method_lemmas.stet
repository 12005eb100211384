// Why each of Cluster's methods keeps its claims. Each `after_` lemma takes the cluster as it was
// and the nodes as they are now, and requires just what the node's own method did.
part of cluster

spec fn differ_only_at(now: [Node], was: [Node], site: Site) -> Bool {
  site < was.size
    and now.size == was.size
    and every other, node in was { other == site or identical(now[other], node) }
}

// Cluster's claims about what the nodes and messages know.
spec fn is_consistent(nodes: [Node], in_flight: Map<MessageId, Message>, journal: [Entry]) -> Bool {
  are_all_held(journal, nodes)
    and every site, node in nodes {
      follows(node.saved, journal)
        and follows(node.unsaved, journal)
        and (node.is_retiring() or has_exact_page(node.saved, site, journal))
        and has_final_figures(node.saved, nodes)
        and has_final_figures(node.unsaved, nodes)
        and has_earlier_leavers(node.leavers, nodes)
        and is_sound(node, site, nodes)
    }
    and every _, message in in_flight { can_be_sent(message, nodes, journal) }
}

// The site in charge of an account has counted exactly what was entered, so it judges a correction
// by the hours that are really left.
proof fn before_entering(cluster: Cluster, entry: Entry) {
  require entry.entered_at() < cluster.nodes.size

  spec writer = cluster.nodes[entry.entered_at()]
  claim if not writer.is_retiring()
      and leads_to(writer.saved, entry.account.site, entry.entered_at()) {
    writer.saved.counters(entry.account).added == entered(cluster.journal, entry.account, :log)
      and writer.saved.counters(entry.account).taken_back
        == entered(cluster.journal, entry.account, :correct)
  }

  no_hour_counts_twice(cluster)
  in_charge_has_all(cluster, entry.account, entry.entered_at())
}

proof fn after_entering(was: Cluster, entry: Entry, nodes: [Node]) {
  require differ_only_at(nodes, was.nodes, entry.entered_at())

  spec before = was.nodes[entry.entered_at()]
  spec after = nodes[entry.entered_at()]

  require not before.is_retiring(), leads_to(before.saved, entry.account.site, entry.entered_at())
  require after.site == before.site, after.site_count == before.site_count
  require has_recorded(after.saved, before.saved, entry),
    identical(after.saved.retired, before.saved.retired)
  require identical(after.unsaved, before.unsaved), identical(after.leavers, before.leavers)
  require after.caught_up.is_empty(), after.closing is none

  claim is_consistent(nodes, was.in_flight, was.journal + [entry])
  claim entry.account.site < nodes.size

  no_hour_counts_twice(was)
  in_charge_has_all(was, entry.account, entry.entered_at())
  in_charge_has_latest(was, entry)
  prove includes(after.saved, before.saved)
  figures_stay_final(was.nodes, nodes)
  entries_stay_held(was.journal, was.nodes, nodes)
  chains_are_kept(after.saved, before.saved, entry.account.site, entry.entered_at())
  new_entry_is_held(was.journal, entry, nodes)
  all_still_follow(was.journal, entry)
  prove follows(after.saved, was.journal + [entry])
  prove has_final_figures(before.saved, nodes)
  prove has_final_figures(after.saved, nodes)
  prove every site, node in nodes { includes(node.saved, was.nodes[site].saved) }
  prove every site, node in nodes { is_sound(node, site, nodes) }

  // The entry is for the writer's own hours or a retired site's, so no other active site misses it.
  others_have_retired(
    before.saved,
    before.saved,
    entry.account.site,
    entry.account.site,
    entry.entered_at(),
  )
  prove entry.account.site == entry.entered_at() or nodes[entry.account.site].is_retiring()
  prove has_exact_page(after.saved, entry.entered_at(), was.journal + [entry])
  prove every site, node in nodes {
    node.is_retiring() or has_exact_page(node.saved, site, was.journal + [entry])
  }
}

proof fn after_retiring(was: Cluster, site: Site, nodes: [Node]) {
  require differ_only_at(nodes, was.nodes, site)

  spec before = was.nodes[site]
  spec after = nodes[site]

  require after.site == before.site, after.site_count == before.site_count
  require not before.is_retiring(), after.is_retiring()
  require includes(after.saved, before.saved), same_counters(after.saved, before.saved)
  require every other: Site { after.saved.version(other) == before.saved.version(other) }
  require every other, retirement in after.saved.retired {
    other == site or before.saved.retired.get(other) == retirement
  }

  require identical(after.unsaved, Ledger.new()), identical(after.leavers, before.leavers)
  require after.caught_up.is_empty(), after.closing?.confirmer is none

  claim is_consistent(nodes, was.in_flight, was.journal)

  figures_stay_final(was.nodes, nodes)
  new_ledger_follows(was.journal)
  prove follows(after.saved, was.journal)
  prove has_final_figures(before.saved, nodes)
  prove has_final_figures(after.saved, nodes)
  prove has_final_figures(after.unsaved, nodes)
  entries_stay_held(was.journal, was.nodes, nodes)
  prove every other, node in nodes { is_sound(node, other, nodes) }
}

proof fn after_saving(was: Cluster, site: Site, nodes: [Node]) {
  require differ_only_at(nodes, was.nodes, site)

  spec before = was.nodes[site]
  spec after = nodes[site]

  require after.site == before.site, after.site_count == before.site_count
  require identical(after.unsaved, Ledger.new()), identical(after.leavers, before.leavers)
  require is_merge_of(after.saved, before.saved, before.unsaved)
  require if identical(after.saved, before.saved) {
    every peer in after.caught_up { before.caught_up.has(peer) }
  } else {
    not before.is_retiring()
      and has_later_pages(after.saved, before.saved, before.unsaved)
      and after.caught_up.is_empty()
  }

  require if after.closing?.confirmer is some(peer) {
    before.closing?.confirmer == peer or after.caught_up.has(peer)
  }

  claim is_consistent(nodes, was.in_flight, was.journal)
  claim after.is_retiring() == before.is_retiring()

  new_ledger_follows(was.journal)
  if not identical(after.saved, before.saved) {
    merge_follows(after.saved, before.saved, before.unsaved, was.journal)
  }

  followers_are_within(after.saved, was.journal)
  prove before.is_retiring() or has_exact_page(after.saved, site, was.journal)
  prove every other, node in nodes {
    node.is_retiring() or has_exact_page(node.saved, other, was.journal)
  }

  figures_stay_final(was.nodes, nodes)
  merge_has_final_figures(after.saved, before.saved, before.unsaved, nodes)
  ledgers_agree(before.saved, after.saved, nodes)
  entries_stay_held(was.journal, was.nodes, nodes)

  // Without these steps, the proof needs a long search.
  prove every node in nodes { has_earlier_leavers(node.leavers, nodes) }
  prove every other, node in nodes { is_sound(node, other, nodes) }
  prove every _, message in was.in_flight { is_genuine(message, nodes) }
}

proof fn before_receiving(cluster: Cluster, id: MessageId) {
  require cluster.in_flight.has(id) and cluster.in_flight[id].to < cluster.nodes.size

  spec message = cluster.in_flight[id]
  spec node = cluster.nodes[message.to]
  claim are_comparable(node.saved, message.ledger) and are_comparable(node.unsaved, message.ledger)

  followers_are_comparable(node.saved, message.ledger, cluster.journal)

  // The same goes for unsaved news.
  followers_are_comparable(node.unsaved, message.ledger, cluster.journal)
}

proof fn after_receiving(was: Cluster, id: MessageId, nodes: [Node]) {
  require was.in_flight.has(id) and differ_only_at(nodes, was.nodes, was.in_flight[id].to)

  spec message = was.in_flight[id]
  spec before = was.nodes[message.to]
  spec after = nodes[message.to]

  require after.site == before.site, after.site_count == before.site_count
  require identical(after.saved, before.saved), after.closing == before.closing
  require identical(after.unsaved, before.unsaved)
    or (has_later_pages(after.unsaved, before.unsaved, message.ledger)
      and is_merge_of(after.unsaved, before.unsaved, message.ledger))
  require every site: Site {
    after.leavers.has(site) == (before.leavers.has(site) or message.ledger.retired.has(site))
  }

  require every peer in after.caught_up {
    before.caught_up.has(peer) or (peer == message.from and includes(message.ledger, before.saved))
  }

  claim is_consistent(nodes, was.in_flight, was.journal)

  prove every site, node in nodes { identical(node.saved, was.nodes[site].saved) }
  figures_stay_final(was.nodes, nodes)
  entries_stay_held(was.journal, was.nodes, nodes)
  prove has_final_figures(message.ledger, nodes)
  if not identical(after.unsaved, before.unsaved) {
    merge_follows(after.unsaved, before.unsaved, message.ledger, was.journal)
    merge_has_final_figures(after.unsaved, before.unsaved, message.ledger, nodes)
  }

  names_earlier_leavers(message.ledger, nodes)
  prove have_retired(message.ledger.retired.keys(), nodes)
  prove have_retired(after.leavers.keys(), nodes)
  prove have_retired(after.unsaved.retired.keys(), nodes)
  prove has_earlier_leavers(before.leavers, nodes)
  prove has_earlier_leavers(after.leavers, nodes)
  prove is_sound(after, message.to, nodes)
}

proof fn after_crashing(was: Cluster, site: Site, nodes: [Node]) {
  require differ_only_at(nodes, was.nodes, site)

  spec before = was.nodes[site]
  spec after = nodes[site]

  require after.site == before.site, after.site_count == before.site_count
  require identical(after.saved, before.saved), after.closing == before.closing
  require identical(after.unsaved, Ledger.new()), after.caught_up.is_empty()
  require every other: Site { after.leavers.has(other) == before.saved.retired.has(other) }

  claim is_consistent(nodes, was.in_flight, was.journal)

  figures_stay_final(was.nodes, nodes)
  names_earlier_leavers(before.saved, was.nodes)
  new_ledger_follows(was.journal)
  prove has_earlier_leavers(after.leavers, nodes)
  entries_stay_held(was.journal, was.nodes, nodes)
}

// Once no site has anything left to do, each active one has all that the others have saved, and so
// every entry.
proof fn quiet_sites_agree(cluster: Cluster) {
  require not cluster.power.has(:crashed)
  require every node in cluster.nodes {
    not cluster.is_up(node.site) or (node.is_quiet() and node.confirmer() is none)
  }

  claim every node in cluster.nodes {
    if not node.is_retiring() {
      every apprentice: Apprentice {
        hours_in(node.saved, apprentice, cluster.nodes.size)
          == hours_due(cluster.journal, apprentice)
      }
    }
  } by {
    prove every site in 0..cluster.nodes.size {
      cluster.power[site] is :shut_down or includes(node.saved, cluster.nodes[site].saved)
    }

    no_hour_counts_twice(cluster)
    nothing_is_missing(cluster, node.saved)
    totals_match(node.saved, cluster.journal, cluster.nodes.size)
  }
}
