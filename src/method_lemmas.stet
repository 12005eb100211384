// Why each of Cluster's methods keeps its claims. Each `after_` lemma takes the cluster as it was
// and the nodes as they are now, and requires just what the node's own method did.
part of cluster

spec fn differ_only_at(now: [Node], was: [Node], site: Site) -> Bool {
  site < was.size
    and now.size == was.size
    and every other, node in was { other == site or identical(now[other], node) }
}

// Cluster's claims about what the nodes and messages know.
spec fn is_consistent(nodes: [Node], in_flight: Map<MessageId, Message>, journal: [Entry]) -> Bool {
  are_all_held(journal, nodes)
    and every site, node in nodes {
      follows(node.saved, journal)
        and follows(node.unsaved, journal)
        and (node.is_retiring() or has_exact_page(node.saved, site, journal))
        and has_final_figures(node.saved, nodes)
        and has_final_figures(node.unsaved, nodes)
        and has_earlier_leavers(node.leavers, nodes)
        and is_sound(node, site, nodes)
    }
    and every _, message in in_flight { can_be_sent(message, nodes, journal) }
}

proof fn can_receive(cluster: Cluster, id: MessageId) {
  require cluster.in_flight.has(id) and cluster.in_flight[id].to < cluster.nodes.size

  spec message = cluster.in_flight[id]
  spec node = cluster.nodes[message.to]
  claim are_comparable(node.saved, message.ledger) and are_comparable(node.unsaved, message.ledger)

  followers_are_comparable(node.saved, message.ledger, cluster.journal)
  followers_are_comparable(node.unsaved, message.ledger, cluster.journal)
}

proof fn after_receiving(was: Cluster, id: MessageId, nodes: [Node]) {
  require was.in_flight.has(id) and differ_only_at(nodes, was.nodes, was.in_flight[id].to)

  spec message = was.in_flight[id]
  spec before = was.nodes[message.to]
  spec after = nodes[message.to]

  require after.site == before.site, after.site_count == before.site_count
  require identical(after.saved, before.saved), after.closing == before.closing
  require identical(after.unsaved, before.unsaved)
    or (has_later_pages(after.unsaved, before.unsaved, message.ledger)
      and is_merge_of(after.unsaved, before.unsaved, message.ledger))
  require every site: Site {
    after.leavers.has(site) == (before.leavers.has(site) or message.ledger.retired.has(site))
  }

  require every peer in after.caught_up {
    before.caught_up.has(peer) or (peer == message.from and includes(message.ledger, before.saved))
  }

  claim is_consistent(nodes, was.in_flight, was.journal)

  prove every site, node in nodes { identical(node.saved, was.nodes[site].saved) }
  figures_stay_final(was.nodes, nodes)
  entries_stay_held(was.journal, was.nodes, nodes)
  prove has_final_figures(message.ledger, nodes)
  if not identical(after.unsaved, before.unsaved) {
    merge_follows(after.unsaved, before.unsaved, message.ledger, was.journal)
    merge_has_final_figures(after.unsaved, before.unsaved, message.ledger, nodes)
  }

  names_earlier_leavers(message.ledger, nodes)
  prove have_retired(message.ledger.retired.keys(), nodes)
  prove have_retired(after.leavers.keys(), nodes)
  prove have_retired(after.unsaved.retired.keys(), nodes)
  prove has_earlier_leavers(before.leavers, nodes)
  prove has_earlier_leavers(after.leavers, nodes)
  prove is_sound(after, message.to, nodes)
}

proof fn after_saving(was: Cluster, site: Site, nodes: [Node]) {
  require differ_only_at(nodes, was.nodes, site)

  spec before = was.nodes[site]
  spec after = nodes[site]

  require after.site == before.site, after.site_count == before.site_count
  require identical(after.unsaved, Ledger.new()), identical(after.leavers, before.leavers)
  require is_merge_of(after.saved, before.saved, before.unsaved)
  require if identical(after.saved, before.saved) {
    every peer in after.caught_up { before.caught_up.has(peer) }
  } else {
    not before.is_retiring()
      and has_later_pages(after.saved, before.saved, before.unsaved)
      and after.caught_up.is_empty()
  }

  require if after.closing?.confirmer is some(peer) {
    before.closing?.confirmer == peer or after.caught_up.has(peer)
  }

  claim is_consistent(nodes, was.in_flight, was.journal)
  claim after.is_retiring() == before.is_retiring()

  new_ledger_follows(was.journal)
  if not identical(after.saved, before.saved) {
    merge_follows(after.saved, before.saved, before.unsaved, was.journal)
  }

  followers_are_within(after.saved, was.journal)
  prove before.is_retiring() or has_exact_page(after.saved, site, was.journal)
  prove every other, node in nodes {
    node.is_retiring() or has_exact_page(node.saved, other, was.journal)
  }

  figures_stay_final(was.nodes, nodes)
  merge_has_final_figures(after.saved, before.saved, before.unsaved, nodes)
  ledgers_agree(before.saved, after.saved, nodes)
  entries_stay_held(was.journal, was.nodes, nodes)

  // Without these steps, the proof needs a long search.
  prove every node in nodes { has_earlier_leavers(node.leavers, nodes) }
  prove every other, node in nodes { is_sound(node, other, nodes) }
  prove every _, message in was.in_flight { is_genuine(message, nodes) }
}
