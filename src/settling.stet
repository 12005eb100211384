// The proof that the sites can always settle. These functions drive a cluster with no faults, by
// the same steps that the simulation uses, and their claims hold whatever state it starts in. The
// program doesn't call them.
import ./cluster { Cluster }
import ./ledger { Site, includes }
import ./node { has_taken_in, owes_no_more }

// Nothing has happened since `was` but offers, deliveries and saves.
spec fn has_only_synced(now: Cluster, was: Cluster) -> Bool {
  now.nodes.size == was.nodes.size
    and now.power == was.power
    and now.journal == was.journal
    and every site, node in was.nodes {
      includes(now.nodes[site].saved, node.saved)
        and now.nodes[site].is_retiring() == node.is_retiring()
        and owes_no_more(now.nodes[site], node)
    }
}

// The site makes its next offer. If that peer is up, it saves the offer, and its answer arrives.
fn exchange(edit cluster: Cluster, site: Site) {
  require site < cluster.nodes.size and cluster.is_up(site)
  claim has_only_synced(cluster, old cluster)
  claim identical(cluster.nodes[site].saved, (old cluster).nodes[site].saved)

  // Every peer that's up is then either dealt with, or nearer to its turn.
  claim every peer in 0..cluster.nodes.size {
    if cluster.is_up(peer) and cluster.nodes[site].owes_offer(peer) {
      cluster.nodes[site].place_in_line(peer) < (old cluster).nodes[site].place_in_line(peer)
    }
  }

  spec start = cluster
  offer = cluster.offer(site) else return
  peer = cluster.in_flight[offer].to
  if not cluster.is_up(peer) { return }
  prove peer != site
  cluster.deliver(offer)
  prove cluster.nodes[peer].askers.has(site)
  prove has_only_synced(cluster, start)
  answers = cluster.save(peer)
  prove has_only_synced(cluster, start)
  prove cluster.nodes[peer].is_retiring()
    or includes(cluster.nodes[peer].saved, cluster.nodes[site].saved)
  prove any id in answers { cluster.in_flight[id].to == site }
  if answers.first_where(id => cluster.in_flight[id].to == site) is some(answer) {
    spec reply = cluster.in_flight[answer]
    prove reply.from == peer and reply.to == site
    prove reply.ledger.retired.has(peer) or includes(reply.ledger, cluster.nodes[site].saved)
    cluster.deliver(answer)
    prove has_taken_in(cluster.nodes[site], reply)
    prove not cluster.nodes[site].owes_offer(peer)
  }

  prove not cluster.nodes[site].owes_offer(peer)
}

// The site owes no offer to any peer that's up.
spec fn is_done(cluster: Cluster, site: Int) -> Bool {
  every peer in 0..cluster.nodes.size {
    not cluster.is_up(peer) or not cluster.nodes[site].owes_offer(peer)
  }
}

// The site makes as many offers as there are sites.
pub fn lap(edit cluster: Cluster, site: Site) {
  require site < cluster.nodes.size and cluster.is_up(site)
  claim has_only_synced(cluster, old cluster)
  claim is_done(cluster, site)

  // One active peer that's up is enough, however many others are crashed or retiring.
  claim every peer, node in cluster.nodes {
    if cluster.is_up(peer) and not node.is_retiring() {
      includes(node.saved, cluster.nodes[site].saved)
        and (not cluster.nodes[site].is_retiring() or cluster.nodes[site].heir() is not none)
    }
  }

  site_count = cluster.nodes.size
  for done in 0..site_count {
    invariant has_only_synced(cluster, old cluster)
    invariant every peer in 0..site_count {
      if cluster.is_up(peer) and cluster.nodes[site].owes_offer(peer) {
        cluster.nodes[site].place_in_line(peer) <= site_count - done
      }
    }

    exchange(edit cluster, site)
  }
}
