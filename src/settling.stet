// The proof that the sites can always settle. These functions drive a cluster with no faults, by
// the same steps that the simulation uses, and their claims hold whatever state it starts in. The
// program doesn't call them.
part settling_lemmas

import ./cluster { Cluster, entered, no_hour_counts_twice, nothing_is_missing }
import ./ledger { Account, Ledger, Site, includes }
import ./node { has_taken_in, owes_no_more }

// Nothing has happened since `was` but offers, deliveries and saves.
spec fn has_only_synced(now: Cluster, was: Cluster) -> Bool {
  now.nodes.size == was.nodes.size
    and now.power == was.power
    and now.journal == was.journal
    and every site, node in was.nodes {
      includes(now.nodes[site].saved, node.saved)
        and now.nodes[site].is_retiring() == node.is_retiring()
        and (not node.is_retiring() or identical(now.nodes[site].saved, node.saved))
        and owes_no_more(now.nodes[site], node)
    }
}

// The site makes its next offer. If that peer is up, it saves the offer, and its answer arrives.
fn exchange(edit cluster: Cluster, site: Site) {
  require site < cluster.nodes.size and cluster.is_up(site)
  claim has_only_synced(cluster, old cluster)
  claim never panics except [Cluster.post]
  claim identical(cluster.nodes[site].saved, (old cluster).nodes[site].saved)

  // Every peer that's up is then either dealt with, or nearer to its turn.
  claim every peer in 0..cluster.nodes.size {
    if cluster.is_up(peer) and cluster.nodes[site].owes_offer(peer) {
      cluster.nodes[site].place_in_line(peer) < (old cluster).nodes[site].place_in_line(peer)
    }
  }

  spec start = cluster
  offer = cluster.offer(site) else return
  peer = cluster.in_flight[offer].to
  if not cluster.is_up(peer) { return }
  prove peer != site
  cluster.deliver(offer)
  prove cluster.nodes[peer].askers.has(site)
  prove has_only_synced(cluster, start)
  answers = cluster.save(peer)
  prove has_only_synced(cluster, start)
  prove cluster.nodes[peer].is_retiring()
    or includes(cluster.nodes[peer].saved, cluster.nodes[site].saved)
  prove any id in answers { cluster.in_flight[id].to == site }
  if answers.first_where(id => cluster.in_flight.get(id)?.to == site) is some(answer) {
    spec reply = cluster.in_flight[answer]
    prove reply.from == peer and reply.to == site
    prove reply.ledger.retired.has(peer) or includes(reply.ledger, cluster.nodes[site].saved)
    cluster.deliver(answer)
    prove has_taken_in(cluster.nodes[site], reply)
    prove not cluster.nodes[site].owes_offer(peer)
  }

  prove not cluster.nodes[site].owes_offer(peer)
}

// The site owes no offer to any peer that's up.
spec fn is_done(cluster: Cluster, site: Int) -> Bool {
  every peer in 0..cluster.nodes.size {
    not cluster.is_up(peer) or not cluster.nodes[site].owes_offer(peer)
  }
}

// The site makes as many offers as there are sites.
pub fn lap(edit cluster: Cluster, site: Site) {
  require site < cluster.nodes.size and cluster.is_up(site)
  claim has_only_synced(cluster, old cluster)
  claim is_done(cluster, site)
  claim never panics except [Cluster.post]

  // One active peer that's up is enough, however many others are crashed or retiring.
  claim every peer, node in cluster.nodes {
    if cluster.is_up(peer) and not node.is_retiring() {
      includes(node.saved, cluster.nodes[site].saved)
        and (not cluster.nodes[site].is_retiring() or cluster.nodes[site].confirmer() is not none)
    }
  }

  site_count = cluster.nodes.size
  for done in 0..site_count {
    invariant has_only_synced(cluster, old cluster)
    invariant every peer in 0..site_count {
      if cluster.is_up(peer) and cluster.nodes[site].owes_offer(peer) {
        cluster.nodes[site].place_in_line(peer) <= site_count - done
      }
    }

    exchange(edit cluster, site)
  }
}

// Each site that's up takes a lap. The first round spreads the news, and the second confirms it.
fn round(edit cluster: Cluster) {
  claim has_only_synced(cluster, old cluster)
  claim has_spread(cluster, old cluster, cluster.nodes.size)
  claim if has_spread(old cluster, old cluster, cluster.nodes.size)
      and not cluster.power.has(:crashed) {
    are_done(cluster, cluster.nodes.size)
  }

  spec start = cluster
  spec is_second =
    has_spread(cluster, cluster, cluster.nodes.size) and not cluster.power.has(:crashed)
  for site in 0..cluster.nodes.size {
    invariant has_only_synced(cluster, start)
    invariant has_spread(cluster, start, site)
    invariant if is_second { are_done(cluster, site) }

    spec before = cluster
    if cluster.is_up(site) { lap(edit cluster, site) }
    prove has_only_synced(cluster, before)
    prove has_only_synced(cluster, start)
    prove if is_second {
      every other, node in before.nodes { includes(node.saved, cluster.nodes[other].saved) }
    } by {
      no_news_is_left(cluster, start)
    }
  }
}

// Every active site that's up has what the first `count` sites had in `was`, if they're up.
spec fn has_spread(now: Cluster, was: Cluster, count: Int) -> Bool {
  every site, sender in was.nodes {
    every peer, node in now.nodes {
      site >= count
        or not was.is_up(site)
        or not now.is_up(peer)
        or node.is_retiring()
        or includes(node.saved, sender.saved)
    }
  }
}

spec fn are_done(cluster: Cluster, count: Int) -> Bool {
  every site in 0..cluster.nodes.size {
    site >= count or not cluster.is_up(site) or is_done(cluster, site)
  }
}

// Restarts the crashed sites, gives every site two laps, lets every closing time pass, and shuts
// down those that may.
pub fn settle(edit cluster: Cluster) {
  claim cluster.is_settled()
  claim terminates

  // It can panic only by running out of numbers or room for its messages.
  claim never panics except [Cluster.post]

  // If a site is still active, every retirement has finished.
  claim if cluster.nodes.any(node => not node.is_retiring()) {
    every site, node in cluster.nodes { node.is_retiring() == (cluster.power[site] is :shut_down) }
  }

  // It takes no shortcut: no entry is dropped, and no site retires.
  claim cluster.journal == (old cluster).journal
  claim every site, node in (old cluster).nodes {
    cluster.nodes[site].is_retiring() == node.is_retiring()
  }

  restart_all(edit cluster)
  spec start = cluster
  round(edit cluster)
  proof one_round_is_enough(cluster, start)
  spec middle = cluster
  round(edit cluster)
  proof one_round_is_enough(cluster, middle)
  prove every site, node in cluster.nodes {
    not cluster.is_up(site) or node.confirmer() is not none or node.is_quiet()
  } by {
    if cluster.is_up(site) and node.confirmer() is none { done_is_quiet(cluster, site) }
  }

  shut_down_all(edit cluster)
}

fn restart_all(edit cluster: Cluster) {
  claim not cluster.power.has(:crashed)
  claim identical(cluster.nodes, (old cluster).nodes) and cluster.journal == (old cluster).journal

  for site in 0..cluster.nodes.size {
    invariant identical(cluster.nodes, (old cluster).nodes)
      and cluster.journal == (old cluster).journal
    invariant every earlier in 0..site { cluster.power[earlier] is not :crashed }

    if cluster.power[site] is :crashed { cluster.restart(site) }
  }
}

// No closing time is later than this.
const end_of_time = Int.max_value()

fn shut_down_all(edit cluster: Cluster) {
  claim identical(cluster.nodes, (old cluster).nodes) and cluster.journal == (old cluster).journal
  claim every site, node in cluster.nodes {
    cluster.power[site]
      == if (old cluster).is_up(site) and node.may_leave_at(end_of_time) is not none {
        :shut_down
      } else {
        (old cluster).power[site]
      }
  }

  for site in 0..cluster.nodes.size {
    invariant identical(cluster.nodes, (old cluster).nodes)
      and cluster.journal == (old cluster).journal
    invariant every other, node in cluster.nodes {
      cluster.power[other]
        == if other < site
            and (old cluster).is_up(other)
            and node.may_leave_at(end_of_time) is not none {
              :shut_down
            } else {
              (old cluster).power[other]
            }
    }

    if cluster.is_up(site) { _ = cluster.try_shut_down(site, end_of_time) }
  }
}
