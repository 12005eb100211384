// The lemmas behind the claims in settling.stet.
part of settling

// A ledger that has all that the running sites once had can't be told anything by syncing.
proof fn knows_all(ledger: Ledger, now: Cluster, was: Cluster) {
  require has_only_synced(now, was), not was.power.has(:crashed)
  require every site, node in was.nodes { not was.is_up(site) or includes(ledger, node.saved) }
  claim every node in now.nodes { includes(ledger, node.saved) }

  no_hour_counts_twice(now)
  prove every node in was.nodes { includes(ledger, node.saved) }
  prove every node in now.nodes { includes(ledger, node.saved) } by {
    prove every site, _ in node.saved.retired { ledger.retired.has(site) }
    prove every account: Account {
      ledger.counters(account).added >= node.saved.counters(account).added
        and ledger.counters(account).taken_back >= node.saved.counters(account).taken_back
    } by {
      if account.site < was.nodes.size {
        nothing_is_missing(was, ledger)
      } else {
        prove entered(was.journal, account, :log) == 0
          and entered(was.journal, account, :correct) == 0
      }
    }
  }
}

// Once the news has spread, no saved ledger grows again, so no progress is undone.
proof fn no_news_is_left(now: Cluster, was: Cluster) {
  require has_only_synced(now, was),
    not was.power.has(:crashed),
    has_spread(was, was, was.nodes.size)
  claim every site, node in was.nodes { includes(node.saved, now.nodes[site].saved) }

  prove every site, node in was.nodes { includes(node.saved, now.nodes[site].saved) } by {
    if node.is_retiring() {
      prove now.nodes[site].saved.retired.has(site)
    } else {
      prove was.is_up(site)
      knows_all(node.saved, now, was)
    }
  }
}

// What the other sites picked up during the round is no news to the active ones.
proof fn one_round_is_enough(now: Cluster, was: Cluster) {
  require has_only_synced(now, was),
    not was.power.has(:crashed),
    has_spread(now, was, was.nodes.size)
  claim has_spread(now, now, now.nodes.size)

  prove every node in now.nodes {
    node.is_retiring() or every other in now.nodes { includes(node.saved, other.saved) }
  } by {
    if not node.is_retiring() { knows_all(node.saved, now, was) }
  }
}

// A site with no confirmer that's done with its running peers knows of every site that has left.
proof fn done_is_quiet(cluster: Cluster, site: Site) {
  require site < cluster.nodes.size, cluster.is_up(site), not cluster.power.has(:crashed)
  require is_done(cluster, site), has_spread(cluster, cluster, cluster.nodes.size)
  require cluster.nodes[site].confirmer() is none
  claim every peer in 0..cluster.nodes.size { not cluster.nodes[site].owes_offer(peer) }

  node = cluster.nodes[site]
  prove every keeper, kept in cluster.nodes {
    if cluster.is_up(keeper) {
      every leaver, _ in kept.saved.retired { not node.owes_offer(leaver) }
    }
  } by {
    if keeper == site {
      prove every leaver, _ in node.saved.retired { not node.owes_offer(leaver) }
    } else if node.is_retiring() {
      prove not node.owes_offer(keeper)
      prove node.leavers.has(keeper)
    } else {
      prove includes(node.saved, kept.saved)
    }
  }

  prove every peer in 0..cluster.nodes.size { not node.owes_offer(peer) } by {
    if not cluster.is_up(peer) {
      prove cluster.nodes[peer].saved.retired.has(peer)
      prove any keeper in 0..cluster.nodes.size {
        cluster.is_up(keeper) and includes(cluster.nodes[keeper].saved, cluster.nodes[peer].saved)
      }
    }
  }
}
