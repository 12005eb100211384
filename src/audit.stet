// Checks a cluster that should have settled, against the journal of accepted entries. It doesn't
// use the nodes' counters to work out what's due.
import ./cluster { Cluster, hours_due }
import ./ledger { Apprentice, Entry, Site, hours_in }

pub type Fault = unsettled | wrong_total(Site, Apprentice) | still_up(Site)

// Each apprentice's hours logged minus corrections.
pub fn totals_due(journal: [Entry], apprentice_count: Size) -> List<Int> {
  claim result.size == apprentice_count
  claim every apprentice in 0..apprentice_count {
    result[apprentice] == hours_due(journal, apprentice)
  }

  var totals = List.filled(apprentice_count, 0)
  for entry in journal {
    totals[entry.account.apprentice] += if entry.change is :log {
      entry.hours
    } else {
      -entry.hours
    }
  }

  totals
}

pub fn faults(cluster: Cluster, apprentice_count: Size) -> List<Fault> {
  // It names every fault that there is.
  claim if not cluster.is_settled() { result.has(:unsettled) }
  claim every site, node in cluster.nodes {
    every apprentice in 0..apprentice_count {
      node.is_retiring()
        or hours_in(node.saved, apprentice, cluster.nodes.size)
          == hours_due(cluster.journal, apprentice)
        or result.has(:wrong_total(site, apprentice))
    }
  }

  claim if cluster.nodes.any(node => not node.is_retiring()) {
    every site, node in cluster.nodes {
      not node.is_retiring() or cluster.power[site] is :shut_down or result.has(:still_up(site))
    }
  }

  // And it raises no false alarm.
  claim if cluster.is_settled() { result.is_empty() }

  var found = List<Fault>()
  if not cluster.is_settled() { found.push(:unsettled) }

  totals = totals_due(cluster.journal, apprentice_count)
  has_active_site = cluster.nodes.any(node => not node.is_retiring())
  for site, node in cluster.nodes {
    if node.is_retiring() {
      if has_active_site and cluster.power[site] is not :shut_down { found.push(:still_up(site)) }
      continue
    }

    for apprentice, due in totals {
      if node.saved.total(apprentice, node.site_count) != due {
        found.push(:wrong_total(site, apprentice))
      }
    }
  }

  found
}
