// Checks a cluster that should have settled, against the journal of accepted entries. It doesn't
// use the nodes' counters to work out what's due.
import ./cluster { Cluster }
import ./ledger { Apprentice, Entry, Site }

pub type Fault = unsettled | wrong_total(Site, Apprentice) | still_up(Site)

// Each apprentice's hours logged minus corrections.
pub fn totals_due(journal: [Entry], apprentice_count: Size) -> List<Int> {
  var totals = List.filled(apprentice_count, 0)
  for entry in journal {
    totals[entry.account.apprentice] += if entry.change is :log {
      entry.hours
    } else {
      -entry.hours
    }
  }

  totals
}

pub fn faults(cluster: Cluster, apprentice_count: Size) -> List<Fault> {
  var found = List<Fault>()
  if not cluster.is_settled() { found.push(:unsettled) }

  totals = totals_due(cluster.journal, apprentice_count)
  has_active_site = cluster.nodes.any(node => not node.is_retiring())
  for site, node in cluster.nodes {
    if node.is_retiring() {
      if has_active_site and cluster.power[site] is not :shut_down { found.push(:still_up(site)) }
      continue
    }

    for apprentice, due in totals {
      if node.saved.total(apprentice, node.site_count) != due {
        found.push(:wrong_total(site, apprentice))
      }
    }
  }

  found
}
