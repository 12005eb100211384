// The lemmas which show that pages can be compared by their versions alone.
part of cluster

proof fn later_has_more(
  journal: [Entry],
  account: Account,
  change: Change,
  early: Size,
  late: Size,
) {
  require early <= late
  claim entered_by(journal, account, change, early) <= entered_by(journal, account, change, late)
}

// No entry is for zero hours, so each version has a higher counter than the one before.
proof fn next_entry_is_news(journal: [Entry], site: Site, early: Size, late: Size) {
  require early < late <= entries_for(journal, site).size

  spec next = entries_for(journal, site)[early]
  claim next.account.site == site
  claim entered_by(journal, next.account, next.change, early)
    < entered_by(journal, next.account, next.change, late)
}

proof fn last_has_all(journal: [Entry], account: Account, change: Change, version: Size) {
  require version >= entries_for(journal, account.site).size
  claim entered_by(journal, account, change, version) == entered(journal, account, change)
}

proof fn followers_are_within(ledger: Ledger, journal: [Entry]) {
  require follows(ledger, journal)
  claim is_within(ledger, journal)

  prove every account: Account {
    ledger.counters(account).added <= entered(journal, account, :log)
      and ledger.counters(account).taken_back <= entered(journal, account, :correct)
  } by {
    latest = entries_for(journal, account.site).size
    later_has_more(journal, account, :log, ledger.version(account.site), latest)
    later_has_more(journal, account, :correct, ledger.version(account.site), latest)
  }
}

proof fn version_tells(a: Ledger, b: Ledger, journal: [Entry], site: Site) {
  require follows(a, journal), follows(b, journal)
  claim (a.version(site) >= b.version(site)) == includes_page(a, b, site)

  if a.version(site) < b.version(site) {
    next_entry_is_news(journal, site, a.version(site), b.version(site))
  } else {
    prove every account: Account {
      if account.site == site {
        a.counters(account).added >= b.counters(account).added
          and a.counters(account).taken_back >= b.counters(account).taken_back
      }
    } by {
      later_has_more(journal, account, :log, b.version(site), a.version(site))
      later_has_more(journal, account, :correct, b.version(site), a.version(site))
    }
  }
}

proof fn followers_are_comparable(a: Ledger, b: Ledger, journal: [Entry]) {
  require follows(a, journal), follows(b, journal)
  claim are_comparable(a, b) and are_comparable(b, a)

  prove every site: Site {
    (a.version(site) >= b.version(site)) == includes_page(a, b, site)
      and (b.version(site) >= a.version(site)) == includes_page(b, a, site)
  } by {
    version_tells(a, b, journal, site)
  }
}

proof fn merge_follows(merged: Ledger, a: Ledger, b: Ledger, journal: [Entry]) {
  require follows(a, journal), follows(b, journal), has_later_pages(merged, a, b)
  claim follows(merged, journal)
}

proof fn new_entry_follows(now: Ledger, was: Ledger, journal: [Entry], entry: Entry) {
  require follows(was, journal), has_recorded(now, was, entry)
  require every account: Account {
    if account.site == entry.account.site {
      was.counters(account).added >= entered(journal, account, :log)
        and was.counters(account).taken_back >= entered(journal, account, :correct)
    }
  }

  claim follows(now, journal + [entry])

  site = entry.account.site
  entries = entries_for(journal, site)
  prove was.version(site) == entries.size by {
    if was.version(site) < entries.size {
      next_entry_is_news(journal, site, was.version(site), entries.size)
      next = entries[was.version(site)]
      last_has_all(journal, next.account, next.change, entries.size)
    }
  }

  all_still_follow(journal, entry)
  prove now.version(site) == entries_for(journal + [entry], site).size
}

proof fn new_ledger_follows(journal: [Entry]) { claim follows(Ledger.new(), journal) }

proof fn all_still_follow(journal: [Entry], entry: Entry) {
  claim every ledger: Ledger {
    if follows(ledger, journal) { follows(ledger, journal + [entry]) }
  }
}

// The site in charge has the latest version of the page, so its entry makes the next one.
proof fn in_charge_has_latest(cluster: Cluster, entry: Entry) {
  require entry.entered_at() < cluster.nodes.size

  spec writer = cluster.nodes[entry.entered_at()]
  claim every now: Ledger {
    if leads_to(writer.saved, entry.account.site, entry.entered_at())
        and not writer.is_retiring()
        and has_recorded(now, writer.saved, entry) {
      follows(now, cluster.journal + [entry])
    }
  } by {
    prove every account: Account {
      if account.site == entry.account.site {
        has_all_entries(writer.saved, account, cluster.journal)
      }
    } by {
      in_charge_has_all(cluster, account, entry.entered_at())
    }

    new_entry_follows(now, writer.saved, cluster.journal, entry)
  }
}
