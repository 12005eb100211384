// What one site knows: two counters for each apprentice at each site, and which sites have retired.
// Counters only grow, so two ledgers are merged by keeping the higher of each, and merging the same
// news twice does nothing.
//
// One site's counters make up a page, whose version counts the entries for that site's hours. So
// comparing and merging go a page at a time, by the versions alone.
//
// chains.stet works out from the retirements who is in charge of each site's hours.
part chains, chain_lemmas

import ./counters { Counters }
import ./trie { Trie }

// Sites and apprentices are numbered from 0.
pub type Site = Size
pub type Apprentice = Size

pub const max_hours = 4_294_967_295  // In one entry. Counters have 64 bits.
pub type Hours = Int where 1 <= it <= max_hours

// One apprentice's hours at one site. Only the site that's in charge of them writes to it: that
// site until it retires, and then each successor in turn. A successor carries on from the final
// figures of those before it, so the higher of two counters has all that's in the lower.
pub data Account { site: Site, apprentice: Apprentice }

pub type Change = log | correct

pub data Entry {
  account: Account,
  change: Change,
  hours: Hours,
  successor: Site? = none,  // Who enters it, if it's a correction of another site's hours.
} where successor is none or (change is :correct and successor != account.site)

pub fn Entry.entered_at(self) -> Site { @successor else @account.site }

pub data Retirement { successor: Site? }

// One site's accounts, as they stood after the first `version` entries for them. There's one writer
// at a time, so the later of two versions has the higher of every counter, and is taken whole. That
// keeps a message's cost the same however many apprentices there are, and however old it is.
type Page { version: Size = 0, counters: Trie = Trie.new() }

// A retired site's counters stay under its own name, and are never added to another's. That's why
// its old messages can't count twice, and why it may safely hand over to several sites at once.
pub type Ledger {
  pages: Map<Site, Page> = Map(),
  pub readonly retired: Map<Site, Retirement> = Map(),
}

pub fn Ledger.new() -> Ledger { Ledger {} }

pub inline fn Ledger.counters(self, account: Account) -> Counters {
  page = @pages.get(account.site) else return Counters {}
  page.counters.get(account.apprentice)
}

// How many entries for the site's hours this ledger has counted.
pub inline fn Ledger.version(self, site: Site) -> Size { @pages.get(site)?.version else 0 }

pub spec fn hours_in(ledger: Ledger, apprentice: Apprentice, site_count: Size) -> Int {
  if site_count == 0 { return 0 }
  last = ledger.counters(Account { site: site_count - 1, apprentice })
  hours_in(ledger, apprentice, site_count - 1) + last.added - last.taken_back
}

// The apprentice's hours at sites 0 to `site_count - 1`, minus the corrections.
pub fn Ledger.total(self, apprentice: Apprentice, site_count: Size) -> Int {
  claim result == hours_in(self, apprentice, site_count)
  claim result >= 0

  var total = 0
  for site in 0..site_count { total += @counters(Account { site, apprentice }).balance() }
  total
}

// Entries and retirements

// How much `entry` adds to one of `account`'s two counters.
pub spec fn share(entry: Entry, account: Account, change: Change) -> Int {
  if entry.account == account and entry.change == change { entry.hours } else { 0 }
}

// The counters of `now` are those of `was`, plus the entry.
pub spec fn has_recorded(now: Ledger, was: Ledger, entry: Entry) -> Bool {
  every account: Account {
    now.counters(account).added == was.counters(account).added + share(entry, account, :log)
      and now.counters(account).taken_back
        == was.counters(account).taken_back + share(entry, account, :correct)
  }
    and every site: Site {
      now.version(site) == was.version(site) + if site == entry.account.site { 1 } else { 0 }
    }
}

// A correction can take back only hours that its own account still has.
pub fn Ledger.allows(self, entry: Entry) -> Bool {
  entry.change is :log or entry.hours <= @counters(entry.account).balance()
}

pub fn Ledger.record(edit self, entry: Entry) {
  require @allows(entry)
  claim has_recorded(self, old self, entry)
  claim identical(@retired, old @retired)

  now = @counters(entry.account)
  raised = match entry.change {
    :log => Counters { ..now, added: now.added + entry.hours }
    :correct => Counters { ..now, taken_back: now.taken_back + entry.hours }
  }

  edit page = @pages.get_or_insert(entry.account.site, Page {})
  page.version += 1
  page.counters.put(entry.account.apprentice, raised)
}

pub fn Ledger.mark_retired(edit self, site: Site, successor: Site?) {
  @retired[site] = Retirement { successor }
}

// Comparing and merging

// `newer` knows all that `older` does.
pub spec fn includes(newer: Ledger, older: Ledger) -> Bool {
  every account: Account {
    newer.counters(account).added >= older.counters(account).added
      and newer.counters(account).taken_back >= older.counters(account).taken_back
  } and every site, _ in older.retired { newer.retired.has(site) }
}

// `merged` knows all that `a` and `b` do, and of no other retirement.
pub spec fn is_merge_of(merged: Ledger, a: Ledger, b: Ledger) -> Bool {
  includes(merged, a) and includes(merged, b) and every site, retirement in merged.retired {
    a.retired.get(site) == retirement or b.retired.get(site) == retirement
  }
}

pub spec fn same_counters(a: Ledger, b: Ledger) -> Bool {
  every account: Account { a.counters(account) == b.counters(account) }
}

// None of `newer`'s counters for the site's hours is lower than `older`'s.
pub spec fn includes_page(newer: Ledger, older: Ledger, site: Site) -> Bool {
  every account: Account {
    if account.site == site {
      newer.counters(account).added >= older.counters(account).added
        and newer.counters(account).taken_back >= older.counters(account).taken_back
    }
  }
}

// For each site, the versions tell which ledger knows more. That's so of any two in a cluster.
pub spec fn are_comparable(a: Ledger, b: Ledger) -> Bool {
  opaque

  every site: Site {
    (a.version(site) >= b.version(site)) == includes_page(a, b, site)
      and (b.version(site) >= a.version(site)) == includes_page(b, a, site)
  }
}

// Each of `merged`'s pages is the later of `a`'s and `b`'s.
pub spec fn has_later_pages(merged: Ledger, a: Ledger, b: Ledger) -> Bool {
  every account: Account {
    later = if b.version(account.site) > a.version(account.site) { b } else { a }
    merged.counters(account) == later.counters(account)
  }
    and every site: Site {
      merged.version(site) == max(a.version(site), b.version(site))
    }
}

// Returns true if `other` has no news for this ledger.
pub fn Ledger.covers(self, other: Ledger) -> Bool {
  proved require are_comparable(self, other)
  claim result == includes(self, other)

  other.pages.all((site, page) => @version(site) >= page.version)
    and other.retired.all((site, _) => @retired.has(site))
}

pub fn Ledger.merge(edit self, other: Ledger) {
  proved require are_comparable(self, other)
  claim has_later_pages(self, old self, other)

  // It keeps the higher of each counter, so old news changes none of them.
  claim every account: Account {
    @counters(account).added
        == max((old self).counters(account).added, other.counters(account).added)
      and @counters(account).taken_back
        == max((old self).counters(account).taken_back, other.counters(account).taken_back)
  }

  claim every site: Site {
    @retired.has(site) == ((old @retired).has(site) or other.retired.has(site))
  }

  claim every site, retirement in @retired {
    (old @retired).get(site) == retirement or other.retired.get(site) == retirement
  }

  for site, retirement in other.retired {
    @retired[site] = higher_retirement(@retired.get(site) else retirement, retirement)
  }

  for site, page in other.pages {
    invariant every each_site: Site {
      identical(
        @pages.get(each_site),
        if not _rest.has(each_site) and other.version(each_site) > (old self).version(each_site) {
          other.pages.get(each_site)
        } else {
          (old @pages).get(each_site)
        },
      )
    }

    if page.version > @version(site) { @pages[site] = page }
  }
}

// A site retires only once, so real ledgers agree on its successor. Choosing by number just keeps
// the order of merges from mattering, whatever the retirements.
fn higher_retirement(a: Retirement, b: Retirement) -> Retirement {
  if (a.successor else -1) >= (b.successor else -1) { a } else { b }
}
