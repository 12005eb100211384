// Turns a test's drawn steps into a scenario. Unlike the generator's, these come in any order, can
// lose every message, and can retire every site.
import ./ledger { Account, Entry, Site }
import ./scenario { Delay, Member, Scenario, Step, Ticks }

pub type SiteCount = Int where 1 <= it <= 5

// A run takes time for each tick in which a site has something to offer.
fn short(ticks: Ticks) -> Ticks { 1 + (ticks - 1) % 60 }

// Only `settle` runs on to a distant closing time, and it has to get there quickly.
fn near_or_far(ticks: Ticks) -> Ticks {
  if ticks % 4 == 3 { ticks } else { short(ticks) }
}

// The sites are named s0, s1 and so on.
pub fn scenario_of(site_count: SiteCount, drawn: [Step]) -> Scenario {
  var steps = List<Step>()
  for step in drawn {
    fitted = fit(step, site_count)
    if fitted is :replay(site) and not steps.has(:record(site)) { steps.push(:record(site)) }
    steps.push(fitted)
  }

  Scenario {
    sites: List.filled_by(site_count, site => Member { name: "s{site}", kind: :employer }),
    apprentices: ["ana", "ben"],
    steps,
  }
}

fn fit(step: Step, site_count: SiteCount) -> Step {
  match step {
    :enter(entry) => {
      account = Account {
        site: entry.account.site % site_count,
        apprentice: entry.account.apprentice % 2,
      }

      successor = fit_other(entry.successor, entry.account.site, site_count)
      :enter(Entry { ..entry, account, successor })
    }
    :retire(site, successor, closing_in) => :retire(
      site % site_count,
      fit_other(successor, site, site_count),
      closing_in.map(near_or_far),
    )
    :crash(site) => :crash(site % site_count)
    :restart(site) => :restart(site % site_count)
    :record(site) => :record(site % site_count)
    :replay(site) => :replay(site % site_count)
    :statement(site, apprentice) => :statement(site % site_count, apprentice % 2)
    :split(sites) => :split(sites.map(site => site % site_count))
    :delay(delay) => {
      (one, other) = (short(delay.shortest), short(delay.longest))
      :delay(Delay { shortest: min(one, other), longest: max(one, other) })
    }
    :wait(ticks) => :wait(short(ticks))
    :loss(_) | :repeat(_) | :heal | :show | :settle => step
  }
}

// A scenario can't name a site as its own successor.
fn fit_other(drawn: Site?, site: Site, site_count: SiteCount) -> Site? {
  other = (try drawn) % site_count
  if other == site % site_count { none } else { other }
}
