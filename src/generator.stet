// Makes up scenarios: rounds of entries, with bad luck and retirements in between.
import random { Rng }
import ./ledger { Account, Entry, Ledger, Site, max_hours }
import ./scenario { Delay, Member, Scenario, Step }

pub type Count = Int where 1 <= it <= 4_294_967_295
pub data Shape { sites: Count, apprentices: Count, entries: Count, successors: Bool = false }

const rounds = 40

// Recordings hold many old ledgers in memory, so only a few sites get one.
const max_recorded = 3

pub fn generate(shape: Shape, seed: Int) -> Scenario {
  // The network draws from `random.new(seed)`, so this takes another stream.
  var rng = random.stream(seed, 1)

  // The sites that retire come first in `order`, and at least one site stays.
  var order: List<Site> = List.filled_by(shape.sites, site => site)
  rng.shuffle(edit order)
  leavers = order[..rng.below(shape.sites)].map(site => (site, rng.below(rounds)))
  recorded = order.first_items(max_recorded)

  var steps = recorded.map(site => Step.record(site))
  var crashed = List<Site>()
  var retired = List<Site>()
  for round in 0..rounds {
    if round % 8 == 0 { steps.append(new_weather(edit rng)) }
    unavailable = Set.of(crashed).union(Set.of(retired))
    for _ in shape.entries * round / rounds..shape.entries * (round + 1) / rounds {
      steps.push(:enter(new_entry(shape, unavailable, edit rng)))
    }

    for (site, first_chance) in leavers {
      if round >= first_chance and not unavailable.has(site) {
        steps.push(:retire(site, none, none))
        retired.push(site)
      }
    }

    steps.push(:wait(rng.between(1, 20)))
    if new_mishap(order, edit crashed, edit rng) is some(step) { steps.push(step) }
    if rng.chance(0.1) { steps.push(:replay(recorded[rng.below(recorded.size)])) }
  }

  // Old messages turn up once more, after all the leavers have gone.
  steps.push(:settle)
  for site in recorded { steps.push(:replay(site)) }
  if shape.successors { add_successors(edit steps, shape.sites, edit rng) }

  Scenario {
    sites: List.filled_by(shape.sites, site => new_member(site)),
    apprentices: List.filled_by(shape.apprentices, number => "apprentice{number + 1}"),
    steps,
  }
}

fn new_member(site: Site) -> Member {
  if site % 3 == 1 {
    Member { name: "college{site + 1}", kind: :college }
  } else {
    Member { name: "employer{site + 1}", kind: :employer }
  }
}

fn new_weather(edit rng: Rng) -> List<Step> {
  [
    :loss(rng.between(0, 60)),
    :repeat(rng.between(0, 50)),
    :delay(Delay { shortest: 1, longest: rng.between(1, 60) }),
  ]
}

// Each apprentice trains at three neighboring sites, or further along if those have crashed or
// retired. A few entries go to such a site anyway, or take back too much, and should be refused.
fn new_entry(shape: Shape, unavailable: Set<Site>, edit rng: Rng) -> Entry {
  apprentice = rng.below(shape.apprentices)
  var site = (apprentice + rng.below(3)) % shape.sites
  while unavailable.has(site) and rng.chance(0.95) { site = (site + 1) % shape.sites }
  account = Account { site, apprentice }
  if rng.chance(0.2) {
    Entry { account, change: :correct, hours: rng.between(1, 4) }
  } else {
    Entry { account, change: :log, hours: rng.between(1, 8) }
  }
}

// Names a successor in most retirements, and puts corrections for other sites in place of some
// entries. Any other site may be named, so there are chains, circles and dead ends.
fn add_successors(edit steps: List<Step>, site_count: Count, edit rng: Rng) {
  var retirements = Ledger.new(), logged = List<Account>(), left_behind = List<Account>()
  for edit step in steps {
    match step {
      :retire(site, _, _) => {
        successor = if rng.chance(0.9) { other_site(site, site_count, edit rng) } else { none }
        retirements.mark_retired(site, successor)
        left_behind.append(logged.filter(account => account.site == site))
        step = :retire(site, successor, none)
      }
      :enter(entry) => if rng.chance(0.3)
          and rng.choice(left_behind) is some(account)
          and new_correction(account, retirements, site_count, edit rng) is some(correction) {
        step = :enter(correction)
      } else if entry.change is :log {
        logged.push(entry.account)
      }
      else => {}
    }
  }
}

// Most come from the successor that's in charge, though it may not have heard so yet. A few come
// from any site, or take back far too much.
fn new_correction(
  account: Account,
  retirements: Ledger,
  site_count: Count,
  edit rng: Rng,
) -> Entry? {
  successor = if rng.chance(0.1) {
    try other_site(account.site, site_count, edit rng)
  } else {
    try retirements.in_charge_of(account.site)
  }

  most = if rng.chance(0.1) { max_hours } else { 8 }
  Entry { account, change: :correct, hours: rng.between(1, most), successor }
}

fn other_site(site: Site, site_count: Count, edit rng: Rng) -> Site? {
  if site_count == 1 { return none }
  (site + rng.between(1, site_count - 1)) % site_count
}

fn new_mishap(sites: [Site], edit crashed: List<Site>, edit rng: Rng) -> Step? {
  if not crashed.is_empty() and rng.chance(0.5) { return :restart(crashed.remove(0)) }
  match rng.below(10) {
    0..=3 => {
      site = sites[rng.below(sites.size)]
      if crashed.has(site) { return none }
      crashed.push(site)
      :crash(site)
    }
    4..=5 => :split(rng.sample(sites, rng.between(1, (sites.size + 1) / 2)))
    6..=7 => :heal
    else => none
  }
}
