// All the sites, and the messages between them. Each method is one thing that can happen, and they
// can be called in any order, so what's claimed here holds under every schedule of losses, delays,
// repeats and crashes. The simulation only chooses which happens next.
part method_lemmas, cluster_lemmas, version_lemmas

import ./ledger {
  Account, Apprentice, Change, Entry, Ledger, Site, agree_on_successors, are_comparable,
  chains_are_kept, has_later_pages, has_recorded, hours_in, includes, includes_page, is_merge_of,
  leads_to, others_have_retired, same_counters, share,
}
import ./node { Message, Node, Refusal, has_served, has_taken_in, owes_no_more }

pub type Power = up | crashed | shut_down
pub type MessageId = Int

pub type Cluster {
  pub readonly nodes: List<Node>,
  pub readonly power: List<Power>,
  pub readonly in_flight: Map<MessageId, Message> = Map(),
  pub readonly journal: List<Entry> = [],  // Every entry that a site accepted. No node can see it.
  next_id: MessageId = 0,
}
  claim @power.size == @nodes.size

  // Every page is one that its site's hours really had. So no hour counts twice, as is claimed just
  // below this type, and versions tell which of two pages knows more.
  claim every node in @nodes {
    follows(node.saved, @journal) and follows(node.unsaved, @journal)
  }
  claim every _, message in @in_flight { follows(message.ledger, @journal) }

  // Until it retires, each site has saved exactly the entries for its own hours.
  claim every site, node in @nodes {
    node.is_retiring() or has_exact_page(node.saved, site, @journal)
  }
  claim every entry in @journal { entry.account.site < @nodes.size }

  // After that, either it or one of its successors has saved them all.
  claim are_all_held(@journal, @nodes)

  // Only a retired site shuts down, and all that it saved is still on some remaining site's disk.
  claim every site, node in @nodes {
    @power[site] is not :shut_down or node.saved.retired.has(site)
  }
  claim every node in @nodes { is_kept(node.saved, @nodes, @power) }

  // No crash takes back what a site has saved, and a retired site's figures never change.
  claim every method {
    @nodes.size == old @nodes.size and (old @journal).is_prefix_of(@journal)
  }
  claim every method {
    every site, node in old @nodes {
      includes(@nodes[site].saved, node.saved)
        and (not node.is_retiring() or identical(@nodes[site].saved, node.saved))
    }
  }

  // A site that has shut down stays down, and takes in nothing more.
  claim every method {
    every site, node in old @nodes {
      (old @power)[site] is not :shut_down
        or (@power[site] is :shut_down and identical(@nodes[site], node))
    }
  }

  // Only a site that's up sends anything.
  claim every pub method {
    every id, message in @in_flight {
      ((old @in_flight).get(id) is some(earlier) and identical(message, earlier))
        or (old @power).get(message.from) == :up
    }
  }

  // Nothing else enters hours, retires a site, or turns one on or off.
  claim every method except [enter] { @journal == old @journal }
  claim every method except [retire] {
    every site, node in old @nodes { @nodes[site].is_retiring() == node.is_retiring() }
  }
  claim every method except [crash, restart, try_shut_down] { @power == old @power }

  // Once a site has retired, nothing cancels or moves its closing time, or forgets a saved receipt.
  claim every method {
    every site, node in old @nodes { not node.is_retiring() or keeps_closing(@nodes[site], node) }
  }

  // A lost, late or repeated message gives no site more to offer, unless it has news.
  claim every method except [crash] {
    every site, node in old @nodes { owes_no_more(@nodes[site], node) }
  }

  // A ledger that says that a site has retired has that site's final figures and successor too.
  claim every node in @nodes {
    has_final_figures(node.saved, @nodes) and has_final_figures(node.unsaved, @nodes)
  }
  claim every _, message in @in_flight { has_final_figures(message.ledger, @nodes) }
  claim every node in @nodes { has_earlier_leavers(node.leavers, @nodes) }

  claim every site, node in @nodes { is_sound(node, site, @nodes) }
  claim every _, message in @in_flight { is_genuine(message, @nodes) }

// No hour counts twice: however often or late messages arrive, no site has counted more hours or
// corrections than were entered.
pub proof fn no_hour_counts_twice(cluster: Cluster) {
  claim every node in cluster.nodes {
    is_within(node.saved, cluster.journal) and is_within(node.unsaved, cluster.journal)
  } by {
    followers_are_within(node.saved, cluster.journal)
    followers_are_within(node.unsaved, cluster.journal)  // The same goes for unsaved news.
  }
}

// The hours that were logged, or taken back, in one account.
pub spec fn entered(journal: [Entry], account: Account, change: Change) -> Int {
  claim result >= 0

  journal.sum(entry => share(entry, account, change))
}

spec fn is_within(ledger: Ledger, journal: [Entry]) -> Bool {
  every account: Account {
    ledger.counters(account).added <= entered(journal, account, :log)
      and ledger.counters(account).taken_back <= entered(journal, account, :correct)
  }
}

spec fn entries_for(journal: [Entry], site: Site) -> [Entry] {
  journal.filter(entry => entry.account.site == site)
}

// The hours in one account, after the first `version` entries for its site.
spec fn entered_by(journal: [Entry], account: Account, change: Change, version: Size) -> Int {
  entries = entries_for(journal, account.site)
  entered(entries[..min(version, entries.size)], account, change)
}

// Each page has exactly the entries that its version says.
spec fn follows(ledger: Ledger, journal: [Entry]) -> Bool {
  opaque

  every site: Site { ledger.version(site) <= entries_for(journal, site).size }
    and every account: Account {
      ledger.counters(account).added
          == entered_by(journal, account, :log, ledger.version(account.site))
        and ledger.counters(account).taken_back
          == entered_by(journal, account, :correct, ledger.version(account.site))
    }
}

// The ledger has counted every entry for the site's hours, and nothing more.
spec fn has_exact_page(ledger: Ledger, site: Int, journal: [Entry]) -> Bool {
  every account: Account {
    if account.site == site {
      ledger.counters(account).added == entered(journal, account, :log)
        and ledger.counters(account).taken_back == entered(journal, account, :correct)
    }
  }
}

spec fn has_all_entries(ledger: Ledger, account: Account, journal: [Entry]) -> Bool {
  ledger.counters(account).added >= entered(journal, account, :log)
    and ledger.counters(account).taken_back >= entered(journal, account, :correct)
}

spec fn is_held(account: Account, journal: [Entry], nodes: [Node]) -> Bool {
  any holder: Site {
    holder < nodes.size
      and leads_to(nodes[holder].saved, account.site, holder)
      and has_all_entries(nodes[holder].saved, account, journal)
  }
}

spec fn are_all_held(journal: [Entry], nodes: [Node]) -> Bool {
  opaque

  every account: Account {
    account.site >= nodes.size or is_held(account, journal, nodes)
  }
}

spec fn is_kept(ledger: Ledger, nodes: [Node], power: [Power]) -> Bool {
  any keeper in 0..nodes.size {
    power.get(keeper) != :shut_down and includes(nodes[keeper].saved, ledger)
  }
}

spec fn have_retired(sites: [Site], nodes: [Node]) -> Bool {
  every site in sites { site < nodes.size and nodes[site].saved.retired.has(site) }
}

spec fn has_final_figures(ledger: Ledger, nodes: [Node]) -> Bool {
  opaque

  every site, retirement in ledger.retired {
    site < nodes.size
      and nodes[site].saved.retired.get(site) == retirement
      and includes(ledger, nodes[site].saved)
  }
}

// With each retired site, `leavers` has those whose final figures that site had saved.
spec fn has_earlier_leavers(leavers: Set<Site>, nodes: [Node]) -> Bool {
  every site in leavers {
    site < nodes.size and every earlier, _ in nodes[site].saved.retired { leavers.has(earlier) }
  }
}

spec fn keeps_closing(now: Node, was: Node) -> Bool {
  now.closing?.tick == was.closing?.tick
    and (was.closing?.confirmer is none or now.closing == was.closing)
}

// All that the node believes about its peers is true.
spec fn is_sound(node: Node, site: Int, nodes: [Node]) -> Bool {
  node.site == site
    and node.site_count == nodes.size
    and have_retired(node.saved.retired.keys(), nodes)
    and have_retired(node.unsaved.retired.keys(), nodes)
    and have_retired(node.leavers.keys(), nodes)
    and if node.closing?.confirmer is some(confirmer) {
      confirmer < nodes.size and includes(nodes[confirmer].saved, node.saved)
    }
    and every peer in node.caught_up {
      peer < nodes.size and includes(nodes[peer].saved, node.saved)
    }
}

// The sender has saved all that the message says.
spec fn is_genuine(message: Message, nodes: [Node]) -> Bool {
  message.from < nodes.size and includes(nodes[message.from].saved, message.ledger)
}

// What Cluster claims of each message in flight.
spec fn can_be_sent(message: Message, nodes: [Node], journal: [Entry]) -> Bool {
  is_genuine(message, nodes)
    and has_final_figures(message.ledger, nodes)
    and follows(message.ledger, journal)
}

// The message has exactly what the node has saved.
pub spec fn is_latest_from(message: Message, node: Node) -> Bool {
  message.from == node.site and identical(message.ledger, node.saved)
}

pub fn Cluster.new(site_count: Size) -> Cluster {
  empty = Frozen.of(Ledger.new())
  nodes = List.filled_by(site_count, site => Node.start(site, site_count, empty))
  proof held_from_the_start(nodes)
  Cluster { nodes, power: List.filled(site_count, Power.up) }
}

pub fn Cluster.is_up(self, site: Site) -> Bool { @power[site] is :up }

pub fn Cluster.enter(edit self, entry: Entry) -> Refusal? {
  require @is_up(entry.entered_at())
  claim @journal == if result is none { old @journal + [entry] } else { old @journal }

  // An active site accepts all hours, and any correction of hours that are left and in its charge.
  spec held =
    entered(old @journal, entry.account, :log) - entered(old @journal, entry.account, :correct)
  claim (result is none)
    == (not (old @nodes)[entry.entered_at()].is_retiring()
      and (old @nodes)[entry.entered_at()].saved.in_charge_of(entry.account.site)
        == entry.entered_at()
      and (entry.change is :log or entry.hours <= held))

  proof before_entering(self, entry)
  refusal = @nodes[entry.entered_at()].enter(entry)
  if refusal is none {
    proof after_entering(old self, entry, @nodes)
    @journal.push(entry)
  }

  refusal
}

pub fn Cluster.retire(
  edit self,
  site: Site,
  successor: Site? = none,
  closing_tick: Int? = none,
) -> Refusal? {
  require @is_up(site)
  claim @nodes[site].is_retiring()
  claim (result is none) == not (old @nodes)[site].is_retiring()
  claim if result is none { @nodes[site].saved.retired[site].successor == successor }
  claim if result is none { @nodes[site].closing?.tick == closing_tick }
  claim every other, node in old @nodes { other == site or identical(@nodes[other], node) }

  refusal = @nodes[site].retire(successor, closing_tick)
  if refusal is none {
    proof after_retiring(old self, site, @nodes)
  }

  refusal
}

// The site's sync timer fires.
pub fn Cluster.offer(edit self, site: Site) -> MessageId? {
  require @is_up(site)
  claim every other, node in old @nodes { identical(@nodes[other].saved, node.saved) }
  claim (result is none) == (old @nodes)[site].is_quiet()
  claim if result is some(id) {
    @in_flight.get(id) is some(offer)
      and offer.kind is :offer
      and is_latest_from(offer, @nodes[site])
      and has_served(@nodes[site], (old @nodes)[site], offer.to)
  }

  offer = @nodes[site].offer()
  proof entries_stay_held(@journal, old @nodes, @nodes)
  @post(try offer)
}

// The site's disk finishes a write.
pub fn Cluster.save(edit self, site: Site) -> List<MessageId> {
  require @is_up(site)
  claim every other, node in old @nodes { other == site or identical(@nodes[other], node) }
  claim includes(@nodes[site].saved, (old @nodes)[site].unsaved)

  // Each peer that asked is answered.
  claim every id in result {
    @in_flight.get(id) is some(answer) and is_latest_from(answer, @nodes[site])
  }

  claim every asker in (old @nodes)[site].askers {
    any id in result { @in_flight.get(id) is some(answer) and answer.to == asker }
  }

  proof followers_are_comparable(@nodes[site].saved, @nodes[site].unsaved, @journal)
  answers = @nodes[site].save()
  proof after_saving(old self, site, @nodes)
  @post_all(answers)
}

fn Cluster.post_all(edit self, messages: [Message]) -> List<MessageId> {
  proved require every message in messages { can_be_sent(message, @nodes, @journal) }
  claim identical(@nodes, old @nodes) and result.size == messages.size
  claim every at, id in result {
    @in_flight.get(id) is some(posted) and identical(posted, messages[at])
  }

  claim every id, message in @in_flight {
    ((old @in_flight).get(id) is some(earlier) and identical(message, earlier))
      or any posted in messages { identical(message, posted) }
  }

  var ids = List<MessageId>()
  for index, message in messages {
    invariant identical(@nodes, old @nodes) and ids.size == index
    invariant every at, id in ids {
      id <= @next_id and @in_flight.get(id) is some(posted) and identical(posted, messages[at])
    }

    ids.push(@post(message))
  }

  ids
}

fn Cluster.post(edit self, message: Message) -> MessageId {
  proved require can_be_sent(message, @nodes, @journal)
  claim identical(@nodes, old @nodes)

  @next_id += 1
  @in_flight[@next_id] = message
  @next_id
}

// The message stays in flight, so it can arrive any number of times.
pub fn Cluster.deliver(edit self, id: MessageId) {
  require @in_flight.has(id) and @in_flight[id].to < @nodes.size
  claim identical(@in_flight, old @in_flight)
  claim every site, node in old @nodes {
    identical(@nodes[site].saved, node.saved) and @nodes[site].last_offered == node.last_offered
  }

  claim if (old @in_flight).get(id) is some(arrival) and @is_up(arrival.to) {
    has_taken_in(@nodes[arrival.to], arrival)
  }

  message = @in_flight[id]
  if not @is_up(message.to) { return }
  proof before_receiving(self, id)
  @nodes[message.to].receive(message)
  proof after_receiving(old self, id, @nodes)
}

pub fn Cluster.discard(edit self, id: MessageId) { _ = @in_flight.swap_remove(id) }

spec fn knows_only_its_disk(node: Node) -> Bool {
  includes(node.saved, node.unsaved)
    and node.askers.is_empty()
    and node.caught_up.is_empty()
    and every site in node.leavers { node.saved.retired.has(site) }
}

// Only the saved ledger and the closing survive.
pub fn Cluster.crash(edit self, site: Site) {
  require @is_up(site)
  claim @power == (old @power).with_item_at(site, :crashed)
  claim every other, node in old @nodes { other == site or identical(@nodes[other], node) }
  claim identical(@nodes[site].saved, (old @nodes)[site].saved)
    and knows_only_its_disk(@nodes[site])

  @nodes[site] = Node.start(site, @nodes.size, @nodes[site].saved, @nodes[site].closing)
  proof after_crashing(old self, site, @nodes)
  @power[site] = :crashed
}

pub fn Cluster.restart(edit self, site: Site) {
  require @power[site] is :crashed
  claim @power == (old @power).with_item_at(site, :up) and identical(@nodes, old @nodes)

  @power[site] = :up
}

// Shuts the site down for good if its node says that it may, and then returns its confirmer.
pub fn Cluster.try_shut_down(edit self, site: Site, now: Int) -> Site? {
  require @is_up(site)

  // Never before its closing time. At that time a saved receipt will do, even from before a crash.
  // After it, or without one, the site leaves just when its node knows of a confirmer.
  spec leaver = (old @nodes)[site]
  claim if leaver.closing is some(closing) and now <= closing.tick {
    (result is not none)
      == (now == closing.tick and (closing.confirmer is not none or leaver.confirmer() is not none))
  } else {
    (result is none) == (leaver.confirmer() is none)
  }

  claim @power
    == if result is none { old @power } else { (old @power).with_item_at(site, :shut_down) }
  claim identical(@nodes, old @nodes)
  claim if result is some(confirmer) {
    confirmer != site
      and confirmer < @nodes.size
      and includes(@nodes[confirmer].saved, @nodes[site].saved)
  }

  confirmer = try @nodes[site].may_leave_at(now)
  @power[site] = :shut_down
  proof hand_over(@nodes, old @power, site, confirmer)
  confirmer
}

// No site is crashed, and none has anything left to do.
pub fn Cluster.is_settled(self) -> Bool {
  // Then every active site shows the hours logged minus the corrections.
  claim if result {
    every node in @nodes {
      if not node.is_retiring() {
        every apprentice: Apprentice {
          hours_in(node.saved, apprentice, @nodes.size) == hours_due(@journal, apprentice)
        }
      }
    }
  } by {
    if result { quiet_sites_agree(self) }
  }

  // And if any site is active, every one that retired has shut down.
  claim if result and @nodes.any(node => not node.is_retiring()) {
    every site, node in @nodes { node.is_retiring() == (@power[site] is :shut_down) }
  }

  not @power.has(:crashed)
    and @nodes.all(node => not @is_up(node.site) or (node.is_quiet() and node.confirmer() is none))
}

// Though each site judges by what it has saved, no two take themselves to be in charge of the same
// hours.
pub proof fn one_site_is_in_charge(cluster: Cluster, site: Site, one: Site, other: Site) {
  require one < cluster.nodes.size, other < cluster.nodes.size
  claim if cluster.nodes[one].saved.in_charge_of(site) == one
      and cluster.nodes[other].saved.in_charge_of(site) == other {
    one == other
  } by {
    ledgers_agree(cluster.nodes[one].saved, cluster.nodes[other].saved, cluster.nodes)
    others_have_retired(cluster.nodes[one].saved, cluster.nodes[other].saved, site, one, other)
  }
}

// Between them, a site and its successors never accept corrections of more hours than it logged.
pub proof fn no_hour_is_taken_back_twice(cluster: Cluster, account: Account) {
  claim entered(cluster.journal, account, :correct) <= entered(cluster.journal, account, :log)

  no_hour_counts_twice(cluster)
}

// The apprentice's hours logged minus corrections, at whichever sites they were entered.
pub spec fn hours_due(journal: [Entry], apprentice: Apprentice) -> Int {
  journal.sum(entry => if entry.account.apprentice != apprentice {
    0
  } else if entry.change is :log {
    entry.hours
  } else {
    -entry.hours
  })
}
