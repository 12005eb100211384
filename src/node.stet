// The rules that each site's node follows. They use no clock, disk or network: whoever runs a node
// passes in what happens, keeps `saved` and `closing` across a crash, and carries the messages that
// it returns.
//
// A node shows and sends only what it has saved. So no peer relies on something that a crash could
// take back, and a restarted node is never behind anybody on its own counters.
//
// Retiring takes no messages of its own. The site marks itself retired in its ledger, which then
// never changes, and goes on offering it. A peer's message that has all of that ledger, mark
// included, is the receipt, and that peer is the site's confirmer. The mark also names the site's
// successor, if it has one, which needn't be the same peer.
import ./ledger {
  Entry, Ledger, Site, are_comparable, has_later_pages, has_recorded, includes, is_merge_of,
  same_counters,
}

pub const ticks_between_offers = 5

// An offer asks for an answer, and an answer doesn't.
pub type Kind = offer | answer

// Every message carries the sender's whole saved ledger, so any one makes up for all that were
// lost.
pub data Message { kind: Kind, from: Site, to: Site, ledger: Frozen<Ledger> }

pub type Refusal = retiring | not_in_charge | too_few_own_hours | too_few_for_successor

// When a retiring site is to shut down. It's saved beside the ledger, and isn't sent to peers.
pub data Closing {
  tick: Int,
  confirmer: Site? = none,  // Kept once it's known, as a restart may leave no time to ask again.
}

pub type Node {
  pub readonly site: Site,
  pub readonly site_count: Size,
  pub readonly saved: Frozen<Ledger>,
  pub readonly closing: Closing?,

  // A crash loses the rest.
  pub readonly unsaved: Ledger = Ledger.new(),  // News from peers that is waiting for the disk.
  pub readonly askers: Set<Site> = Set(),  // Peers to answer after the next save.
  pub readonly caught_up: Set<Site> = Set(),  // Peers that are known to have saved all of `saved`.
  pub readonly leavers: Set<Site>,  // Sites that are known to have retired, and need no offers.
  pub readonly last_offered: Site,
}
  // What a node has saved never goes back, and once it retires, never changes.
  claim every method { includes(@saved, old @saved) }
  claim every method {
    if old @is_retiring() { identical(@saved, old @saved) }
  }
  claim if @saved.retired.has(@site) { includes(@saved, @unsaved) }

  // Only retiring sets a closing time. Only a save notes its confirmer, which is kept for good.
  claim every method except [retire, save] { @closing == old @closing }
  claim if @closing is some(closing) { is_valid_closing(closing, @site, @saved) }

  // Only new figures give it more to offer, and only an offer changes whose turn it is.
  claim every method { owes_no_more(self, old self) }
  claim every method except [offer] { @last_offered == old @last_offered }

  // Only a message can ask, and a peer that asked isn't forgotten until a save has answered it.
  claim every method except [receive] {
    every peer in @askers { (old @askers).has(peer) }
  }
  claim every method except [save] {
    every peer in old @askers { @askers.has(peer) }
  }

  // It makes no offers to a site whose retirement is in its ledger.
  claim every site, _ in @saved.retired { site == @site or @leavers.has(site) }
  claim every site, _ in @unsaved.retired { @leavers.has(site) }

// The site has retired, and any confirmer that it has noted hadn't retired first.
pub spec fn is_valid_closing(closing: Closing, site: Site, saved: Ledger) -> Bool {
  saved.retired.has(site) and not (closing.confirmer is some(peer) and saved.retired.has(peer))
}

// Starts a node for the first time, or after a crash.
pub fn Node.start(
  site: Site,
  site_count: Size,
  saved: Frozen<Ledger>,
  closing: Closing? = none,
) -> Node {
  proved require if closing is some(kept) { is_valid_closing(kept, site, saved) }
  claim every other: Site { result.leavers.has(other) == saved.retired.has(other) }

  Node {
    site,
    site_count,
    saved,
    closing,
    leavers: Set.of(saved.retired.keys()),
    last_offered: site,
  }
}

pub fn Node.is_retiring(self) -> Bool { @saved.retired.has(@site) }

// Saves hours or a correction that was entered at this site, or else says why not.
pub fn Node.enter(edit self, entry: Entry) -> Refusal? {
  require entry.entered_at() == @site

  // An active site accepts all hours, and any correction of hours that are left and in its charge.
  spec held = old @saved.counters(entry.account)
  claim (result is none)
    == (not old @is_retiring()
      and (old @saved).in_charge_of(entry.account.site) == @site
      and (entry.change is :log or entry.hours <= held.added - held.taken_back))
  claim if result is none {
    has_recorded(@saved, old @saved, entry)
  } else {
    identical(self, old self)
  }

  if @is_retiring() { return :retiring }
  if @saved.in_charge_of(entry.account.site) != @site { return :not_in_charge }
  if not @saved.allows(entry) {
    return if entry.successor is none { :too_few_own_hours } else { :too_few_for_successor }
  }

  @saved.edit_value(ledger => ledger.record(entry))
  @caught_up.clear()
  none
}

// Freezes the ledger for good. Unsaved news is dropped, which is safe since it wasn't answered.
pub fn Node.retire(edit self, successor: Site? = none, closing_tick: Int? = none) -> Refusal? {
  claim (result is none) == not old @is_retiring()
  claim @is_retiring() and same_counters(@saved, old @saved)
  claim every site, retirement in @saved.retired {
    site == @site or (old @saved).retired.get(site) == retirement
  }

  claim if old @is_retiring() {
    identical(self, old self)
  } else {
    @saved.retired[@site].successor == successor
      and @closing?.tick == closing_tick
      and @closing?.confirmer is none
      and @caught_up.is_empty()
      and @unsaved.retired.is_empty()
  }

  if @is_retiring() { return :retiring }
  @saved.edit_value(ledger => ledger.mark_retired(@site, successor))
  @closing = closing_tick.map(tick => Closing { tick })
  @unsaved = Ledger.new()
  @caught_up.clear()
  none
}

// Returns a peer whose receipt shows that it has saved this site's final figures. Until there is
// one, the site mustn't shut down.
//
// The peer mustn't be one that retired before this site did, or each could be relying on the other.
pub fn Node.confirmer(self) -> Site? {
  claim if result is some(peer) {
    @is_retiring() and @caught_up.has(peer) and not @saved.retired.has(peer)
  }

  claim if result is none and @is_retiring() {
    every peer in @caught_up { @saved.retired.has(peer) }
  }

  if not @is_retiring() { return none }
  for peer in @caught_up {
    if not @saved.retired.has(peer) { return peer }
  }

  none
}

// Returns the site's confirmer if it may shut down at this tick. A closing time only ever holds it
// back, since a site that left with no confirmer could take the only copy of some hours with it.
pub fn Node.may_leave_at(self, now: Int) -> Site? {
  closing = @closing else return @confirmer()
  if now < closing.tick { return none }

  // A site that has missed its closing time hands over like any other.
  if now == closing.tick { closing.confirmer else @confirmer() } else { @confirmer() }
}

// Whether `peer` may still lack something that this node has saved.
pub fn Node.owes_offer(self, peer: Site) -> Bool {
  peer != @site and not @caught_up.has(peer) and not @leavers.has(peer)
}

// Unless the node has saved something new since `was`, it owes no offer that it didn't owe then.
pub spec fn owes_no_more(now: Node, was: Node) -> Bool {
  not includes(was.saved, now.saved)
    or every peer: Site { was.owes_offer(peer) or not now.owes_offer(peer) }
}

// The peer's place in the line for an offer, from 1 to `site_count`.
pub spec fn Node.place_in_line(self, peer: Int) -> Int {
  last = min(@last_offered, @site_count - 1)
  if peer > last { peer - last } else { peer - last + @site_count }
}

// Each peer that is owed an offer has moved up the line since `was`, apart from the one just
// served.
pub spec fn has_served(now: Node, was: Node, served: Site) -> Bool {
  served < was.site_count and was.owes_offer(served) and every peer in 0..was.site_count {
    peer == served or not was.owes_offer(peer) or now.place_in_line(peer) < was.place_in_line(peer)
  }
}

pub fn Node.is_quiet(self) -> Bool {
  claim result == every peer in 0..@site_count { not @owes_offer(peer) }

  @next_peer() is none
}

// Peers take turns, so one that can't be reached doesn't hold up the others.
fn Node.next_peer(self) -> Site? {
  for peer in @last_offered + 1..@site_count {
    if @owes_offer(peer) { return peer }
  }

  for peer in 0..min(@last_offered + 1, @site_count) {
    if @owes_offer(peer) { return peer }
  }

  none
}

// The sync schedule: call this every `ticks_between_offers`, for as long as the node isn't quiet.
pub fn Node.offer(edit self) -> Message? {
  claim (result is none) == old @is_quiet()
  claim identical(self, Node { ..old self, last_offered: @last_offered })
  claim if result is some(offer) {
    offer.kind is :offer
      and offer.from == @site
      and identical(offer.ledger, @saved)
      and has_served(self, old self, offer.to)
  }

  peer = try @next_peer()
  @last_offered = peer
  @message(:offer, peer)
}

// The node has ignored no news, offer, receipt or retirement in the message.
pub spec fn has_taken_in(node: Node, message: Message) -> Bool {
  (node.is_retiring()
      or includes(node.saved, message.ledger)
      or includes(node.unsaved, message.ledger))
    and (message.kind is :answer or node.askers.has(message.from))
    and (not includes(message.ledger, node.saved) or node.caught_up.has(message.from))
    and every site, _ in message.ledger.retired { node.leavers.has(site) }
}

pub fn Node.receive(edit self, message: Message) {
  proved require are_comparable(@saved, message.ledger), are_comparable(@unsaved, message.ledger)
  claim identical(@unsaved, old @unsaved) or has_later_pages(@unsaved, old @unsaved, message.ledger)
  claim identical(@saved, old @saved)

  // A repeated or stale message leaves no trace in the figures.
  claim if includes(@saved, message.ledger) { identical(@unsaved, old @unsaved) }
  claim identical(@unsaved, old @unsaved) or is_merge_of(@unsaved, old @unsaved, message.ledger)
  claim every site: Site {
    @leavers.has(site) == ((old @leavers).has(site) or message.ledger.retired.has(site))
  }

  claim has_taken_in(self, message)

  // Only an offer is owed an answer, so two sites can't keep answering each other.
  claim every peer in @askers {
    (old @askers).has(peer) or (message.kind is :offer and peer == message.from)
  }

  if message.kind is :offer { @askers.add(message.from) }
  if message.ledger.covers(@saved) { @caught_up.add(message.from) }
  for site, _ in message.ledger.retired { @leavers.add(site) }

  // A retiring site takes in nothing. If it did, busy peers could keep it from ever being matched.
  if not @is_retiring() and not @saved.covers(message.ledger) { @unsaved.merge(message.ledger) }
}

// Saves the news, and only then answers the peers that asked.
pub fn Node.save(edit self) -> List<Message> {
  proved require are_comparable(@saved, @unsaved)
  claim identical(@saved, old @saved) or has_later_pages(@saved, old @saved, old @unsaved)
  claim identical(@unsaved, Ledger.new())
  claim is_merge_of(@saved, old @saved, old @unsaved) and @unsaved.retired.is_empty()
  claim if includes(old @saved, old @unsaved) { identical(@saved, old @saved) }
  claim every answer in result {
    answer.kind is :answer and answer.from == @site and identical(answer.ledger, @saved)
  }

  claim result.map(answer => answer.to) == (old @askers).keys() and @askers.is_empty()
  claim @closing?.tick == (old @closing)?.tick
  claim if @closing is some(closing) {
    closing.confirmer == ((old @closing)?.confirmer else @confirmer())
  }

  if not @saved.covers(@unsaved) {
    @saved.edit_value(ledger => ledger.merge(@unsaved))
    @caught_up.clear()
  }

  if @closing is some(closing) and closing.confirmer is none {
    @closing = Closing { ..closing, confirmer: @confirmer() }
  }

  @unsaved = Ledger.new()
  answers = @askers.keys().map(peer => @message(:answer, peer))
  @askers.clear()
  answers
}

fn Node.message(self, kind: Kind, to: Site) -> Message {
  Message { kind, from: @site, to, ledger: @saved }
}
