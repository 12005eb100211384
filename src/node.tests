import ./ledger { Account, Change, Hours }

fn fresh(site: Site, site_count: Size = 2) -> Node {
  Node.start(site, site_count, Frozen.of(Ledger.new()))
}

fn Node.restarted(self) -> Node { Node.start(@site, @site_count, @saved, @closing) }

fn Node.total(self) -> Int { @saved.total(0, @site_count) }

fn Node.write(edit self, change: Change, hours: Hours) -> Refusal? {
  @enter(Entry { account: Account { site: @site, apprentice: 0 }, change, hours })
}

fn Node.must_offer(edit self) -> Message { @offer() else panic("the node is quiet") }

// One offer and its answer, with nothing lost.
fn exchange(edit asker: Node, edit peer: Node) {
  peer.receive(asker.message(:offer, peer.site))
  for answer in peer.save() { asker.receive(answer) }
  expect asker.save().is_empty()
}

test "two nodes swap what they know, and then fall quiet" {
  var employer = fresh(0), college = fresh(1)
  expect employer.write(:log, 8) is none and college.write(:log, 3) is none
  exchange(edit employer, edit college)
  expect employer.total() == 11 and college.total() == 11

  exchange(edit employer, edit college)
  expect employer.offer() is none and college.offer() is none

  expect employer.write(:correct, 1) is none
  expect not employer.is_quiet()
}

test "a correction of too many hours is refused" {
  var node = fresh(0)
  expect node.write(:log, 8) is none
  expect node.write(:correct, 9) == :too_few_own_hours
  expect node.total() == 8
}

test "peers take turns, even if none answers" {
  var node = fresh(1, 4), peers = List<Site>()
  for _ in 0..6 { peers.push(node.must_offer().to) }
  expect peers == [2, 3, 0, 2, 3, 0]
}

test "a crash keeps entries, and loses news that wasn't saved or answered" {
  var employer = fresh(0), college = fresh(1)
  expect employer.write(:log, 8) is none and college.write(:log, 3) is none
  college.receive(employer.must_offer())
  expect college.total() == 3

  college = college.restarted()
  expect college.save().is_empty() and college.total() == 3
  expect not employer.is_quiet()
}

test "an old answer doesn't stop newer hours from being offered" {
  var employer = fresh(0), college = fresh(1)
  college.receive(employer.must_offer())
  answers = college.save()
  expect employer.write(:log, 8) is none
  employer.receive(answers[0])
  expect not employer.is_quiet()
}

test "a repeated offer counts once, and a stale one doesn't undo a correction" {
  var employer = fresh(0), college = fresh(1)
  expect employer.write(:log, 8) is none
  stale = employer.must_offer()
  expect employer.write(:correct, 3) is none
  latest = employer.must_offer()
  for message in [latest, latest, stale] {
    college.receive(message)
    expect college.save().size == 1
    college = college.restarted()
    expect college.total() == 5
  }
}

test "a retiring site has a confirmer only once a peer has saved its figures" {
  var leaver = fresh(0), peer = fresh(1)
  expect leaver.write(:log, 8) is none and leaver.retire() is none
  peer.receive(leaver.must_offer())
  leaver.receive(peer.message(:offer, 0))
  expect leaver.confirmer() is none

  for answer in peer.save() { leaver.receive(answer) }
  expect leaver.confirmer() == 1
  expect peer.restarted().total() == 8 and peer.restarted().is_quiet()
}

test "a retiring site stays frozen, even after a crash" {
  var leaver = fresh(0), peer = fresh(1)
  expect leaver.write(:log, 8) is none and leaver.retire() is none
  leaver = leaver.restarted()
  expect leaver.write(:log, 1) == :retiring and leaver.write(:correct, 1) == :retiring
  expect leaver.retire() == :retiring

  expect peer.write(:log, 3) is none
  exchange(edit peer, edit leaver)
  expect leaver.total() == 8 and leaver.confirmer() is none
}

test "two sites that retire at once don't rely on each other" {
  var first = fresh(0), second = fresh(1)
  expect first.retire() is none and second.retire() is none
  exchange(edit first, edit second)
  exchange(edit second, edit first)
  expect first.confirmer() is none and second.confirmer() is none
  expect first.is_quiet() and second.is_quiet()
}

test "an old answer from a site that has since left is no receipt" {
  var first = fresh(0), last = fresh(1)
  expect first.write(:log, 8) is none
  exchange(edit first, edit last)
  old_answer = first.message(:answer, 1)
  expect first.retire() is none
  exchange(edit first, edit last)
  expect first.confirmer() == 1

  expect last.retire() is none
  last.receive(old_answer)
  expect last.confirmer() is none
}

test "a confirmer that retires hands on the figures that it took over" {
  var first = fresh(0, 3), second = fresh(1, 3), third = fresh(2, 3)
  expect first.write(:log, 8) is none and first.retire() is none
  exchange(edit first, edit second)
  expect second.write(:log, 3) is none and second.retire() is none
  exchange(edit second, edit third)
  expect second.confirmer() == 2
  expect third.total() == 11 and third.is_quiet()
}

test "a site with a confirmer waits for its closing time, even after a crash" {
  var leaver = fresh(0), peer = fresh(1)
  expect leaver.retire(closing_tick: 100) is none
  expect leaver.retire(closing_tick: 50) == :retiring
  if each(false, true) { leaver = leaver.restarted() }
  exchange(edit leaver, edit peer)
  expect leaver.may_leave_at(99) is none
  expect leaver.may_leave_at(100) == 1 and leaver.may_leave_at(101) == 1
}

test "a site with no confirmer stays past its closing time" {
  var leaver = fresh(0)
  expect leaver.write(:log, 8) is none and leaver.retire(closing_tick: 100) is none
  expect leaver.may_leave_at(each(99, 100, 101)) is none
}

test "a saved receipt outlasts a crash, but serves only at the closing time" {
  var leaver = fresh(0), peer = fresh(1)
  expect leaver.retire(closing_tick: 100) is none
  exchange(edit leaver, edit peer)
  leaver = leaver.restarted()
  expect leaver.save().is_empty()
  expect leaver.may_leave_at(100) == 1
  expect leaver.may_leave_at(99) is none and leaver.may_leave_at(101) is none
}
