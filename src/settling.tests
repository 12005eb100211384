import ./cluster { log_for }

test "one lap finds a retiring site its confirmer, wherever the one active peer is" {
  (leaver, peer) = (each(0..4), each(0..4))
  if leaver == peer { return }
  var cluster = Cluster.new(4)
  log_for(edit cluster, leaver, 0)
  for site in 0..4 {
    if site == peer { continue }
    expect cluster.retire(site) is none
    if site != leaver and site % 2 == 0 { cluster.crash(site) }
  }

  lap(edit cluster, leaver)
  expect cluster.try_shut_down(leaver, now: 0) == peer
  expect cluster.nodes[peer].saved.total(0, 4) == 8
}
