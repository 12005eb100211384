import ./ledger { Account }

test "a cluster that hasn't synced shows every kind of fault" {
  var cluster = Cluster.new(3)
  account = Account { site: 0, apprentice: 1 }
  expect cluster.enter(Entry { account, change: :log, hours: 8 }) is none
  expect cluster.enter(Entry { account, change: :correct, hours: 3 }) is none
  expect cluster.retire(2) is none
  expect totals_due(cluster.journal, 2) == [0, 5]
  expect faults(cluster, 2) == [:unsettled, :wrong_total(1, 1), :still_up(2)]
}

test "a site that has nobody to hand over to is right to stay up" {
  var cluster = Cluster.new(1)
  expect cluster.retire(0) is none
  expect faults(cluster, 0).is_empty()
}
