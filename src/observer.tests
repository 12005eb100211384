import ./simulation { Watcher }

with Observer = Watcher {}

test "a miss holds back the rest of its tick, and only its own site's shutdown withdraws it" {
  var announcer = Announcer.new()
  events: List<Event> = [
    :closed(3),
    :missed(0, :no_receipt),
    :missed(1, :crashed),
    :saved(0),
    :shut_down(0, 2),
  ]
  for event in events { announcer.announce(7, event) }
  expect Observer.events == [(7, :closed(3))]

  announcer.end_tick(7)
  announcer.announce(8, :saved(2))
  expect Observer.events[1..]
    == [(7, :missed(1, :crashed)), (7, :saved(0)), (7, :shut_down(0, 2)), (8, :saved(2))]
}
