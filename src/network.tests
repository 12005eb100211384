import random

fn sample(network: Network) -> List<List<Int>> {
  var rng = random.new(1)
  List.filled_by(10_000, _ => network.delays(0, 1, edit rng))
}

test "a perfect network delivers each message once, a tick later" {
  expect sample(Network {}).all(delays => delays == [1])
}

test "messages are lost and repeated at the given rates" {
  fates = sample(Network { loss: 30, repeat: 50 })
  expect 2800 < fates.count(delays => delays.is_empty()) < 3200
  expect 3300 < fates.count(delays => delays.size == 2) < 3700
  expect sample(Network { loss: 100 }).all(delays => delays.is_empty())
}

test "delays cover their range, and come soonest first" {
  fates = sample(Network { repeat: 100, delay: Delay { shortest: 3, longest: 5 } })
  expect Set.of(fates.flat_map(delays => delays)).keys().sorted() == [3, 4, 5]
  expect fates.all(delays => delays.size == 2 and delays.is_sorted())
}

test "a split stops only the messages that cross it" {
  network = Network { cut_off: Set.of([1, 2]) }
  expect network.connects(1, 2) and network.connects(0, 3)
  expect not network.connects(1, 0)
  expect sample(network).all(delays => delays.is_empty())
}
