// Many of these keys end in the same digits, so they share a path.
fn key_of(low: u8, shift: u8) -> Size { Int(low % 8) << (shift % 54) }

test "a trie agrees with a map, and a change leaves every earlier copy as it was" (
  changes: List<(u8, u8, Counters)>,
) {
  var trie = Trie.new(), model = Map<Size, Counters>(), copies = List<(Trie, Map<Size, Counters>)>()
  for (low, shift, counters) in changes {
    trie.put(key_of(low, shift), counters)
    model[key_of(low, shift)] = counters
    copies.push((trie, model))
  }

  for (earlier, expected) in copies {
    for key, _ in model {
      expect earlier.get(key) == (expected.get(key) else Counters {})
    }
  }
}
