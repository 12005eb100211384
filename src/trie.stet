// Each apprentice's counters, in a tree whose copies share all that they have in common. A copy
// costs the same at any size, and a change then copies only the few branches on the way to it.
import ./counters { Counters }

// A change copies each branch on its path. Wider branches make the path shorter, but each copy
// larger. For a million recorded entries, 4 took less time and memory than 2, 3, 8 or 16.
const fan_out = 4

pub type Trie { root: Frozen<Branch>? = none }

// Any other key is in the child for its last digit, which knows it by the rest of its digits.
type Branch { key: Size, counters: Counters, children: [Trie; fan_out] }

pub fn Trie.new() -> Trie { Trie {} }

pub spec fn counters_in(trie: Trie, key: Size) -> Counters {
  branch = trie.root else return Counters {}
  if branch.key == key { return branch.counters }
  counters_in(branch.children[key % fan_out], key / fan_out)
}

pub fn Trie.get(self, key: Size) -> Counters {
  claim result == counters_in(self, key)
  claim never panics
  claim terminates

  var trie: read Trie = self, rest = key
  while trie.root is some(branch) {
    // This branch knows the key by the digits that are left.
    invariant counters_in(trie, rest) == counters_in(self, key)

    if branch.key == rest { return branch.counters }
    trie = branch.children[rest % fan_out]
    rest /= fan_out
  }

  Counters {}
}

pub fn Trie.put(edit self, key: Size, counters: Counters) {
  claim every other: Size {
    counters_in(self, other) == if other == key { counters } else { counters_in(old self, other) }
  }

  if edit @root is some(shared) {
    shared.edit_value(branch => if branch.key == key {
      branch.counters = counters
    } else {
      branch.children[key % fan_out].put(key / fan_out, counters)
    })
  } else {
    @root = Frozen.of(Branch { key, counters, children: [Trie {}; fan_out] })
  }
}
