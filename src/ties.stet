// Works out which changes have to go together.
import graph { UnionFind }

// Takes two keys for each change, and returns the number of each one's batch, which is the index of
// the batch's first member. Changes that share either key are in one batch, and so on transitively.
pub fn batch_numbers<A: Key + Copy + Owned, B: Key + Copy + Owned>(
  groups: [A?],
  files: [B?],
) -> List<Size> {
  require groups.size == files.size
  claim result.size == groups.size
  claim every i in 0..groups.size {
    every j in 0..groups.size {
      if share_key(groups, i, j) { result[i] == result[j] }
    }
  }

  claim every i in 0..files.size {
    every j in 0..files.size {
      if share_key(files, i, j) { result[i] == result[j] }
    }
  }

  // Nothing else joins them: if no key links some changes to the rest, no batch does.
  claim every part: Set<Int> {
    if is_closed(part, groups) and is_closed(part, files) {
      every i in 0..result.size {
        every j in 0..result.size {
          if result[i] == result[j] { part.has(i) == part.has(j) }
        }
      }
    }
  }

  var sets = UnionFind.new()
  join_equal(edit sets, groups)
  join_equal(edit sets, files)
  sets.labels(groups.size)
}

spec fn share_key<K: Exact>(keys: [K?], i: Int, j: Int) -> Bool {
  0 <= i < keys.size and 0 <= j < keys.size and keys[i] is not none and keys[i] == keys[j]
}

// True if no change in `part` shares a key with one outside it.
spec fn is_closed<K: Exact>(part: Set<Int>, keys: [K?]) -> Bool {
  every i in 0..keys.size {
    every j in 0..keys.size {
      if share_key(keys, i, j) { part.has(i) == part.has(j) }
    }
  }
}

spec fn keeps_apart(sets: UnionFind, part: Set<Int>) -> Bool {
  every i: Int, j: Int {
    if are_joined(sets, i, j) { part.has(i) == part.has(j) }
  }
}

spec fn are_joined(sets: UnionFind, i: Int, j: Int) -> Bool {
  sets.smallest_in_set(i) == sets.smallest_in_set(j)
}

fn join_equal<K: Key + Copy + Owned>(edit sets: UnionFind, keys: [K?]) {
  claim every i: Int, j: Int {
    if are_joined(old sets, i, j) { are_joined(sets, i, j) }
  }

  claim every i: Int, j: Int {
    if share_key(keys, i, j) { are_joined(sets, i, j) }
  }

  claim every part: Set<Int> {
    if is_closed(part, keys) and keeps_apart(old sets, part) { keeps_apart(sets, part) }
  }

  var first_with = Map<K, Size>()
  for at, optional_key in keys {
    invariant every key, first in first_with { first < at and keys[first] == key }

    invariant every i in 0..at {
      if keys[i] is some(key) {
        first_with.get(key) is some(first) and are_joined(sets, i, first)
      }
    }

    key = optional_key else continue
    if first_with.get(key) is some(first) {
      _ = sets.union(first, at)
    } else {
      first_with[key] = at
    }
  }
}

test "changes are joined through a chain of shared keys" {
  groups: List<Int?> = [1, 2, none, 1, 2, none]
  files: List<Int?> = [none, none, none, 7, 7, none]
  expect batch_numbers(groups, files) == [0, 0, 2, 0, 0, 5]
}
