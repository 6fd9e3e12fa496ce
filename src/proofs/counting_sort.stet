part of counting_sort

proof fn next_key(keys: [Int], key: Int) {
  claim below(keys, key + 1) == below(keys, key) + keys.count_of(key)
}

// An item is placed after all those with lower keys, and before all those with higher ones.
pub proof fn rank_is_with_its_key(keys: [Int], at: Int, key: Int) {
  require 0 <= at < keys.size
  claim 0 <= rank(keys, at) < keys.size
  claim (rank(keys, at) < below(keys, key)) == (keys[at] < key)

  next_key(keys, keys[at])
  prove if key <= keys[at] {
    below(keys, key) <= below(keys, keys[at])
  } else {
    below(keys, keys[at] + 1) <= below(keys, key)
  }
}

pub spec fn comes_before(keys: [Int], i: Int, j: Int) -> Bool {
  require 0 <= i < keys.size, 0 <= j < keys.size

  keys[i] < keys[j] or (keys[i] == keys[j] and i < j)
}

pub proof fn ranks_are_in_order(keys: [Int]) {
  claim every at in 0..keys.size { 0 <= rank(keys, at) < keys.size }

  claim every i in 0..keys.size {
    every j in 0..keys.size {
      if comes_before(keys, i, j) { rank(keys, i) < rank(keys, j) }
    }
  } by {
    rank_is_with_its_key(keys, i, keys[j])
    if i < j { prove keys[..j] == keys[..i] + [keys[i]] + keys[i + 1..j] }
  }
}

// No place is left with what it held before.
pub proof fn place_is_filled(keys: [Int], place: Int) {
  require 0 <= place < keys.size
  claim any at in 0..keys.size { rank(keys, at) == place }

  ranks_are_in_order(keys)
  pigeonhole_in_range(range_list(0, keys.size), at => rank(keys, at), 0, keys.size)
}
