// A stable sort by small keys, which allocates nothing.

part proofs/counting_sort

// Writes each item's `value` to `sorted`, in order of `key`. Every key has to be below `key_count`.
// It leaves in `cursors` where each key's items end.
pub inline fn sort<T: Plain>(
  items: [T],
  key: fn(T) -> Int,
  keys: ProofOnly<List<Int>>,
  value: fn(Int, T) -> u32,
  key_count: Size,
  edit cursors: [u32],
  edit sorted: [u32],
) {
  require key_count <= cursors.size, items.size <= sorted.size
  proved require keys == items.map(key), every k in keys { 0 <= k < key_count }
  claim every at, item in items { sorted[rank(keys, at)] == value(at, item) }
  claim every k in 0..key_count { cursors[k] == below(keys, k + 1) }

  count_keys(items, key, keys, key_count, edit cursors)
  counts_to_starts(edit cursors[..key_count], keys)
  spec var placed = 0
  unrolled(items.size, at => {
    invariant at == placed and placed <= items.size
    invariant every k in 0..key_count { cursors[k] == below(keys, k) + keys[..placed].count_of(k) }
    invariant every done in 0..placed { sorted[rank(keys, done)] == value(done, items[done]) }

    item = items[at]
    place(keys, at, key_count, key(item), value(at, item), edit cursors, edit sorted)
    spec placed += 1
  })

  prove every k in 0..key_count { below(keys, k + 1) == below(keys, k) + keys.count_of(k) } by {
    next_key(keys, k)
  }
}

// How many of the keys are below this one.
pub spec fn below(keys: [Int], key: Int) -> Int { keys.count(other => other < key) }

// Where an item ends up.
pub spec fn rank(keys: [Int], at: Int) -> Int {
  opaque

  if 0 <= at < keys.size { below(keys, keys[at]) + keys[..at].count_of(keys[at]) } else { 0 }
}

inline fn count_keys<T: Plain>(
  items: [T],
  key: fn(T) -> Int,
  keys: ProofOnly<List<Int>>,
  key_count: Size,
  edit counts: [u32],
) {
  proved require keys == items.map(key), key_count <= counts.size
  claim every k in 0..key_count { counts[k] == keys.count_of(k) }

  counts[..key_count].fill(0)
  spec var counted = 0
  unrolled(items.size, at => {
    invariant at == counted and counted <= items.size
    invariant every k in 0..key_count { counts[k] == keys[..counted].count_of(k) }

    counts[key(items[at])] += 1
    spec counted += 1
  })
}

fn counts_to_starts(edit counts: [u32], keys: ProofOnly<List<Int>>) {
  proved require every key in keys { key >= 0 }
  proved require every k, count in counts { count == keys.count_of(k) }
  claim every k, start in counts { start == below(keys, k) }

  var start: u32 = 0
  for k, edit count in counts {
    invariant start == below(keys, k)

    (count, start) = (start, start + count)
  }
}

// Puts item `at` in the next place for its key.
inline fn place(
  keys: ProofOnly<List<Int>>,
  at: Int,
  key_count: Size,
  key: Int,
  value: u32,
  edit cursors: [u32],
  edit sorted: [u32],
) {
  proved require 0 <= at < keys.size,
    key == keys[at],
    0 <= key < key_count,
    key_count <= cursors.size,
    keys.size <= sorted.size
  proved require every k in 0..key_count { cursors[k] == below(keys, k) + keys[..at].count_of(k) }
  claim every k in 0..key_count { cursors[k] == below(keys, k) + keys[..at + 1].count_of(k) }
  claim sorted[rank(keys, at)] == value
  claim every done in 0..at { sorted[rank(keys, done)] == (old sorted)[rank(keys, done)] }

  proof ranks_are_in_order(keys)
  sorted[advance(edit cursors[key])] = value
}

inline fn advance(edit cursor: u32) -> u32 { replace(edit cursor, cursor + 1) }

// A loop over `0..count`, for a body so short that the loop's own test would be much of its cost.
inline fn unrolled(count: Size, body: fn(Int)) {
  var at = 0
  while at + 4 <= count {
    body(at)
    body(at + 1)
    body(at + 2)
    body(at + 3)
    at += 4
  }

  for rest in at..count { body(rest) }
}
