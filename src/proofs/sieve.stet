part of sieve

// One entry of a run.
spec data Lane {
  start_u: i16,
  start_v: i16,
  end_u: i16,
  end_v: i16,
  lowest: i16,
  highest: i16,
  bucket: i16,
}

spec fn Run.lane(self, at: Int) -> Lane {
  Lane {
    start_u: @start_u.get(at) else 0,
    start_v: @start_v.get(at) else 0,
    end_u: @end_u.get(at) else 0,
    end_v: @end_v.get(at) else 0,
    lowest: @lowest.get(at) else 0,
    highest: @highest.get(at) else 0,
    bucket: @bucket.get(at) else 0,
  }
}

spec fn Strips.lane(self, k: Int) -> Lane {
  require 0 <= k < lanes

  Lane {
    start_u: @start_u[k],
    start_v: @start_v[k],
    end_u: @end_u[k],
    end_v: @end_v[k],
    lowest: @lowest[k],
    highest: @highest[k],
    bucket: @bucket[k],
  }
}

pub spec fn sketch_of(entry: Entry, index_bits: IndexBits, sketches: [Sketch]) -> Sketch {
  sketches.get(index_of(entry, index_bits)) else [0; 8]
}

// The two axes that a bucket is seen by.
spec fn axes_of(bucket: i16) -> (Int, Int) {
  opaque

  claim (result.0 == 0 or result.0 == 2)
    and (result.1 == 1 or result.1 == 2)
    and result.0 != result.1

  (along_x, along_y) = line_of_sight(bucket)
  (if along_x { 2 } else { 0 }, if along_y { 2 } else { 1 })
}

spec fn is_seen(bucket: i16, x: i16, y: i16, z: i16, u: i16, v: i16) -> Bool {
  u == (if axes_of(bucket).0 == 2 { z } else { x })
    and v == (if axes_of(bucket).1 == 2 { z } else { y })
}

spec fn lane_for(entry: Entry, index_bits: IndexBits, sketches: [Sketch]) -> Lane {
  opaque

  (own, bucket) = (sketch_of(entry, index_bits, sketches), i16.wrap(entry >> index_bits))
  (u, v) = axes_of(bucket)
  Lane {
    start_u: own[u],
    start_v: own[v],
    end_u: own[end_field + u],
    end_v: own[end_field + v],
    lowest: own[lowest_field],
    highest: own[highest_field],
    bucket,
  }
}

spec fn Run.has_all(self, entries: [Entry], index_bits: IndexBits, sketches: [Sketch]) -> Bool {
  entries.size + lanes <= @bucket.size
    and every at, entry in entries { @lane(at) == lane_for(entry, index_bits, sketches) }
}

proof fn either_mask(entry: Entry, index_bits: IndexBits, size: Size) {
  require size.is_power_of_two(), index_of(entry, index_bits) < size
  claim entry & u32(min(1 << index_bits, size) - 1) == index_of(entry, index_bits)
}

spec fn has_bit(mask: u32, k: Int) -> Bool { 0 <= k < lanes and (mask >> k) & 1 == 1 }

spec fn Matches.has(self, i: Int, j: Int) -> Bool { j == i + @ahead and has_bit(@mask, i - @first) }

spec fn is_listed(all: [Matches], i: Int, j: Int) -> Bool {
  any matches in all { matches.has(i, j) }
}

spec fn are_neighbors(own: Lane, other: Lane) -> Bool {
  other.bucket == own.bucket and other.lowest <= own.highest
}

spec fn product_of(own: Lane, other: Lane) -> i16 {
  opaque

  estimates.greater_product(
    other.start_u -% own.start_u,
    other.start_v -% own.start_v,
    other.end_u -% own.end_u,
    other.end_v -% own.end_v,
  )
}

// The sweep gets from entry `i` as far as entry `j`, and they pass the first estimate.
spec fn Run.is_match(self, i: Int, j: Int, limit: i16) -> Bool {
  0 <= i < j <= @bucket.size - lanes
    and (every between in i + 1..j + 1 { are_neighbors(@lane(i), @lane(between)) })
    and (@lane(i).lowest == wild or product_of(@lane(i), @lane(j)) <= limit)
}

spec fn Run.is_swept(self, from: Int, to: Int, limit: i16, all: [Matches]) -> Bool {
  every i in from..to {
    every j in i + 1..@bucket.size { not @is_match(i, j, limit) or is_listed(all, i, j) }
  }
}

pub spec fn pair_of(a: Entry, b: Entry, index_bits: IndexBits) -> Suspect {
  Suspect { first: u32(index_of(a, index_bits)), second: u32(index_of(b, index_bits)) }
}

proof fn first_or_rest(matches: Matches, i: Int, j: Int) {
  require matches.has(i, j)
  claim i == matches.first_at() or (matches.rest().mask != 0 and matches.rest().has(i, j))
}

// The pair has to pass the second estimate.
spec fn is_near(pair: Suspect, sketches: [Sketch], limits: Limits) -> Bool {
  pair.first != pair.second
    and sketches.get(pair.first) is some(a)
    and sketches.get(pair.second) is some(b)
    and (a[lowest_field] == wild or limits.are_met(a, b))
}

// Each pair of `all` is either still in `left`, or else in `pairs`.
spec fn is_split(
  all: [Matches],
  left: [Matches],
  pairs: [Suspect],
  entries: [Entry],
  index_bits: IndexBits,
) -> Bool {
  opaque

  every i in 0..entries.size {
    every j in i + 1..entries.size {
      not is_listed(all, i, j)
        or is_listed(left, i, j)
        or pairs.has(pair_of(entries[i], entries[j], index_bits))
    }
  }
}

proof fn split_again(
  all: [Matches],
  waiting: [Matches],
  left: [Matches],
  before: [Suspect],
  round: [Suspect],
  entries: [Entry],
  index_bits: IndexBits,
) {
  require is_split(all, waiting, before, entries, index_bits),
    is_split(waiting, left, round, entries, index_bits)
  claim is_split(all, left, before + round, entries, index_bits)
}

proof fn passes_both(
  run: Run,
  entries: [Entry],
  index_bits: IndexBits,
  sketches: [Sketch],
  limits: Limits,
  i: Int,
  j: Int,
) {
  require is_ready(entries, index_bits, sketches), run.has_all(entries, index_bits, sketches)
  require 0 <= i < j < entries.size, is_due(entries[i], entries[j], index_bits, sketches, limits)
  claim run.is_match(i, j, limits.product())
  claim is_near(pair_of(entries[i], entries[j], index_bits), sketches, limits)

  (a, b) =
    (sketch_of(entries[i], index_bits, sketches), sketch_of(entries[j], index_bits, sketches))
  prove every between in i + 1..j + 1 { are_neighbors(run.lane(i), run.lane(between)) }

  if a[lowest_field] != wild {
    (u, v) = axes_of(i16.wrap(entries[i] >> index_bits))
    estimates.first_keeps_the_pair(a, b, u, v, limits)
  }
}
