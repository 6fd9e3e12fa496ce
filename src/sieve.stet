// Two quick estimates that spare most pairs in a cell the exact test. Both work on sketches, and
// err only by keeping a pair that's out of range.
import masks
import ./cell_table { CellTable, Entry, IndexBits, bucket_of, index_of, segment_in }
import ./estimates { Limits, high_half }
import ./grid { hash_width }
import ./sketch { Sketch, end_field, highest_field, lowest_field, wild }
import ./watchlist { Watchlist }

part fleet_sieve, proofs/sieve, proofs/fleet_sieve

const lanes = 32

// About this many entries are worked on together, so that they stay in the nearest cache.
const run_size = 512

// One bucket may be huge, so a sweep stops to list its pairs once it has more matches than this.
const most_matches = 1024

// The estimates may keep nearly every pair, as they do if one segment is a million times as long as
// the rest. So the sieve stops to hand over its suspects once it has more than this.
const most_suspects = 1 << 16

// Two segments that may come within range, by their indexes.
pub data Suspect { first: u32, second: u32 }

inline fn Suspect.of(a: Entry, b: Entry, index_bits: IndexBits) -> Suspect {
  claim result == pair_of(a, b, index_bits)

  Suspect { first: segment_in(a, index_bits), second: segment_in(b, index_bits) }
}

pub spec fn Suspect.is_of(self, i: Int, j: Int) -> Bool {
  (@first == i and @second == j) or (@first == j and @second == i)
}

// A run of whole buckets, a field to a list. Each cell is seen along the axis that points most
// nearly at the origin, since levels already tell objects apart that way. `u` and `v` are the other
// two axes.
type Run {
  start_u: List<i16> = [],
  start_v: List<i16> = [],
  end_u: List<i16> = [],
  end_v: List<i16> = [],
  lowest: List<i16> = [],
  highest: List<i16> = [],
  bucket: List<i16> = [],
}
  claim @start_u.size == @bucket.size and @start_v.size == @bucket.size
  claim @end_u.size == @bucket.size and @end_v.size == @bucket.size
  claim @lowest.size == @bucket.size and @highest.size == @bucket.size

// For each bit k of `mask`, the run's entries `first + k` and `first + ahead + k` passed the first
// estimate.
data Matches { first: u32, ahead: u32, mask: u32 }

// This is only working space.
pub type Sieve { run: Run = Run {}, matches: List<Matches> = [], pairs: List<Suspect> = [] }

pub fn Sieve.new() -> Sieve { Sieve {} }

// Finds the pairs whose sketches may meet the limits, once for each cell that they share. It starts
// at entry `first`, and returns where it stopped as well.
pub fn Sieve.sift(
  edit self,
  table: CellTable,
  first: Size,
  sketches: [Sketch],
  limits: Limits,
) -> (List<Suspect>, Size) {
  proved require is_ready(table.entries(), table.index_bits, sketches)
  claim has_pairs(result.0, table.entries(), first, result.1, table.index_bits, sketches, limits)

  all = table.entries()
  var suspects = List<Suspect>(), start = first
  while start < all.size and suspects.size <= most_suspects {
    end = table.bucket_end(min(start + run_size, all.size - 1))
    start += @sift_run(all[start..end], table.index_bits, sketches, limits, edit suspects)
  }

  (suspects, start)
}

// Each entry has a sketch, and they're in order of bucket and then of lowest level.
pub spec fn is_ready(entries: [Entry], index_bits: IndexBits, sketches: [Sketch]) -> Bool {
  (every entry in entries {
    index_of(entry, index_bits) < sketches.size
      and sketch_of(entry, index_bits, sketches)[lowest_field] >= wild
  })
    and every j in 0..entries.size {
      every i in 0..j {
        bucket_of(entries[i], index_bits) < bucket_of(entries[j], index_bits)
          or (bucket_of(entries[i], index_bits) == bucket_of(entries[j], index_bits)
            and sketch_of(entries[i], index_bits, sketches)[lowest_field]
              <= sketch_of(entries[j], index_bits, sketches)[lowest_field])
      }
    }
}

// The suspects have every due pair that starts with one of the entries from `from` up to `to`.
pub spec fn has_pairs(
  suspects: [Suspect],
  entries: [Entry],
  from: Size,
  to: Int,
  index_bits: IndexBits,
  sketches: [Sketch],
  limits: Limits,
) -> Bool {
  every i in from..min(to, entries.size) {
    every j in i + 1..entries.size {
      not is_due(entries[i], entries[j], index_bits, sketches, limits)
        or suspects.has(pair_of(entries[i], entries[j], index_bits))
    }
  }
}

// Two segments share a bucket, and their sketches may meet.
pub spec fn is_due(
  a: Entry,
  b: Entry,
  index_bits: IndexBits,
  sketches: [Sketch],
  limits: Limits,
) -> Bool {
  bucket_of(a, index_bits) == bucket_of(b, index_bits)
    and index_of(a, index_bits) != index_of(b, index_bits)
    and sketch.may_meet(
      sketch_of(a, index_bits, sketches),
      sketch_of(b, index_bits, sketches),
      limits,
    )
}

// Returns how many of the entries it dealt with.
inline fn Sieve.sift_run(
  edit self,
  entries: [Entry],
  index_bits: IndexBits,
  sketches: [Sketch],
  limits: Limits,
  edit suspects: List<Suspect>,
) -> Size {
  proved require is_ready(entries, index_bits, sketches)
  claim (old suspects).is_prefix_of(suspects)
  claim result <= entries.size
    and has_pairs(suspects, entries, 0, result, index_bits, sketches, limits)

  @run.gather(entries, index_bits, sketches)

  var from: Size = 0
  while from < entries.size and suspects.size <= most_suspects {
    (to, match_count) = @run.sweep(from, entries.size, limits.product(), edit @matches)
    spec matches = @matches[..match_count]
    count = list_pairs(edit @matches[..match_count], entries, index_bits, edit @pairs)
    keep_near(@pairs, count, sketches, limits, edit suspects)
    prove every i in from..to {
      every j in i + 1..entries.size {
        if is_due(entries[i], entries[j], index_bits, sketches, limits) {
          suspects.has(pair_of(entries[i], entries[j], index_bits))
        }
      }
    } by {
      passes_both(@run, entries, index_bits, sketches, limits, i, j)
      prove is_listed(matches, i, j)
      prove @pairs[..count].has(pair_of(entries[i], entries[j], index_bits))
    }

    from = to
  }

  from
}

simd fn Run.gather(edit self, entries: [Entry], index_bits: IndexBits, sketches: [Sketch]) {
  require sketches.size.is_power_of_two()
  proved require every entry in entries { index_of(entry, index_bits) < sketches.size }
  claim @has_all(entries, index_bits, sketches)

  padded = entries.size + 2 * lanes
  if @bucket.size < padded {
    column = List.filled(padded, i16(0))
    self = Run {
      start_u: column,
      start_v: column,
      end_u: column,
      end_v: column,
      lowest: column,
      highest: column,
      bucket: column,
    }
  }

  // There are a power of two sketches, so this mask both drops the bucket and keeps an index in
  // range.
  index_mask = u32(min(1 << index_bits, sketches.size) - 1)
  prove every entry in entries { entry & index_mask == index_of(entry, index_bits) } by {
    either_mask(entry, index_bits, sketches.size)
  }

  var last = [Entry(0); lanes]
  last[..entries.size % lanes].copy_from(entries[entries.size.round_down(lanes)..])
  for number in 0..entries.size.ceil_div(lanes) {
    invariant every done in 0..min(number * lanes, entries.size) {
      @lane(done) == lane_for(entries[done], index_bits, sketches)
    }

    at = number * lanes
    group = if at + lanes <= entries.size { entries[at..at + lanes] } else { last[..] }
    @store(at, Strips.of(group, index_bits, index_mask, sketches))
  }

  // No lane past the end shares a bucket with any other.
  for k, edit bucket in @bucket[entries.size..][..2 * lanes] { bucket = i16(-1 - k) }
}

// Thirty-two entries of a run, a strip to each field.
data Strips {
  start_u: Strip,
  start_v: Strip,
  end_u: Strip,
  end_v: Strip,
  lowest: Strip,
  highest: Strip,
  bucket: Strip,
}

inline fn Strips.of(
  group: [Entry],
  index_bits: IndexBits,
  index_mask: u32,
  sketches: [Sketch],
) -> Strips {
  require group.size == lanes
  claim every k in 0..lanes {
    group[k] & index_mask != index_of(group[k], index_bits)
      or result.lane(k) == lane_for(group[k], index_bits, sketches)
  }

  fields = columns_of(sketches, k => group[k] & index_mask)
  var bucket = zeros
  for k in 0..lanes { bucket[k] = i16.wrap(group[k] >> index_bits) }
  prove every k in 0..lanes { bucket[k] == i16.wrap(group[k] >> index_bits) }
  (start_u, start_v) = seen_by(bucket, fields[0], fields[1], fields[2])
  (end_u, end_v) = seen_by(bucket, fields[end_field], fields[end_field + 1], fields[end_field + 2])
  Strips {
    start_u,
    start_v,
    end_u,
    end_v,
    lowest: fields[lowest_field],
    highest: fields[highest_field],
    bucket,
  }
}

// The coordinates on the two axes that each bucket is seen by.
inline fn seen_by(bucket: Strip, x: Strip, y: Strip, z: Strip) -> (Strip, Strip) {
  claim every k in 0..lanes {
    is_seen(bucket[k], x[k], y[k], z[k], result.0[k], result.1[k])
  }

  var u = zeros, v = zeros
  for k in 0..lanes {
    (along_x, along_y) = line_of_sight(bucket[k])
    u[k] = if along_x { z[k] } else { x[k] }
    v[k] = if along_y { z[k] } else { y[k] }
  }

  (u, v)
}

inline fn Run.store(edit self, at: Size, strips: Strips) {
  claim @bucket.size == old @bucket.size and at + lanes <= @bucket.size
  claim every done in 0..at { @lane(done) == (old self).lane(done) }
  claim every here in at..at + lanes { @lane(here) == strips.lane(here - at) }

  store(edit @start_u, at, strips.start_u)
  store(edit @start_v, at, strips.start_v)
  store(edit @end_u, at, strips.end_u)
  store(edit @end_v, at, strips.end_v)
  store(edit @lowest, at, strips.lowest)
  store(edit @highest, at, strips.highest)
  store(edit @bucket, at, strips.bucket)
}

// Whether to look along x, and whether along y, for a bucket's cell that's nearest to the origin.
// Any answer would be safe, as two objects that are close look close from every side.
inline fn line_of_sight(bucket: i16) -> (Bool, Bool) {
  claim not (result.0 and result.1)

  hash = (bucket <<% 2) >> 2
  z = nearest_quotient(hash, hash_width * hash_width)
  in_layer = hash -% z *% (hash_width * hash_width)
  y = nearest_quotient(in_layer, hash_width)
  x = in_layer -% y *% hash_width

  // Doubling a cell's number and adding one gives its center.
  (far_x, far_y, far_z) = ((x +% x +% 1).abs(), (y +% y +% 1).abs(), (z +% z +% 1).abs())
  (far_x >= max(far_y, far_z), far_y > max(far_x, far_z))
}

inline fn nearest_quotient(n: i16, divisor: i16) -> i16 {
  high_half(n +% divisor / 2, i16(65_536 / Int(divisor)))
}

// The first estimate. It compares each entry from `from` up to `to` with those that follow it in
// its bucket, until they're above its highest level. Returns where it stopped, and the number of
// matches that it wrote.
simd fn Run.sweep(
  self,
  from: Size,
  to: Size,
  limit: i16,
  edit matches: List<Matches>,
) -> (Size, Size) {
  require @bucket.size < 1 << 32
  claim result.0 <= to
    and result.1 <= matches.size
    and @is_swept(from, result.0, limit, matches[..result.1])

  var at = from, count: Size = 0
  while at < to and count <= most_matches {
    invariant count <= matches.size and @is_swept(from, at, limit, matches[..count])

    matches.grow_to(count + @bucket.size - at, Matches { first: 0, ahead: 0, mask: 0 })
    count = @sweep_strip(at, limit, edit matches, count)
    at += lanes
  }

  (min(at, to), count)
}

// Sweeps the entries of one strip, and returns the new number of matches.
inline fn Run.sweep_strip(
  self,
  at: Size,
  limit: i16,
  edit matches: [Matches],
  start: Size,
) -> Size {
  proved require @bucket.size < 1 << 32, start <= matches.size
  claim start <= result <= matches.size and matches[..start] == (old matches)[..start]
  claim @is_swept(at, at + lanes, limit, matches[..result])

  own = @strips(at)
  limits = limits_for(own, limit)
  var count = start
  for other in at + 1..@bucket.size - lanes + 1 {
    invariant every i in at..at + lanes {
      every j in i + 1..i + other - at {
        not @is_match(i, j, limit) or is_listed(matches[..count], i, j)
      }
    }

    others = @strips(other)
    neighbors = neighbors_in(own, others)
    if neighbors == 0 { break }

    mask = neighbors & near_in(own, others, limits)
    found = Matches { first: u32(at), ahead: u32(other - at), mask }
    matches[count] = found
    count += Int(mask != 0)
    prove every i in at..at + lanes {
      not @is_match(i, i + other - at, limit) or (mask != 0 and found.has(i, i + other - at))
    }
  }

  count
}

// A bucket's wild segments come first, and match all that they're compared with.
inline fn limits_for(own: Strips, limit: i16) -> Strip {
  claim every k in 0..lanes {
    result[k] == if own.lowest[k] == wild { i16.max_value() } else { limit }
  }

  var limits = zeros
  for k in 0..lanes {
    limits[k] = if own.lowest[k] == wild { i16.max_value() } else { limit }
  }

  limits
}

inline fn Run.strips(self, at: Size) -> Strips {
  claim at + lanes <= @bucket.size and every k in 0..lanes { result.lane(k) == @lane(at + k) }

  size = @bucket.size
  Strips {
    start_u: load(@start_u[..size], at),
    start_v: load(@start_v[..size], at),
    end_u: load(@end_u[..size], at),
    end_v: load(@end_v[..size], at),
    lowest: load(@lowest[..size], at),
    highest: load(@highest[..size], at),
    bucket: load(@bucket, at),
  }
}

inline fn neighbors_in(own: Strips, other: Strips) -> u32 {
  claim every k in 0..lanes {
    has_bit(result, k) == are_neighbors(own.lane(k), other.lane(k))
  }

  masks.bitmask_x32(k => (other.bucket[k] == own.bucket[k]) & (other.lowest[k] <= own.highest[k]))
}

inline fn near_in(own: Strips, other: Strips, limits: Strip) -> u32 {
  claim every k in 0..lanes {
    has_bit(result, k) == (product_of(own.lane(k), other.lane(k)) <= limits[k])
  }

  var products = zeros
  for k in 0..lanes {
    products[k] = estimates.greater_product(
      other.start_u[k] -% own.start_u[k],
      other.start_v[k] -% own.start_v[k],
      other.end_u[k] -% own.end_u[k],
      other.end_v[k] -% own.end_v[k],
    )
  }

  masks.bitmask_x32(k => products[k] <= limits[k])
}

// Writes the pairs that matched, and returns how many there are. There's room for a strip after
// them.
simd fn list_pairs(
  edit all: [Matches],
  entries: [Entry],
  index_bits: IndexBits,
  edit pairs: List<Suspect>,
) -> Size {
  claim result <= pairs.size and is_split(old all, [], pairs[..result], entries, index_bits)

  pairs.grow_to(all.sum(matches => matches.mask.count_ones()) + lanes, Suspect {
    first: 0,
    second: 0,
  })

  // Each round takes one bit from every mask that has any left, so no branch depends on a mask.
  var count: Size = 0, left = all.size
  while left > 0 {
    spec waiting = all[..left]
    spec before = pairs[..count]
    kept = list_round(edit all[..left], entries, index_bits, edit pairs[count..count + left])
    proof split_again(
      old all,
      waiting,
      all[..kept],
      before,
      pairs[count..count + left],
      entries,
      index_bits,
    )
    count += left
    left = kept
  }

  count
}

// Moves the first pair of each mask to `round`, and returns how many masks have any left.
inline fn list_round(
  edit all: [Matches],
  entries: [Entry],
  index_bits: IndexBits,
  edit round: [Suspect],
) -> Size {
  require round.size == all.size
  claim result <= all.size and is_split(old all, all[..result], round, entries, index_bits)

  var kept: Size = 0
  for k in 0..all.size {
    invariant kept <= k and every later in k..all.size { all[later] == (old all)[later] }
    invariant every done in 0..k {
      taken = (old all)[done]
      (taken.rest().mask == 0 or any place in 0..kept { all[place] == taken.rest() })
        and taken.first_at() + taken.ahead < entries.size
        and round[done]
          == pair_of(entries[taken.first_at()], entries[taken.first_at() + taken.ahead], index_bits)
    }

    matches = all[k]
    (at, rest) = (matches.first_at(), matches.rest())
    round[k] = Suspect.of(entries[at], entries[at + matches.ahead], index_bits)
    all[kept] = rest
    kept += Int(rest.mask != 0)
  }

  prove every matches in old all {
    every i in 0..entries.size {
      every j in i + 1..entries.size {
        if matches.has(i, j) {
          (i == matches.first_at() and j == i + matches.ahead)
            or (matches.rest().mask != 0 and matches.rest().has(i, j))
        }
      }
    }
  } by {
    first_or_rest(matches, i, j)
  }

  kept
}

inline fn Matches.first_at(self) -> Size { Int(@first) + @mask.trailing_zeros() }

inline fn Matches.rest(self) -> Matches { Matches { ..self, mask: @mask & (@mask -% 1) } }

// The second estimate, which finds the sketches' miss distance for the first `count` pairs.
simd fn keep_near(
  pairs: [Suspect],
  count: Size,
  sketches: [Sketch],
  limits: Limits,
  edit suspects: List<Suspect>,
) {
  proved require count <= pairs.size
  claim (old suspects).is_prefix_of(suspects)
  claim every pair in pairs[..count] { not is_near(pair, sketches, limits) or suspects.has(pair) }

  for number in 0..count.ceil_div(lanes) {
    at = number * lanes
    group = pairs[at..at + lanes]
    wanted = u32.max_value() >> max(at + lanes - count, 0)
    mask = near_pairs(group, sketches, limits) & wanted

    push_pairs(group, mask, edit suspects)
  }
}

inline fn near_pairs(group: [Suspect], sketches: [Sketch], limits: Limits) -> u32 {
  require group.size == lanes
  claim every k, pair in group { not is_near(pair, sketches, limits) or has_bit(result, k) }

  first = columns_of(sketches, k => group[k].first)
  second = columns_of(sketches, k => group[k].second)
  var misses = [F32(0); lanes]
  for k in 0..lanes {
    (start, end) = (offset_in(first, second, 0, k), offset_in(first, second, end_field, k))
    misses[k] = estimates.squared_miss(start, end)
    spec a = sketches[group[k].first]
    spec b = sketches[group[k].second]
    prove if limits.are_met(a, b) { misses[k] <= limits.squared_miss() } by {
      estimates.second_keeps_the_pair(a, b, limits)
    }
  }

  masks.bitmask_x32(k => misses[k] <= limits.squared_miss())
    | masks.bitmask_x32(k => first[lowest_field][k] == wild)
}

inline fn push_pairs(group: [Suspect], mask: u32, edit suspects: List<Suspect>) {
  require group.size == lanes
  claim (old suspects).is_prefix_of(suspects)
  claim every k, pair in group {
    not has_bit(mask, k) or pair.first == pair.second or suspects.has(pair)
  }

  var left = mask
  while left != 0 {
    // One segment can be in a bucket twice, if two of its cells are.
    pair = group[left.trailing_zeros()]
    if pair.first != pair.second { suspects.push(pair) }

    left &= left - 1
  }
}

inline fn offset_in(a: [Strip; 8], b: [Strip; 8], field: Int, k: Int) -> estimates.Offset {
  [
    b[field][k] -% a[field][k],
    b[field + 1][k] -% a[field + 1][k],
    b[field + 2][k] -% a[field + 2][k],
  ]
}

// One field of thirty-two entries or sketches, a lane to each.
type Strip = [i16; lanes]

const zeros = [i16(0); lanes]

// A strip for each field of the sketches at these indexes.
inline fn columns_of(sketches: [Sketch], index: fn(Int) -> u32) -> [Strip; 8] {
  claim every k in 0..lanes {
    index(k) < sketches.size
      and every field in 0..8 { result[field][k] == sketches[index(k)][field] }
  }

  var chosen = [[i16(0); 8]; lanes], fields = [zeros; 8]
  for k in 0..lanes { chosen[k] = sketches[index(k)] }
  for field in 0..8 {
    for k in 0..lanes { fields[field][k] = chosen[k][field] }
  }

  fields
}

inline fn load(column: [i16], at: Int) -> Strip {
  claim 0 <= at <= column.size - lanes and every k in 0..lanes { result[k] == column[at + k] }

  items = column[at..at + lanes]
  var strip = zeros
  for k in 0..lanes { strip[k] = items[k] }
  strip
}

inline fn store(edit column: [i16], at: Int, strip: Strip) {
  claim 0 <= at <= column.size - lanes
  claim every done in 0..at { column[done] == (old column)[done] }
  claim every here in at..at + lanes { column[here] == strip[here - at] }

  edit items = column[at..at + lanes]
  for k in 0..lanes { items[k] = strip[k] }
}
