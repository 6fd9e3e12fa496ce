// The sieve for a fleet. Each of the fleet's entries is compared in turn with the others in its
// bucket, so the catalog's objects are never compared with each other, however crowded they are.
part of sieve

// Says which of a step's entries get a turn: those whose objects are on the watchlist.
pub data Turns { objects: [u32], watchlist: Watchlist }

pub spec fn Turns.is_watched(self, entry: Entry, index_bits: IndexBits) -> Bool {
  not (@watchlist is :fleet(size) and (@objects.get(index_of(entry, index_bits)) else 0) >= size)
}

inline fn Turns.include(self, entry: Entry, index_bits: IndexBits) -> Bool {
  claim result == @is_watched(entry, index_bits)

  @watchlist.has(@objects[segment_in(entry, index_bits)])
}

// Entries `i` and `j` are compared in the turn of the first that's watched, or else never.
pub spec fn Turns.of_pair(self, entries: [Entry], index_bits: IndexBits, i: Int, j: Int) -> Int {
  require 0 <= i < j < entries.size

  if @is_watched(entries[i], index_bits) {
    i
  } else if @is_watched(entries[j], index_bits) {
    j
  } else {
    entries.size
  }
}

// Like `sift`, but finds just the pairs whose turn is from `first` up to where it stops.
pub fn Sieve.sift_fleet(
  edit self,
  table: CellTable,
  first: Size,
  sketches: [Sketch],
  limits: Limits,
  turns: Turns,
) -> (List<Suspect>, Size) {
  proved require is_ready(table.entries(), table.index_bits, sketches)
  claim turns.has_pairs(
    result.0,
    table.entries(),
    first,
    result.1,
    table.index_bits,
    sketches,
    limits,
  )

  (all, index_bits) = (table.entries(), table.index_bits)
  var at = first
  @pairs.clear()
  while at < all.size and @pairs.size <= most_suspects {
    invariant turns.has_pairs(@pairs, all, first, at, index_bits, sketches, limits)

    if not turns.include(all[at], index_bits) {
      at += 1
      continue
    }

    (start, end) = table.bucket_around(at)
    spec from = at
    @run.gather(all[start..end], index_bits, sketches)
    at = start + @run.take_turns(
      all[start..end],
      at - start,
      index_bits,
      limits.product(),
      turns,
      edit @pairs,
    )
    proof bucket_is_matched(
      @run, turns, @pairs, all, start, end, from, at, index_bits, sketches, limits,
    )
  }

  count = @pairs.size
  @pairs.grow_by(lanes, Suspect { first: 0, second: 0 })
  var suspects = List<Suspect>()
  keep_near(@pairs, count, sketches, limits, edit suspects)
  (suspects, at)
}

// The first estimate, for the turns in one bucket from `first` on. Returns where it stopped.
simd fn Run.take_turns(
  self,
  entries: [Entry],
  first: Size,
  index_bits: IndexBits,
  limit: i16,
  turns: Turns,
  edit pairs: List<Suspect>,
) -> Size {
  proved require first <= entries.size
  claim (old pairs).is_prefix_of(pairs)
  claim first <= result <= entries.size
    and @has_matches(pairs, entries, first, result, index_bits, limit, turns)

  var at = first
  while at < entries.size and pairs.size <= most_suspects {
    invariant first <= at <= entries.size
      and @has_matches(pairs, entries, first, at, index_bits, limit, turns)

    if turns.include(entries[at], index_bits) {
      @match_earlier(entries, at, index_bits, limit, turns, edit pairs)
      @match_later(entries, at, index_bits, limit, edit pairs)
    }

    at += 1
  }

  at
}

// An earlier entry of the fleet's is left out, as it has had its own turn.
inline fn Run.match_earlier(
  self,
  entries: [Entry],
  at: Size,
  index_bits: IndexBits,
  limit: i16,
  turns: Turns,
  edit pairs: List<Suspect>,
) {
  proved require at < entries.size
  claim (old pairs).is_prefix_of(pairs)
  claim every i in 0..at {
    not @is_match(i, at, limit)
      or turns.is_watched(entries[i], index_bits)
      or pairs.has(pair_of(entries[i], entries[at], index_bits))
  }

  own = @repeated(at)
  var base: Size = 0
  while base < at {
    invariant every i in 0..min(base, at) {
      not @is_match(i, at, limit)
        or turns.is_watched(entries[i], index_bits)
        or pairs.has(pair_of(entries[i], entries[at], index_bits))
    }

    others = @strips(base)
    earlier = u32.max_value() >> max(base + lanes - at, 0)
    var left = earlier & neighbors_in(others, own) & near_in(others, own, limits_for(others, limit))
    while left != 0 {
      invariant every i in 0..min(base + lanes, at) {
        not @is_match(i, at, limit)
          or has_bit(left, i - base)
          or turns.is_watched(entries[i], index_bits)
          or pairs.has(pair_of(entries[i], entries[at], index_bits))
      }

      other = entries[base + left.trailing_zeros()]
      if not turns.include(other, index_bits) {
        pairs.push(Suspect.of(other, entries[at], index_bits))
      }

      left &= left - 1
    }

    base += lanes
  }
}

inline fn Run.match_later(
  self,
  entries: [Entry],
  at: Size,
  index_bits: IndexBits,
  limit: i16,
  edit pairs: List<Suspect>,
) {
  proved require at < entries.size
  claim (old pairs).is_prefix_of(pairs)
  claim every j in at + 1..entries.size {
    not @is_match(at, j, limit) or pairs.has(pair_of(entries[at], entries[j], index_bits))
  }

  own = @repeated(at)
  limits = limits_for(own, limit)
  var base = at + 1
  while base < entries.size {
    invariant at < base and (old pairs).is_prefix_of(pairs)
    invariant every j in at + 1..min(base, entries.size) {
      not @is_match(at, j, limit) or pairs.has(pair_of(entries[at], entries[j], index_bits))
    }

    others = @strips(base)
    neighbors = neighbors_in(own, others)
    if neighbors == 0 { break }

    var left = neighbors & near_in(own, others, limits)
    while left != 0 {
      invariant every j in at + 1..min(base + lanes, entries.size) {
        not @is_match(at, j, limit)
          or has_bit(left, j - base)
          or pairs.has(pair_of(entries[at], entries[j], index_bits))
      }

      pairs.push(Suspect.of(entries[at], entries[base + left.trailing_zeros()], index_bits))
      left &= left - 1
    }

    base += lanes
  }
}

// One entry, in every lane.
inline fn Run.repeated(self, at: Size) -> Strips {
  claim every k in 0..lanes { result.lane(k) == @lane(at) }

  Strips {
    start_u: [@start_u[at]; lanes],
    start_v: [@start_v[at]; lanes],
    end_u: [@end_u[at]; lanes],
    end_v: [@end_v[at]; lanes],
    lowest: [@lowest[at]; lanes],
    highest: [@highest[at]; lanes],
    bucket: [@bucket[at]; lanes],
  }
}
