part of sieve

// The suspects have every due pair whose turn is from `from` up to `to`.
pub spec fn Turns.has_pairs(
  self,
  suspects: [Suspect],
  entries: [Entry],
  from: Int,
  to: Int,
  index_bits: IndexBits,
  sketches: [Sketch],
  limits: Limits,
) -> Bool {
  every i in 0..entries.size {
    every j in i + 1..entries.size {
      if from <= @of_pair(entries, index_bits, i, j) < min(to, entries.size) {
        not is_due(entries[i], entries[j], index_bits, sketches, limits)
          or suspects.has(pair_of(entries[i], entries[j], index_bits))
      }
    }
  }
}

// A lot from the full sieve does the work of the same entries' turns, if it's the first lot or
// every entry has a turn. A later one could lack a pair of an earlier catalog entry.
pub proof fn covers_the_turns(
  turns: Turns,
  lot: [Suspect],
  entries: [Entry],
  from: Size,
  to: Int,
  index_bits: IndexBits,
  sketches: [Sketch],
  limits: Limits,
) {
  require from == 0 or turns.watchlist is :everything
  require has_pairs(lot, entries, from, to, index_bits, sketches, limits)
  claim turns.has_pairs(lot, entries, from, to, index_bits, sketches, limits)
}

// The pairs have every match in the run whose turn is from `from` up to `to`.
spec fn Run.has_matches(
  self,
  pairs: [Suspect],
  entries: [Entry],
  from: Int,
  to: Int,
  index_bits: IndexBits,
  limit: i16,
  turns: Turns,
) -> Bool {
  every i in 0..entries.size {
    every j in i + 1..entries.size {
      if from <= turns.of_pair(entries, index_bits, i, j) < to {
        not @is_match(i, j, limit) or pairs.has(pair_of(entries[i], entries[j], index_bits))
      }
    }
  }
}

// A due pair is within one bucket, and passes the first estimate there.
proof fn bucket_is_matched(
  run: Run,
  turns: Turns,
  pairs: [Suspect],
  all: [Entry],
  start: Int,
  end: Int,
  from: Int,
  to: Int,
  index_bits: IndexBits,
  sketches: [Sketch],
  limits: Limits,
) {
  require 0 <= start <= from <= to <= end <= all.size,
    from < end,
    is_ready(all, index_bits, sketches)
  require cell_table.is_bucket(all, index_bits, bucket_of(all[from], index_bits), start, end)
  require run.has_all(all[start..end], index_bits, sketches)
  require run.has_matches(
    pairs,
    all[start..end],
    from - start,
    to - start,
    index_bits,
    limits.product(),
    turns,
  )
  claim turns.has_pairs(pairs, all, from, to, index_bits, sketches, limits)

  prove every i in 0..all.size {
    every j in i + 1..all.size {
      if from <= turns.of_pair(all, index_bits, i, j) < to
          and is_due(all[i], all[j], index_bits, sketches, limits) {
        pairs.has(pair_of(all[i], all[j], index_bits))
      }
    }
  } by {
    passes_both(run, all[start..end], index_bits, sketches, limits, i - start, j - start)
  }
}
