// The pairs that get the exact test in one step. The sieve finds a pair once for each cell that it
// shares, and it's only kept the first time.
import ./approach { come_within }
import ./passes { is_close }
import ./sieve { Suspect }
import ./space { Distance }
import ./tracks { Step }

// It's reused at each step.
pub type Shortlist { pub readonly pairs: List<Suspect> = [], seen: Set<u64> = Set() }
  claim is_index(@seen, @pairs)

// `pairs` has each pair once at most, and `seen` has their keys.
spec fn is_index(seen: Set<u64>, pairs: [Suspect]) -> Bool {
  every i: u32 {
    every j: u32 {
      pairs.count(suspect => suspect.is_of(i, j)) == Int(seen.has(key(i, j)))
    }
  }
}

pub fn Shortlist.new() -> Shortlist { Shortlist {} }

pub spec fn Shortlist.has(self, pair: Suspect) -> Bool {
  @pairs.any(suspect => suspect.is_of(pair.first, pair.second))
}

// It has what it had, and any other pair is from the lot.
pub spec fn Shortlist.grew_from(self, earlier: Shortlist, lot: [Suspect]) -> Bool {
  earlier.pairs.is_prefix_of(@pairs)
    and every pair in @pairs { earlier.pairs.has(pair) or lot.has(pair) }
}

pub fn Shortlist.add_all(edit self, lot: [Suspect]) {
  claim @grew_from(old self, lot) and every pair in lot { @has(pair) }

  for pair in lot { @add(pair) }
}

// Adds just the pairs that come within the distance.
pub fn Shortlist.add_close(edit self, lot: [Suspect], step: Step, distance: Distance) {
  claim @grew_from(old self, lot)
  claim every pair in lot {
    @has(pair) or not come_within(step.path(pair.first), step.path(pair.second), distance)
  }

  for pair in lot {
    // The exact test is slow, so a repeat is spared it.
    if not @has_seen(pair) and is_close(step, pair, distance) { @add(pair) }
  }
}

inline fn Shortlist.add(edit self, pair: Suspect) {
  claim @has(pair) and (@pairs == old @pairs or @pairs == old @pairs + [pair])

  if @seen.add(key(pair.first, pair.second)) { @pairs.push(pair) }
  prove @pairs.count(suspect => suspect.is_of(pair.first, pair.second)) == 1
}

inline fn Shortlist.has_seen(self, pair: Suspect) -> Bool {
  claim result == @has(pair)

  prove @pairs.count(suspect => suspect.is_of(pair.first, pair.second))
    == Int(@seen.has(key(pair.first, pair.second)))
  @seen.has(key(pair.first, pair.second))
}

pub fn Shortlist.clear(edit self) {
  claim @pairs.is_empty()

  @pairs.clear()
  @seen.clear()
}

inline fn key(a: u32, b: u32) -> u64 { u64(min(a, b)) * (1 << 32) + max(a, b) }
