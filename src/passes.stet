// Gives the exact test to the pairs of one step that may be close.
import ./approach { AnyInstant, come_within, is_closest_at, is_nearest_time, separation }
import ./encounters { Pair, Pass }
import ./quick_approach
import ./rows { Row }
import ./sieve { Suspect }
import ./space { Distance, Segment, Time }
import ./tracks { Step }
import ./watchlist { Watchlist }

part proofs/passes

// One step's passes. One that's out of range at both samples is a whole encounter, so it needs no
// joining.
pub data Passes { whole: List<Row> = [], joinable: List<Pass> = [] }

// These are the passes that comparing every wanted pair of the step's segments would find, once
// each.
pub spec fn Passes.are_those_of(
  self,
  step: Step,
  distance: Distance,
  watchlist: Watchlist,
) -> Bool {
  opaque

  @are_true(step, distance) and every j in 0..step.objects.size {
    every i in 0..j {
      @count_for(step.objects[i], step.objects[j]) == Int(
        watchlist.wants(step.objects[i], step.objects[j])
          and come_within(step.path(i), step.path(j), distance)
      )
    }
  }
}

// How many of the passes are those of these two objects.
pub spec fn Passes.count_for(self, a: u32, b: u32) -> Int {
  @whole.count(row => row.a == min(a, b) and row.b == max(a, b))
    + @joinable.count(pass => pass.pair.lower == min(a, b) and pass.pair.higher == max(a, b))
}

pub spec fn Passes.goes_on(self, pair: Pair) -> Bool {
  any pass in @joinable { pass.pair == pair and pass.ends_in_range }
}

// Each pass is that of two of the step's objects.
pub spec fn Passes.are_true(self, step: Step, distance: Distance) -> Bool {
  (every row in @whole {
    any suspect: Suspect {
      is_in(step, suspect) and flight_of(step, suspect).has_encounter(row, distance)
    }
  })
    and every pass in @joinable {
      any suspect: Suspect {
        is_in(step, suspect) and flight_of(step, suspect).has_pass(pass, distance)
      }
    }
}

pub simd fn Passes.of(step: Step, suspects: [Suspect], distance: Distance) -> Passes {
  claim result.are_true(step, distance)

  // A suspect has one pass if it comes within range, and otherwise none.
  claim every j in 0..step.objects.size {
    every i in 0..j {
      result.count_for(step.objects[i], step.objects[j])
        == expected_count(step, suspects, i, j, distance)
    }
  }

  var passes = Passes {}
  for at, suspect in suspects {
    invariant passes.are_true(step, distance)
    invariant every j in 0..step.objects.size {
      every i in 0..j {
        passes.count_for(step.objects[i], step.objects[j])
          == expected_count(step, suspects[..at], i, j, distance)
      }
    }

    if suspects.get(at + 2) is some(soon) {
      step.prefetch(soon.first)
      step.prefetch(soon.second)
    }

    proof approach.either_way_round(step.path(suspect.first), step.path(suspect.second), distance)
    match take Flight.of(step, suspect).outcome(distance) {
      :apart => {}
      :whole(row) => passes.whole.push(row)
      :joinable(pass) => passes.joinable.push(pass)
    }
  }

  passes
}

pub fn is_close(step: Step, suspect: Suspect, distance: Distance) -> Bool {
  claim result == come_within(step.path(suspect.first), step.path(suspect.second), distance)

  Flight.of(step, suspect).outcome(distance) is not :apart
}

pub spec fn expected_count(
  step: Step,
  suspects: [Suspect],
  i: Int,
  j: Int,
  distance: Distance,
) -> Int {
  if come_within(step.path(i), step.path(j), distance) {
    suspects.count(suspect => suspect.is_of(i, j))
  } else {
    0
  }
}

// Two objects during a step.
pub data Flight { pair: Pair, a: Segment, b: Segment, start: Time, end: Time }

pub spec fn is_in(step: Step, suspect: Suspect) -> Bool {
  suspect.first < step.objects.size
    and suspect.second < step.objects.size
    and suspect.first != suspect.second
}

pub spec fn pair_of(step: Step, i: Int, j: Int) -> Pair {
  require 0 <= i < step.objects.size, 0 <= j < step.objects.size, i != j

  Pair {
    lower: min(step.objects[i], step.objects[j]),
    higher: max(step.objects[i], step.objects[j]),
  }
}

pub spec fn flight_of(step: Step, suspect: Suspect) -> Flight {
  require is_in(step, suspect)

  Flight {
    pair: pair_of(step, suspect.first, suspect.second),
    a: step.path(suspect.first),
    b: step.path(suspect.second),
    start: step.start,
    end: step.end,
  }
}

inline fn Flight.of(step: Step, suspect: Suspect) -> Flight {
  claim is_in(step, suspect) and result == flight_of(step, suspect)

  Flight {
    pair: Pair.of(step.objects[suspect.first], step.objects[suspect.second]),
    a: step.segment(suspect.first),
    b: step.segment(suspect.second),
    start: step.start,
    end: step.end,
  }
}

type Outcome = apart | whole(Row) | joinable(Pass)

pub spec fn Flight.starts_in_range(self, distance: Distance) -> Bool {
  separation(@a, @b, 0, 1) <= distance * distance
}

pub spec fn Flight.ends_in_range(self, distance: Distance) -> Bool {
  separation(@a, @b, 1, 1) <= distance * distance
}

// The pass is at the first of the closest moments, and says rightly whether it ends in range.
pub spec fn Flight.has_pass(self, pass: Pass, distance: Distance) -> Bool {
  opaque

  come_within(@a, @b, distance)
    and pass.pair == @pair
    and approach.is_closest(@a, @b, pass.approach)
    and is_nearest_time(pass.time, @start, @end, pass.approach.at.elapsed, pass.approach.at.whole)
    and pass.ends_in_range == @ends_in_range(distance)
}

spec data Closest { at: AnyInstant, square: Int }

// The objects come into range and leave it between the samples, and this is their row.
pub spec fn Flight.has_encounter(self, row: Row, distance: Distance) -> Bool {
  opaque

  come_within(@a, @b, distance)
    and not @starts_in_range(distance)
    and not @ends_in_range(distance)
    and row.a == @pair.lower
    and row.b == @pair.higher
    and any closest: Closest { @is_rounded_to(closest, row) }
}

spec fn Flight.is_rounded_to(self, closest: Closest, row: Row) -> Bool {
  closest.at.is_in_step()
    and is_closest_at(@a, @b, closest.at.elapsed, closest.at.whole, closest.square)
    and is_nearest_time(row.time, @start, @end, closest.at.elapsed, closest.at.whole)
    and approach.is_nearest_root(row.miss, closest.square, closest.at.whole)
}

inline fn Flight.outcome(self, distance: Distance) -> Outcome {
  claim (result is :apart) == (not come_within(@a, @b, distance))
  claim if result is :whole(row) { @has_encounter(row, distance) }
  claim if result is :joinable(pass) { @has_pass(pass, distance) }

  ends_in_range = approach.is_within(@a.to, @b.to, distance)
  quick = quick_approach.closest(@a, @b) else {
    plain = approach.close_pass(@a, @b, distance) else return :apart
    return :joinable(Pass(@pair, plain.at.time(@start, @end), plain.miss(), plain, ends_in_range))
  }

  proof approach.closest_decides(@a, @b, quick.elapsed, quick.whole, quick.scaled_square, distance)
  if not quick.is_within(distance) { return :apart }

  (time, miss) = (quick.time(@start, @end), quick.miss())
  if ends_in_range or approach.is_within(@a.from, @b.from, distance) {
    return :joinable(Pass(@pair, time, miss, quick.widen(), ends_in_range))
  }

  row = Row { time, a: @pair.lower, b: @pair.higher, miss }
  spec at = AnyInstant { elapsed: quick.elapsed, whole: quick.whole }
  prove @is_rounded_to(Closest { at, square: quick.scaled_square }, row)
  :whole(row)
}
