// Gives the exact test to the pairs of one step that may be close.
import ./approach { AnyInstant, come_within, is_closest_at, is_nearest_time, separation }
import ./encounters { Pair, Pass }
import ./quick_approach
import ./rows { Row }
import ./space { Distance, Segment, Time }

// Two objects during a step.
pub data Flight { pair: Pair, a: Segment, b: Segment, start: Time, end: Time }

// A pass that's out of range at both samples is a whole encounter, so it needs no joining.
pub type Outcome = apart | whole(Row) | joinable(Pass)

pub spec fn Flight.starts_in_range(self, distance: Distance) -> Bool {
  separation(@a, @b, 0, 1) <= distance * distance
}

pub spec fn Flight.ends_in_range(self, distance: Distance) -> Bool {
  separation(@a, @b, 1, 1) <= distance * distance
}

// The pass is at the first of the closest moments, and says rightly whether it ends in range.
pub spec fn Flight.has_pass(self, pass: Pass, distance: Distance) -> Bool {
  opaque

  come_within(@a, @b, distance)
    and pass.pair == @pair
    and approach.is_closest(@a, @b, pass.approach)
    and is_nearest_time(pass.time, @start, @end, pass.approach.at.elapsed, pass.approach.at.whole)
    and pass.ends_in_range == @ends_in_range(distance)
}

spec data Closest { at: AnyInstant, square: Int }

// The objects come into range and leave it between the samples, and this is their row.
pub spec fn Flight.has_encounter(self, row: Row, distance: Distance) -> Bool {
  opaque

  come_within(@a, @b, distance)
    and not @starts_in_range(distance)
    and not @ends_in_range(distance)
    and row.a == @pair.lower
    and row.b == @pair.higher
    and any closest: Closest { @is_rounded_to(closest, row) }
}

spec fn Flight.is_rounded_to(self, closest: Closest, row: Row) -> Bool {
  closest.at.is_in_step()
    and is_closest_at(@a, @b, closest.at.elapsed, closest.at.whole, closest.square)
    and is_nearest_time(row.time, @start, @end, closest.at.elapsed, closest.at.whole)
    and approach.is_nearest_root(row.miss, closest.square, closest.at.whole)
}

pub inline fn Flight.outcome(self, distance: Distance) -> Outcome {
  claim (result is :apart) == (not come_within(@a, @b, distance))
  claim if result is :whole(row) { @has_encounter(row, distance) }
  claim if result is :joinable(pass) { @has_pass(pass, distance) }

  ends_in_range = approach.is_within(@a.to, @b.to, distance)
  quick = quick_approach.closest(@a, @b) else {
    plain = approach.close_pass(@a, @b, distance) else return :apart
    return :joinable(Pass(@pair, plain.at.time(@start, @end), plain.miss(), plain, ends_in_range))
  }

  proof approach.closest_decides(@a, @b, quick.elapsed, quick.whole, quick.scaled_square, distance)
  if not quick.is_within(distance) { return :apart }

  (time, miss) = (quick.time(@start, @end), quick.miss())
  if ends_in_range or approach.is_within(@a.from, @b.from, distance) {
    return :joinable(Pass(@pair, time, miss, quick.widen(), ends_in_range))
  }

  row = Row { time, a: @pair.lower, b: @pair.higher, miss }
  spec at = AnyInstant { elapsed: quick.elapsed, whole: quick.whole }
  prove @is_rounded_to(Closest { at, square: quick.scaled_square }, row)
  :whole(row)
}
