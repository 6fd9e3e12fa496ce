part of passes

// A wanted pair that's in range at the step's end has a pass that says so, if the portion has that
// end. No other pair has.
pub proof fn ends_are_marked(
  passes: Passes,
  step: Step,
  portion: Portion,
  distance: Distance,
  fleet_size: Size?,
  i: Int,
  j: Int,
) {
  require passes.are_those_of(step, portion, distance, fleet_size), 0 <= i < j < step.objects.size

  spec ends_in_range = portion.last == portion.whole
    and separation(step.path(i), step.path(j), 1, 1) <= distance * distance
  spec wanted = is_wanted(step.objects[i], step.objects[j], fleet_size) and not portion.is_empty()
  claim passes.goes_on(pair_of(step, i, j)) == (wanted and ends_in_range)

  (a, b, pair) = (step.path(i), step.path(j), pair_of(step, i, j))
  prove every suspect: Suspect {
    if is_in(step, suspect) and flight_of(step, portion, suspect).pair == pair {
      flight_of(step, portion, suspect).ends_in_range(distance) == ends_in_range
    }
  }

  prove every pass in passes.joinable { pass.pair != pair or pass.ends_in_range == ends_in_range }
  if wanted and ends_in_range {
    prove portion.has_meeting(a, b, distance)
    prove every row in passes.whole { row.a != pair.lower or row.b != pair.higher }
    prove any pass in passes.joinable { pass.pair == pair }
  }
}

// A portion's ends are whole microseconds, so rounding never takes a time out of it.
pub proof fn times_are_within(passes: Passes, step: Step, portion: Portion, distance: Distance) {
  require passes.are_true(step, portion, distance), portion.whole == step.end - step.start
  claim every row in passes.whole { portion.first <= row.time - step.start <= portion.last }
  claim every pass in passes.joinable { portion.first <= pass.time - step.start <= portion.last }

  prove every time: Int {
    every at: AnyInstant {
      if portion.has(at) and is_nearest_time(time, step.start, step.end, at.elapsed, at.whole) {
        portion.first <= time - step.start <= portion.last
      }
    }
  }
}
