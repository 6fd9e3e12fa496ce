part of passes

// A wanted pair that's in range at the step's end has a pass that says so, and no other pair has.
pub proof fn ends_are_marked(
  passes: Passes,
  step: Step,
  distance: Distance,
  watchlist: Watchlist,
  i: Int,
  j: Int,
) {
  require passes.are_those_of(step, distance, watchlist), 0 <= i < j < step.objects.size

  spec ends_in_range = separation(step.path(i), step.path(j), 1, 1) <= distance * distance
  spec wanted = watchlist.wants(step.objects[i], step.objects[j])
  claim passes.goes_on(pair_of(step, i, j)) == (wanted and ends_in_range)

  (a, b, pair) = (step.path(i), step.path(j), pair_of(step, i, j))
  prove every suspect: Suspect {
    if is_in(step, suspect) and flight_of(step, suspect).pair == pair {
      flight_of(step, suspect).ends_in_range(distance) == ends_in_range
    }
  }

  prove every pass in passes.joinable { pass.pair != pair or pass.ends_in_range == ends_in_range }
  if wanted and ends_in_range {
    prove come_within(a, b, distance)
    prove every row in passes.whole { row.a != pair.lower or row.b != pair.higher }
    prove any pass in passes.joinable { pass.pair == pair }
  }
}
