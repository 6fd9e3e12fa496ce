// The warnings: which ones a run gets, their order and their words. None changes a row or the exit
// code.
import system
import ./coverage { Coverage }
import ./fit { Knot, Track }
import ./fleet { Fleet }
import ./names { Names }
import ./report { Report }
import ./space { Period, Time, format }

// If the intervals beside a sample differ by more, the fit can turn a small error into a large one.
const most_interval_ratio = 100

// Objects go by their numbers in the report, where the fleet's keep their own.
pub type Warning =
  | sampled_once(object: u32)                  // A catalog object has no path.
  | shortfall(object: u32, screened: Period?)  // A fleet object missed some of the steps, or all.
  | gap(Period)                                // A step of the catalog is too long.
  | uneven(object: u32, time: Time)            // A fleet object's fit may be far off.

spec fn Warning.is_shortfall(self, object: Int, screened: Period?) -> Bool {
  self is :shortfall(own, period) and own == object and period == screened
}

spec fn Warning.is_uneven(self, object: Int) -> Bool { self is :uneven(own, _) and own == object }

// All of a run's warnings, in the order in which the user gets them.
pub fn of(report: Report, fleet: Frozen<Fleet>?) -> List<Warning> {
  // Sampling that's beyond the limits always has its warning.
  claim every gap in report.timeline.gaps { result.has(:gap(gap)) }
  claim if fleet is some(own) {
    every object, track in own.tracks {
      result.count(warning => warning.is_uneven(object))
        == Int(first_uneven(track.knots) is not none)
    }
  }

  var all = single_samples(report.has_path)
  if report.coverage is some(coverage) { all.append(shortfalls(coverage, report.names())) }
  all.append(gaps(report.timeline.gaps))
  if fleet is some(own) { all.append(uneven_objects(own.tracks, report.names())) }
  all
}

// Writes a line for each to standard error. One that can't be written is lost.
pub fn send(all: [Warning], names: Names) {
  claim Log.line.calls.size == all.size

  for warning in all { Log.line(warning.in_words(names)) }
}

const prefix: LogLine = "close-pass: warning:"

// A LogLine puts quotes around any text in it that isn't one plain word. The warning of a single
// sample is written straight into one, which is why its name alone may get quotes. The others go
// through `verbatim`, so the fleet's names are given as they are.
pub fn Warning.in_words(self, names: Names) -> LogLine {
  match self {
    :sampled_once(object) =>
      "{prefix} {names.text(object)} has only one sample, so it wasn't screened"
    :shortfall(object, none) =>
      verbatim("{names.text(object)} covers no step of the catalog, so it wasn't screened")
    :shortfall(object, some(Period { start, end })) =>
      verbatim("{names.text(object)} was only screened from {format(start)} to {format(end)}")
    :gap(Period { start, end }) =>
      verbatim("no samples between {format(start)} and {format(end)}, so encounters may be missed")
    :uneven(object, time) => {
      name = names.text(object)
      verbatim("{name} has very uneven samples at {format(time)}, so its fit may be far off")
    }
  }
}

fn verbatim(message: Str) -> LogLine { "{prefix} {system.unquoted_line(message)}" }

// They're in the order in which the objects first appear.
fn single_samples(has_path: [Bool]) -> List<Warning> {
  claim every warning in result { warning is :sampled_once(_) }

  var found = List<Warning>()
  for object, own in has_path {
    if not own { found.push(:sampled_once(u32(object))) }
  }

  found
}

// They're in byte order of the names.
fn shortfalls(coverage: Coverage, names: Names) -> List<Warning> {
  claim every warning in result { warning is :shortfall(_, _) }

  // Each object is here once, unless it was screened from the catalog's first time to its last.
  claim every object, period in coverage.objects {
    result.count(warning => warning.is_shortfall(object, period)) == Int(period != coverage.catalog)
  }

  var found = List<Warning>()
  for object, screened in coverage.objects {
    invariant every other, period in coverage.objects {
      found.count(warning => warning.is_shortfall(other, period))
        == Int(other < object and period != coverage.catalog)
    }

    if screened != coverage.catalog { found.push(:shortfall(u32(object), screened)) }
  }

  found.sort_by(warning => warning.name(names))
  found
}

// They're in order of time.
fn gaps(steps: [Period]) -> List<Warning> {
  claim result.size == steps.size and every at, step in steps { result[at] == :gap(step) }

  steps.map(step => Warning.gap(step))
}

// They're in byte order of the names.
fn uneven_objects(tracks: [Track], names: Names) -> List<Warning> {
  claim every object, track in tracks {
    result.count(warning => warning.is_uneven(object)) == Int(first_uneven(track.knots) is not none)
  }

  claim every warning in result {
    warning is :uneven(object, time)
      and tracks.get(object) is some(track)
      and first_uneven(track.knots) == time
  }

  var found = List<Warning>()
  for object, track in tracks {
    invariant every other, own in tracks {
      found.count(warning => warning.is_uneven(other))
        == Int(other < object and first_uneven(own.knots) is not none)
    }

    if first_uneven(track.knots) is some(time) { found.push(:uneven(u32(object), time)) }
  }

  found.sort_by(warning => warning.name(names))
  found
}

// The name of the object that it's about. A gap has none.
fn Warning.name(self, names: Names) -> [u8] {
  match self {
    :sampled_once(object) | :shortfall(object, _) | :uneven(object, _) => names.name(object)
    :gap(_) => ""
  }
}

// The intervals before and after this sample differ by a factor of more than 100.
spec fn is_uneven_at(knots: [Knot], at: Int) -> Bool {
  0 < at < knots.size - 1
    and (knots[at].time - knots[at - 1].time > 100 * (knots[at + 1].time - knots[at].time)
      or knots[at + 1].time - knots[at].time > 100 * (knots[at].time - knots[at - 1].time))
}

// The time of the earliest such sample.
fn first_uneven(knots: [Knot]) -> Time? {
  claim if result is some(time) {
    any at, knot in knots {
      knot.time == time
        and is_uneven_at(knots, at)
        and every earlier in 0..at { not is_uneven_at(knots, earlier) }
    }
  } else {
    every at in 0..knots.size { not is_uneven_at(knots, at) }
  }

  for at in 1..knots.size - 1 {
    (before, after) = (knots[at].time - knots[at - 1].time, knots[at + 1].time - knots[at].time)
    if max(before, after) > most_interval_ratio * min(before, after) { return knots[at].time }
  }

  none
}
