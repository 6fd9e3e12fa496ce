// Screens a run of the input's lines, on one thread. It holds only the latest step in memory.
import ./approach
import ./cell_table { CellTable }
import ./encounters { Encounters, Pair, Pass }
import ./quick_scan
import ./rows { Row }
import ./samples { BadLine }
import ./step { Settings }
import ./tracks { BadSample, Step, Tracks }

pub type Screener {
  settings: Settings,
  needs_header: Bool,
  lines_read: Int = 0,
  tracks: Tracks = Tracks.new(),
  pending: List<Step> = [],
  table: CellTable = CellTable.new(),
  encounters: Encounters = Encounters.new(),
  opening: Size? = none,
  rows: List<Row> = [],
}

pub data BadInput { line: Int, message: Text }

// `unsettled` has the encounters that may reach beyond these lines, beginning with the `opening`
// ones of the first step. `rows` has all the others.
pub data Findings { tracks: Tracks, rows: List<Row>, unsettled: Encounters, opening: Size }

pub fn Screener.new(settings: Settings, has_header: Bool) -> Screener {
  Screener { settings, needs_header: has_header }
}

// Takes the next block of the input, which has to be whole lines.
pub fn Screener.add(edit self, block: [u8]) {
  var at = 0
  while at < block.size {
    @lines_read += 1
    at = @add_line(block, at) catch e {
      message = match e {
        BadLine(problem) => problem.message()
        BadSample(problem) => problem.message()
      }

      fail BadInput { line: @lines_read, message }
    }

    @screen_pending()
  }
}

// Returns where the next line starts.
fn Screener.add_line(edit self, block: [u8], start: Int) -> Int {
  if not @needs_header and quick_scan.sample(block, start) is some((sample, next)) {
    @tracks.add(sample, edit @pending)
    return next
  }

  (line, _) = block[start..].cut('\n')
  if @needs_header {
    if not samples.is_header(line) { fail BadLine.no_header }
    @needs_header = false
  } else if not line.trim().is_empty() {
    @tracks.add(samples.read_sample(line), edit @pending)
  }

  start + line.size + 1
}

pub fn Screener.finish(take self) -> Findings {
  if @needs_header {
    fail BadInput { line: 1, message: BadLine.no_header.message() }
  }

  @tracks.finish(edit @pending)
  @screen_pending()
  Findings { tracks: @tracks, rows: @rows, unsettled: @encounters, opening: @opening else 0 }
}

fn Screener.screen_pending(edit self) {
  current = @pending.pop() else return
  @encounters.add_step(passes_in(current, @settings, edit @table))
  opening = @opening else @encounters.closest.size
  @opening = opening
  for pass in @encounters.take_finished(opening) { @rows.push(Row.of(pass)) }
}

fn passes_in(current: Step, settings: Settings, edit table: CellTable) -> List<Pass> {
  step.find_hits(current.segments, settings, edit table).map(hit => {
    (a, b) = (current.objects[hit.first], current.objects[hit.second])
    (end_a, end_b) = (current.segments[hit.first].to, current.segments[hit.second].to)
    Pass {
      pair: Pair.of(a, b),
      time: hit.approach.at.time(current.start, current.end),
      approach: hit.approach,
      ends_in_range: approach.is_within(end_a, end_b, settings.distance),
    }
  })
}
