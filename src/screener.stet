// The whole job, from the input's bytes to the report. It holds only the latest steps in memory.
import ./approach
import ./cell_table { CellTable }
import ./encounters { Encounters, Pair, Pass }
import ./quick_scan
import ./samples { BadLine, Sample }
import ./space
import ./step { Settings }
import ./tracks { Step, Tracks }

pub type Screener {
  settings: Settings,
  lines_read: Int = 0,
  tracks: Tracks = Tracks.new(),
  table: CellTable = CellTable.new(),
  encounters: Encounters = Encounters.new(),
}

pub data BadInput { line: Int, message: Text }

// `sampled_once` names the objects that couldn't be screened.
pub data Report { csv: Text, sampled_once: List<Text> }

pub fn Screener.new(settings: Settings) -> Screener { Screener { settings } }

// Takes the next part of the input, which has to be whole lines.
pub fn Screener.add(edit self, block: [u8]) {
  var steps = List<Step>()
  lines = read_lines(block, has_header: @lines_read == 0)
  for (line, sample) in lines.samples {
    @tracks.add(sample, edit steps) catch e {
      fail BadInput { line: @lines_read + line, message: e.message() }
    }
  }

  @lines_read += lines.count
  if lines.problem is some(problem) {
    fail BadInput { line: @lines_read, message: problem.message() }
  }

  @screen(steps)
}

// A block's samples, each with its line in the block. If there's a problem, it's on the last line
// that was counted.
data Lines { samples: List<(Int, Sample)> = [], count: Int = 0, problem: BadLine? = none }

fn read_lines(block: [u8], has_header: Bool) -> Lines {
  var lines = Lines {}, at = 0
  while at < block.size and lines.problem is none {
    lines.count += 1
    is_first = has_header and at == 0
    if not is_first and quick_scan.sample(block, at) is some((sample, next)) {
      lines.samples.push((lines.count, sample))
      at = next
      continue
    }

    (line, _) = block[at..].cut('\n')
    at += line.size + 1
    if is_first {
      if not samples.is_header(line) { lines.problem = :no_header }
    } else if not line.trim().is_empty() {
      lines.samples.push((lines.count, samples.read_sample(line))) catch e { lines.problem = e }
    }
  }

  lines
}

pub fn Screener.finish(edit self) -> Report {
  if @lines_read == 0 {
    fail BadInput { line: 1, message: BadLine.no_header.message() }
  }

  var steps = List<Step>()
  @tracks.finish(edit steps)
  @screen(steps)
  Report { csv: to_csv(@encounters.closest, @tracks.names), sampled_once: @tracks.sampled_once() }
}

fn Screener.screen(edit self, steps: [Step]) {
  for each_step in steps {
    @encounters.add_step(passes_in(each_step, @settings, edit @table))
  }
}

fn passes_in(current: Step, settings: Settings, edit table: CellTable) -> List<Pass> {
  step.find_hits(current.segments, settings, edit table).map(hit => {
    (a, b) = (current.objects[hit.first], current.objects[hit.second])
    (end_a, end_b) = (current.segments[hit.first].to, current.segments[hit.second].to)
    Pass {
      pair: Pair { lower: min(a, b), higher: max(a, b) },
      time: hit.approach.at.time(current.start, current.end),
      approach: hit.approach,
      ends_in_range: approach.is_within(end_a, end_b, settings.distance),
    }
  })
}

// The rows are sorted by time and then by name, so the order of the input's objects doesn't show.
fn to_csv(closest: [Pass], names: [Text]) -> Text {
  var rows = closest.map(pass => {
    (a, b) = (names[pass.pair.lower][..], names[pass.pair.higher][..])
    (pass.time, if a < b { (a, b) } else { (b, a) }, pass.approach.miss())
  })

  rows.sort()

  var csv = "time,first,second,miss_km\n"
  for (time, (first, second), miss) in rows {
    csv.add("{space.format(time)},{first},{second},{space.format(miss)}\n")
  }

  csv
}
