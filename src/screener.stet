// The whole job, from the input's bytes to the report. It holds only the latest steps in memory.
import ./approach
import ./cell_table { CellTable }
import ./encounters { Encounters, Pair, Pass }
import ./samples
import ./space
import ./step { Settings }
import ./tracks { Step, Tracks }

pub type Screener {
  settings: Settings,
  lines_read: Int = 0,
  tracks: Tracks = Tracks.new(),
  table: CellTable = CellTable.new(),
  encounters: Encounters = Encounters.new(),
}

pub data BadInput { line: Int, message: Text }

// `sampled_once` names the objects that couldn't be screened.
pub data Report { csv: Text, sampled_once: List<Text> }

pub fn Screener.new(settings: Settings) -> Screener { Screener { settings } }

// Takes the next part of the input, which has to be whole lines.
pub fn Screener.add(edit self, block: [u8]) {
  var steps = List<Step>()
  for line in (block.strip_suffix("\n") else block).split('\n') {
    @lines_read += 1
    if @lines_read == 1 {
      if not samples.is_header(line) { fail no_header() }
    } else if not line.trim().is_empty() {
      sample = samples.read_sample(line) catch e {
        fail BadInput { line: @lines_read, message: e.message() }
      }

      @tracks.add(sample, edit steps) catch e {
        fail BadInput { line: @lines_read, message: e.message() }
      }
    }
  }

  @screen(steps)
}

pub fn Screener.finish(edit self) -> Report {
  if @lines_read == 0 { fail no_header() }

  var steps = List<Step>()
  @tracks.finish(edit steps)
  @screen(steps)
  Report { csv: to_csv(@encounters.closest, @tracks.names), sampled_once: @tracks.sampled_once() }
}

fn no_header() -> BadInput {
  BadInput { line: 1, message: "expected the header {samples.header}" }
}

fn Screener.screen(edit self, steps: [Step]) {
  for each_step in steps {
    @encounters.add_step(passes_in(each_step, @settings, edit @table))
  }
}

fn passes_in(current: Step, settings: Settings, edit table: CellTable) -> List<Pass> {
  step.find_hits(current.segments, settings, edit table).map(hit => {
    (a, b) = (current.objects[hit.first], current.objects[hit.second])
    (end_a, end_b) = (current.segments[hit.first].to, current.segments[hit.second].to)
    Pass {
      pair: Pair { lower: min(a, b), higher: max(a, b) },
      time: hit.approach.at.time(current.start, current.end),
      approach: hit.approach,
      ends_in_range: approach.is_within(end_a, end_b, settings.distance),
    }
  })
}

// The rows are sorted by time and then by name, so the order of the input's objects doesn't show.
fn to_csv(closest: [Pass], names: [Text]) -> Text {
  var rows = closest.map(pass => {
    (a, b) = (names[pass.pair.lower][..], names[pass.pair.higher][..])
    (pass.time, if a < b { (a, b) } else { (b, a) }, pass.approach.miss())
  })

  rows.sort()

  var csv = "time,first,second,miss_km\n"
  for (time, (first, second), miss) in rows {
    csv.add("{space.format(time)},{first},{second},{space.format(miss)}\n")
  }

  csv
}
