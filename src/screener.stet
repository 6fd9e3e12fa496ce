// The whole job, from the input's bytes to the report. It holds only the latest steps in memory.
import parallel
import ./approach
import ./cell_table { CellTable }
import ./encounters { Encounters, Pair, Pass }
import ./quick_scan
import ./samples { BadLine, Sample }
import ./space
import ./step { Settings }
import ./tracks { Step, Tracks }

// Steps wait in `pending` until there's one for each worker.
pub type Screener {
  settings: Settings,
  lines_read: Int = 0,
  tracks: Tracks = Tracks.new(),
  pending: List<Step> = [],
  workers: List<Worker>,
  encounters: Encounters = Encounters.new(),
}

// One thread's table, which it uses for step after step, and the passes of each step in its share.
data Worker { table: CellTable = CellTable.new(), passes: List<List<Pass>> = [] }

pub data BadInput { line: Int, message: Text }

// `sampled_once` names the objects that couldn't be screened.
pub data Report { csv: Text, sampled_once: List<Text> }

pub fn Screener.new(settings: Settings, threads: Size) -> Screener {
  require threads > 0

  Screener { settings, workers: List.filled(threads, Worker {}) }
}

// Takes the next blocks of the input, each of which has to be whole lines.
pub fn Screener.add(edit self, blocks: [List<u8>]) {
  is_start = @lines_read == 0
  parsed =
    parallel.filled_by(blocks.size, i => read_lines(blocks[i], has_header: is_start and i == 0))
  for lines in parsed { @add_lines(lines) }
  @screen(@pending.size.round_down(@workers.size))
}

fn Screener.add_lines(edit self, lines: Lines) {
  for (line, sample) in lines.samples {
    @tracks.add(sample, edit @pending) catch e {
      fail BadInput { line: @lines_read + line, message: e.message() }
    }
  }

  @lines_read += lines.count
  if lines.problem is some(problem) {
    fail BadInput { line: @lines_read, message: problem.message() }
  }
}

// A block's samples, each with its line in the block. If there's a problem, it's on the last line
// that was counted.
data Lines { samples: List<(Int, Sample)> = [], count: Int = 0, problem: BadLine? = none }

fn read_lines(block: [u8], has_header: Bool) -> Lines {
  var lines = Lines {}, at = 0
  while at < block.size and lines.problem is none {
    lines.count += 1
    is_first = has_header and at == 0
    if not is_first and quick_scan.sample(block, at) is some((sample, next)) {
      lines.samples.push((lines.count, sample))
      at = next
      continue
    }

    (line, _) = block[at..].cut('\n')
    at += line.size + 1
    if is_first {
      if not samples.is_header(line) { lines.problem = :no_header }
    } else if not line.trim().is_empty() {
      lines.samples.push((lines.count, samples.read_sample(line))) catch e { lines.problem = e }
    }
  }

  lines
}

pub fn Screener.finish(edit self) -> Report {
  if @lines_read == 0 {
    fail BadInput { line: 1, message: BadLine.no_header.message() }
  }

  @tracks.finish(edit @pending)
  @screen(@pending.size)
  Report { csv: to_csv(@encounters.closest, @tracks.names), sampled_once: @tracks.sampled_once() }
}

// Screens the first `count` pending steps. They're dealt to the workers in turn, and joined in
// order.
fn Screener.screen(edit self, count: Size) {
  steps = @pending[..count]
  threads = @workers.size
  settings = @settings
  @workers.parallel_each((first, edit worker) => {
    worker.passes.clear()
    for at in first..count by threads {
      worker.passes.push(passes_in(steps[at], settings, edit worker.table))
    }
  })

  for at in 0..count {
    @encounters.add_step(@workers[at % threads].passes[at / threads])
  }

  @pending.remove_range(0, count)
}

fn passes_in(current: Step, settings: Settings, edit table: CellTable) -> List<Pass> {
  step.find_hits(current.segments, settings, edit table).map(hit => {
    (a, b) = (current.objects[hit.first], current.objects[hit.second])
    (end_a, end_b) = (current.segments[hit.first].to, current.segments[hit.second].to)
    Pass {
      pair: Pair { lower: min(a, b), higher: max(a, b) },
      time: hit.approach.at.time(current.start, current.end),
      approach: hit.approach,
      ends_in_range: approach.is_within(end_a, end_b, settings.distance),
    }
  })
}

// The rows are sorted by time and then by name, so the order of the input's objects doesn't show.
fn to_csv(closest: [Pass], names: [Text]) -> Text {
  var rows = closest.map(pass => {
    (a, b) = (names[pass.pair.lower][..], names[pass.pair.higher][..])
    (pass.time, if a < b { (a, b) } else { (b, a) }, pass.approach.miss())
  })

  rows.sort()

  var csv = "time,first,second,miss_km\n"
  for (time, (first, second), miss) in rows {
    csv.add("{space.format(time)},{first},{second},{space.format(miss)}\n")
  }

  csv
}
