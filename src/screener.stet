// Screens a run of the input's lines, on one thread. It holds only the latest step in memory.
import ./batch_scan { Batch }
import ./finder { Finder }
import ./quick_scan
import ./samples { BadLine, Sample }
import ./step { Settings }
import ./tracks { BadSample, Roster, Tracks }

pub type Screener {
  needs_header: Bool,
  lines_read: Int = 0,
  batch: Batch = Batch.new(),
  tracks: Tracks,
  finder: Finder,
}

pub data BadInput { line: Int, message: Text }

pub data Findings { roster: Roster, found: finder.Found }

pub fn Screener.new(settings: Settings, has_header: Bool) -> Screener {
  Screener { needs_header: has_header, tracks: Tracks.new(), finder: Finder.new(settings) }
}

// Takes the next block of the input, which has to be whole lines.
pub fn Screener.add(edit self, block: [u8]) {
  @add_lines(block) catch e {
    message = match e {
      BadLine(problem) => problem.message()
      BadSample(problem) => problem.message()
    }

    fail BadInput { line: @lines_read + 1, message }
  }
}

fn Screener.add_lines(edit self, block: [u8]) {
  var at = 0
  while at < block.size {
    @batch.scan(block, at)
    var line = 0
    while line < @batch.count {
      count = @add_run(block, line)
      line += count
      @lines_read += count
    }

    at = @batch.start(line)
    if line == 0 {
      at = @add_line(block, at)
      @lines_read += 1
    }
  }
}

// Adds one of the batch's lines, and any after it that have the same time and the expected objects.
// Returns how many it added.
fn Screener.add_run(edit self, block: [u8], line: Size) -> Size {
  start = @batch.start(line)
  if not @needs_header
      and @batch.head(block, line) is some(head)
      and quick_scan.time_prefix(block, start) is some((time, size))
      and head.slice(size, head.size) is some(name)
      and not name.has(',') {
    @tracks.advance_to(time, step => @finder.add(step))
    count =
      @batch.count_expected(block, line, head[..size], @tracks.names, @tracks.expected_objects())
    added = if count > 0 { @tracks.add_expected(count, @batch.positions, line) } else { 0 }
    if added > 0 { return added }

    @tracks.add(name.trim(), @batch.positions.point(line))
  } else {
    _ = @add_line(block, start)
  }

  1
}

// Returns where the next line starts.
fn Screener.add_line(edit self, block: [u8], start: Int) -> Int {
  if not @needs_header and quick_scan.sample(block, start) is some((sample, next)) {
    @add_sample(sample)
    return next
  }

  (line, _) = block[start..].cut('\n')
  if @needs_header {
    if not samples.is_header(line) { fail BadLine.no_header }
    @needs_header = false
  } else if not line.trim().is_empty() {
    @add_sample(samples.read_sample(line))
  }

  start + line.size + 1
}

fn Screener.add_sample(edit self, sample: Sample) {
  @tracks.advance_to(sample.time, step => @finder.add(step))
  @tracks.add(sample.name, sample.position)
}

pub fn Screener.finish(take self) -> Findings {
  if @needs_header {
    fail BadInput { line: 1, message: BadLine.no_header.message() }
  }

  roster = (take @tracks).finish(step => @finder.add(step))
  Findings { roster, found: @finder.found }
}
