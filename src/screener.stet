// Screens a run of the input's lines, on one thread. It holds only the latest step in memory.
import ./batch_scan { Batch }
import ./coverage { Coverage }
import ./finder { Finder }
import ./lines { BadInput, whole_lines_size }
import ./overlay { BadFit, Overlay }
import ./quick_scan
import ./samples { BadLine, BadSample, Sample }
import ./space { Time }
import ./step { Settings }
import ./tracks { Roster, Step, Tracks }

pub type Screener {
  needs_header: Bool,
  lines_read: Int = 0,
  batch: Batch = Batch.new(),
  tracks: Tracks,
  overlay: Overlay?,
  finder: Finder,
}

pub data Findings { roster: Roster, found: finder.Found, coverage: Coverage? }

pub fn Screener.new(settings: Settings, has_header: Bool) -> Screener {
  Screener {
    needs_header: has_header,
    tracks: Tracks.new(),
    overlay: settings.fleet.map(fleet => Overlay.new(fleet)),
    finder: Finder.new(settings),
  }
}

// Takes the next block of the input, and refuses it unless it's whole lines.
pub fn Screener.add(edit self, block: [u8]) {
  // A line that may have been cut short is never accepted.
  claim if succeeds { block.is_empty() or block.last() == '\n' }

  whole = whole_lines_size(block)
  @add_lines(block[..whole]) catch e {
    message = match e {
      BadLine(problem) => problem.message()
      BadSample(problem) => problem.message()
      BadFit(bad) => fail bad
    }

    fail BadInput { line: @lines_read + 1, message }
  }

  if whole < block.size { fail BadInput.cut_short(@lines_read + 1) }
}

fn Screener.add_lines(edit self, block: [u8]) {
  var at = 0, was_expected = true
  while at < block.size {
    prefix = if @needs_header { none } else { quick_scan.time_prefix(block, at) }
    (time, size) = prefix else {
      at = @add_line(block, at)
      continue
    }

    // One surprise is usually an object that has come or gone, but two mean that the order is new.
    @batch.scan_expected(block, at, size, @tracks.names, @tracks.expected_objects(time))
    is_expected = @batch.count > 0
    if not is_expected and not was_expected { @batch.scan_any(block, at, size) }
    was_expected = is_expected
    at = if @batch.count == 0 {
      @add_line(block, at)
    } else {
      @add_batch(block, time, size, is_expected)
    }
  }
}

// Returns where the line after the batch starts.
fn Screener.add_batch(
  edit self,
  block: [u8],
  time: Time,
  prefix_size: Size,
  is_expected: Bool,
) -> Size {
  var line = 0
  while line < @batch.count {
    end = @batch.next_unread(line)
    if line < end { @advance_to(time) }
    if line < end and is_expected {
      added = @tracks.add_expected(end - line, @batch.positions, line)
      @lines_read += added
      line += added
    }

    for other in line..end {
      (name, _) = block[@batch.start(other) + prefix_size..].cut(',')
      @tracks.add(name.trim(), @batch.positions.point(other))
      @lines_read += 1
    }

    if end < @batch.count { _ = @add_line(block, @batch.start(end)) }
    line = end + 1
  }

  @batch.start(@batch.count)
}

// Returns where the next line starts.
fn Screener.add_line(edit self, block: [u8], start: Int) -> Int {
  (found, next) = lines.read_line(block, start, edit @needs_header)
  if found is some(sample) { @add_sample(sample) }
  @lines_read += 1
  next
}

fn Screener.add_sample(edit self, sample: Sample) {
  @advance_to(sample.time)
  @tracks.add(sample.name, sample.position)
}

inline fn Screener.advance_to(edit self, time: Time) {
  if edit @overlay is some(fleet) { fleet.learn(@tracks.names) }
  @tracks.advance_to(time, step => screen(step, edit @overlay, edit @finder))
  if edit @overlay is some(fleet) { fleet.advance_to(time) }
}

fn screen(step: Step, edit overlay: Overlay?, edit finder: Finder) {
  if edit overlay is some(fleet) {
    fleet.add_to(step, whole => finder.add(whole))
  } else {
    finder.add(step)
  }
}

pub fn Screener.finish(take self) -> Findings {
  if @needs_header { fail BadInput.empty() }

  if edit @overlay is some(fleet) { fleet.learn(@tracks.names) }
  roster = (take @tracks).finish(step => screen(step, edit @overlay, edit @finder))
  Findings { roster, found: @finder.found, coverage: @overlay?.coverage }
}
