// Screens a run of the input's lines, on one thread. It holds only the latest step in memory.
import ./batch_scan { Batch }
import ./coverage { Coverage }
import ./finder { Finder }
import ./lines { LineReader }
import ./overlay { Overlay }
import ./quick_scan
import ./samples { Sample }
import ./space { Time }
import ./step { Settings }
import ./tracks { Roster, Step, Timeline, Tracks }

pub type Screener { batch: Batch = Batch.new(), tracks: Tracks, overlay: Overlay?, finder: Finder }

pub data Findings { roster: Roster, timeline: Timeline, found: finder.Found, coverage: Coverage? }

pub fn Screener.new(settings: Settings) -> Screener {
  Screener {
    tracks: Tracks.new(),
    overlay: settings.fleet.map(fleet => Overlay.new(fleet)),
    finder: Finder.new(settings),
  }
}

// Takes whole lines, from `LineReader.add`.
pub fn Screener.add_lines(edit self, block: [u8], edit reader: LineReader) {
  var at = 0, was_expected = true
  while at < block.size {
    prefix = if reader.needs_header { none } else { quick_scan.time_prefix(block, at) }
    (time, size) = prefix else {
      at = @add_line(block, at, edit reader)
      continue
    }

    // One surprise is usually an object that has come or gone, but two mean that the order is new.
    @batch.scan_expected(block, at, size, @tracks.names, @tracks.expected_objects(time))
    is_expected = @batch.count > 0
    if not is_expected and not was_expected { @batch.scan_any(block, at, size) }
    was_expected = is_expected
    at = if @batch.count == 0 {
      @add_line(block, at, edit reader)
    } else {
      @add_batch(block, time, size, is_expected, edit reader)
    }
  }
}

// Returns where the line after the batch starts.
fn Screener.add_batch(
  edit self,
  block: [u8],
  time: Time,
  prefix_size: Size,
  is_expected: Bool,
  edit reader: LineReader,
) -> Size {
  var line = 0
  while line < @batch.count {
    end = @batch.next_unread(line)
    if line < end { @advance_to(time) }
    if line < end and is_expected {
      added = @tracks.add_expected(end - line, @batch.positions, line)
      reader.count_lines(added)
      line += added
    }

    for other in line..end {
      (name, _) = block[@batch.start(other) + prefix_size..].cut(',')
      @tracks.add(name.trim(), @batch.positions.point(other))
      reader.count_lines(1)
    }

    if end < @batch.count { _ = @add_line(block, @batch.start(end), edit reader) }
    line = end + 1
  }

  @batch.start(@batch.count)
}

// Returns where the next line starts.
fn Screener.add_line(edit self, block: [u8], start: Int, edit reader: LineReader) -> Int {
  reader.read_line(block, start, sample => @add_sample(sample))
}

fn Screener.add_sample(edit self, sample: Sample) {
  @advance_to(sample.time)
  @tracks.add(sample.name, sample.position)
}

inline fn Screener.advance_to(edit self, time: Time) {
  if edit @overlay is some(fleet) { fleet.learn(@tracks.names) }
  @tracks.advance_to(time, step => screen(step, edit @overlay, edit @finder))
  if edit @overlay is some(fleet) { fleet.advance_to(time) }
}

fn screen(step: Step, edit overlay: Overlay?, edit finder: Finder) {
  if edit overlay is some(fleet) {
    fleet.add_to(step, whole => finder.add(whole))
  } else {
    finder.add(step)
  }
}

pub fn Screener.finish(take self) -> Findings {
  if edit @overlay is some(fleet) { fleet.learn(@tracks.names) }
  (roster, timeline) = (take @tracks).finish(step => screen(step, edit @overlay, edit @finder))
  Findings { roster, timeline, found: @finder.found, coverage: @overlay?.coverage }
}
