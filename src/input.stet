// Reads the input and screens it: a large file on every core, and anything else on one.
import cores
import io
import ./fleet { Fleet }
import ./lines { BadInput, LineReader, whole_lines_size }
import ./overlay { BadFit }
import ./report { BrokenTrack, Report }
import ./samples { BadLine, BadSample }
import ./schedule { Board, Schedule }
import ./screener { Findings, Screener }
import ./shares { Share }
import ./step { Settings }

// A block is small enough to stay in the cache between being read and being parsed.
const block_bytes = 128 << 10

// A smaller share isn't worth a thread.
const min_share_bytes = 1 << 20

// How to share out a file, which only affects speed. It's first cut near `offsets`, and a share is
// divided again if it has more than `divisible_bytes` left. That has to outweigh starting a share,
// which means learning the names again.
data Plan {
  offsets: List<Size> = [],
  block_bytes: Size = block_bytes,
  divisible_bytes: Size = 16 << 20,
}

// Reads standard input if there's no path.
pub fn screen(path: Path?, settings: Settings) -> Report {
  opened = if path is some(named) { io.open(named) } else { io.open_stdin() }
  file = take opened else return screen_stream(io.stdin(), settings)
  if file.stat().kind is not :file { return screen_stream(file.into_reader(), settings) }

  read_unchanged(file, () => {
    size = file.size()
    count = min(cores.count(), size / min_share_bytes)
    if count == 0 { return screen_stream(file.reader(), settings) }

    offsets = List.filled_by(count - 1, k => Size(size / count * (k + 1)))
    screen_file(file, size, Plan { offsets }, settings)
  })
}

pub fn read_fleet(path: Path) -> Fleet {
  file = io.open(path)
  if file.stat().kind is not :file { return fleet_from(file.into_reader()) }

  read_unchanged(file, () => fleet_from(file.reader()))
}

fn fleet_from(take source: io.Reader) -> Fleet {
  var own = Fleet.new()
  read_stream(source, (block, edit reader) => own.add_lines(block, edit reader))
  own
}

// A file that's still being written would give a partial list that looks complete.
fn read_unchanged<T: Owned, E>(
  file: io.File,
  read_all: fn() -> T fails E | BadInput | io.Error,
) -> T {
  at_first = file.stat()
  file.fail_if_changed(read_all) catch BadInput(mistake) {
    // Such a file usually stops in the middle of a line, and `fail_if_changed` doesn't look for a
    // change after a failure.
    if mistake.is_cut_short and file.stat() != at_first { fail file.error(:changed) }
    fail mistake
  }
}

fn screen_file(file: io.File, size: Size, plan: Plan, settings: Settings) -> Report {
  screen_shares(file, shares.cut(file, size, plan.offsets), plan, settings) catch e {
    match e {
      io.Error(error) => fail error

      // Only reading from the start tells which mistake comes first, and on what line.
      BadInput(_) | BadFit(_) | BadLine(_) | BrokenTrack(_) =>
        screen_stream(file.reader(max_bytes: size), settings)
    }
  }
}

fn screen_shares(file: io.File, first: [Share], plan: Plan, settings: Settings) -> Report {
  indexes = List.filled_by(first.size, index => Size(index))
  by_core = with Schedule = Board.new(first) {
    cores.map(indexes, index => work(file, index, first[index].start, plan, settings))
  }

  var all = List<(Size, Findings)>(), report = Report.new(settings.fleet)
  for done in take by_core { all.append(done) }
  all.sort_by(((start, _)) => start)
  for (_, findings) in take all { report.add(findings) }
  report
}

// One core's work: its own share, and then parts of the others'. Returns each with where it starts.
fn work(
  file: io.File,
  index: Size,
  start: Size,
  plan: Plan,
  settings: Settings,
) -> List<(Size, Findings)> {
  var done: List<(Size, Findings)> = [(start, screen_share(file, index, start, plan, settings))]
  while Schedule.furthest_behind(plan.divisible_bytes) is some((slowest, progress)) {
    middle = (progress.claimed + progress.share.end + plan.divisible_bytes / 2) / 2
    overlap = shares.overlap_near(file, progress.share, middle) else {
      Schedule.keep_whole(slowest)
      continue
    }

    taken = Schedule.divide(slowest, overlap) else continue
    done.push((overlap.start, screen_share(file, taken, overlap.start, plan, settings)))
  }

  done
}

fn screen_share(
  file: io.File,
  index: Size,
  start: Size,
  plan: Plan,
  settings: Settings,
) -> Findings {
  var screener = Screener.new(settings)
  read_share(
    file,
    index,
    start,
    plan,
    (block, edit reader) => screener.add_lines(block, edit reader),
  )
  screener.finish()
}

fn screen_stream(take source: io.Reader, settings: Settings) -> Report {
  var screener = Screener.new(settings)
  read_stream(source, (block, edit reader) => screener.add_lines(block, edit reader))
  Report.of(screener.finish(), settings.fleet)
}

fn read_share<E>(
  file: io.File,
  index: Size,
  start: Size,
  plan: Plan,
  add_lines: fn([u8], edit LineReader) fails E | BadLine | BadSample,
) {
  var reader = LineReader.new(has_header: start == 0)
  var buffer = List.filled(plan.block_bytes, u8(0)), at = start
  loop {
    end = Schedule.claim_bytes(index, at + buffer.size)
    size = min(buffer.size, end - at)
    if file.read_at(at, edit buffer[..size]) < size { fail file.error(:busy) }
    if at + size == end {
      reader.add(buffer[..size], add_lines)
      return reader.finish()
    }

    // A line that's cut off is read again with the next block.
    whole = whole_lines_size(buffer)
    reader.add(buffer[..whole], add_lines)
    at += whole
    if whole == 0 { buffer.grow_by(size, 0) }
  }
}

fn read_stream<E>(
  take source: io.Reader,
  add_lines: fn([u8], edit LineReader) fails E | BadLine | BadSample,
) {
  var reader = LineReader.new(has_header: true), wanted = block_bytes
  while source.fill(wanted) >= wanted {
    whole = whole_lines_size(source.buffered())
    reader.add(source.buffered()[..whole], add_lines)
    source.skip(whole)
    if whole == 0 { wanted *= 2 }
  }

  reader.add(source.buffered(), add_lines)
  reader.finish()
}
