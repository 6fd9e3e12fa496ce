// Reads the input and screens it: a large file on every core, and anything else on one.
import cores
import io
import ./report { BrokenTrack, Report }
import ./samples { BadLine }
import ./screener { BadInput, Findings, Screener }
import ./shares { Share }
import ./step { Settings }

// A block is small enough to stay in the cache between being read and being parsed.
const block_bytes = 128 << 10

// A smaller share isn't worth a thread.
const min_share_bytes = 1 << 20

// Reads standard input if there's no path.
pub fn screen(path: Path?, settings: Settings) -> Report {
  opened = if path is some(named) { io.open(named) } else { io.open_stdin() }
  file = take opened else return screen_stream(io.stdin(), settings)
  stat = file.stat()
  count = min(cores.count(), stat.size / min_share_bytes)
  if stat.kind is not :file or count == 0 { return screen_stream(file.into_reader(), settings) }

  screen_file(
    file,
    stat.size,
    List.filled_by(count - 1, k => stat.size / count * (k + 1)),
    settings,
  )
}

// Cuts the file into shares near the offsets.
fn screen_file(file: io.File, size: Size, offsets: [Size], settings: Settings) -> Report {
  screen_shares(file, shares.cut(file, size, offsets), settings) catch e {
    match e {
      io.Error(error) => fail error

      // Only reading from the start tells which mistake comes first, and on what line.
      BadInput(_) | BadLine(_) | BrokenTrack(_) =>
        Report.of(screen_share(file, Share { start: 0, end: size }, settings))
    }
  }
}

fn screen_shares(file: io.File, parts: [Share], settings: Settings) -> Report {
  cores.fold(
    parts,
    :in_order,
    Report.new(),
    share => screen_share(file, share, settings),
    Report.add,
  )
}

fn screen_share(file: io.File, share: Share, settings: Settings) -> Findings {
  var screener = Screener.new(settings, has_header: share.start == 0)
  var buffer = List.filled(block_bytes, u8(0)), at = share.start
  while at < share.end {
    size = min(buffer.size, share.end - at)
    if file.read_at(at, edit buffer[..size]) < size { fail file.error(:busy) }

    // A line that's cut off is read again with the next block.
    whole = if at + size == share.end { size } else { whole_lines_size(buffer[..size]) }
    screener.add(buffer[..whole])
    at += whole
    if whole == 0 { buffer.grow_by(size, 0) }
  }

  screener.finish()
}

fn screen_stream(take reader: io.Reader, settings: Settings) -> Report {
  var screener = Screener.new(settings, has_header: true), wanted = block_bytes
  while reader.fill(wanted) >= wanted {
    whole = whole_lines_size(reader.buffered())
    screener.add(reader.buffered()[..whole])
    reader.skip(whole)
    if whole == 0 { wanted *= 2 }
  }

  screener.add(reader.buffered())
  Report.of(screener.finish())
}

fn whole_lines_size(bytes: [u8]) -> Size { (bytes.find_last('\n') else -1) + 1 }
