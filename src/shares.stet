// Divides a file into shares that can be screened separately. Neighbors overlap by all the samples
// of one time, so each step lies in exactly one share.
import io
import ./samples
import ./space { Time }

// A range of the file's bytes, which holds whole lines.
pub data Share { start: Size, end: Size } where start <= end

pub spec fn Share.has(self, offset: Int) -> Bool { @start <= offset < @end }

// Cuts the file near each of these offsets where that's possible.
pub fn cut(file: io.File, size: Size, offsets: [Size]) -> List<Share> {
  var shares = List<Share>(), rest = Share { start: 0, end: size }
  for offset in offsets {
    overlap = overlap_near(file, rest, offset) else continue
    shares.push(Share { start: rest.start, end: overlap.end })
    rest.start = overlap.start
  }

  shares.push(rest)
  shares
}

// The lines that have the same time as the first sample from `offset` on, unless they're at either
// end of the share.
//
// This search only works if the file is sorted by time. But if it isn't, then neither is one of the
// shares, since any two neighboring samples are still together in some share.
pub fn overlap_near(file: io.File, share: Share, offset: Size) -> Share? {
  if not share.start < offset < share.end { return none }

  time = try time_from(file, offset).1
  start = first_line_from(file, time, max(share.start, 1), offset)
  end = first_line_from(file, time + 1, offset, share.end)
  if share.start < start < end < share.end { Share { start, end } } else { none }
}

// Searches between two offsets for the line where the samples reach `time`.
fn first_line_from(file: io.File, time: Int, from: Size, to: Size) -> Size {
  var low = from, high = to
  while low < high {
    middle = (low + high) / 2
    if time_from(file, middle).1 is some(found) and found < time {
      low = middle + 1
    } else {
      high = middle
    }
  }

  time_from(file, low).0
}

// Returns where the first line from `offset` on starts, and the time of the first sample from
// there.
fn time_from(file: io.File, offset: Size) -> (Size, Time?) {
  require offset > 0

  var reader = file.reader(at: offset - 1)
  _ = reader.read_until('\n')
  start = reader.position()
  while reader.read_until('\n') is some(line) {
    if not line.trim().is_empty() { return (start, samples.read_sample(line).time) }
  }

  (start, none)
}
