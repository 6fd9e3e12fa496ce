// Divides a file into shares that can be screened separately. Neighbors overlap by all the samples
// of one time, so each step lies in exactly one share.
import io
import ./samples
import ./space { Time }

// A range of the file's bytes, which holds whole lines.
pub data Share { start: Size, end: Size }

// Cuts the file near each of these offsets, apart from any that would leave a share with no step.
//
// If the file isn't sorted by time, then neither is one of the shares, since any two neighboring
// samples are together in some share.
pub fn cut(file: io.File, size: Size, offsets: [Size]) -> List<Share> {
  var shares = List<Share>(), start: Size = 0, overlap_end: Size = 1
  for offset in offsets {
    if offset < overlap_end { continue }

    time = time_from(file, offset).1 else break
    next_start = first_line_from(file, time, overlap_end, offset)
    overlap_end = first_line_from(file, time + 1, offset, size)
    shares.push(Share { start, end: overlap_end })
    start = next_start
  }

  shares.push(Share { start, end: size })
  shares
}

// Searches between two offsets for the line where the samples reach `time`.
fn first_line_from(file: io.File, time: Int, from: Size, to: Size) -> Size {
  var low = from, high = to
  while low < high {
    middle = (low + high) / 2
    if time_from(file, middle).1 is some(found) and found < time {
      low = middle + 1
    } else {
      high = middle
    }
  }

  time_from(file, low).0
}

// Returns where the first line from `offset` on starts, and the time of the first sample from
// there.
fn time_from(file: io.File, offset: Size) -> (Size, Time?) {
  require offset > 0

  var reader = file.reader(at: offset - 1)
  _ = reader.read_until('\n')
  start = reader.position()
  while reader.read_until('\n') is some(line) {
    if not line.trim().is_empty() { return (start, samples.read_sample(line).time) }
  }

  (start, none)
}
