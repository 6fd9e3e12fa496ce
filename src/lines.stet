// Keeps the books on a file's lines: the header, the number of the line that has a mistake, and
// whether the last one is finished. The catalog and the fleet have the same form.
import ./quick_scan
import ./samples { BadLine, BadSample, Sample }

pub data BadInput { line: Int, message: Text, is_cut_short: Bool = false }

pub fn BadInput.empty() -> BadInput { BadInput { line: 1, message: BadLine.no_header.message() } }

pub fn BadInput.cut_short(line: Int) -> BadInput {
  message = "no line ending, so the input may have been cut short"
  BadInput { line, message, is_cut_short: true }
}

pub fn BadInput.with_line(self) -> Text { "line {@line}: {@message}" }

pub fn whole_lines_size(bytes: [u8]) -> Size { (bytes.find_last('\n') else -1) + 1 }

// How far one file has been read, or one share of it.
pub type LineReader { pub readonly needs_header: Bool, lines_read: Int = 0 }

pub fn LineReader.new(has_header: Bool) -> LineReader { LineReader { needs_header: has_header } }

// Takes the next block, and refuses it unless it's whole lines. `add_lines` gets those that are,
// and has to pass each to `read_line` or to `count_lines`, so that a mistake gets the right number.
pub fn LineReader.add<E>(
  edit self,
  block: [u8],
  add_lines: fn([u8], edit LineReader) fails E | BadLine | BadSample,
) {
  // A line that may have been cut short is never accepted.
  claim if succeeds { block.is_empty() or block.last() == '\n' }

  whole = whole_lines_size(block)
  add_lines(block[..whole], edit self) catch e {
    message = match e {
      BadLine(problem) => problem.message()
      BadSample(problem) => problem.message()
      else => fail e
    }

    fail BadInput { line: @lines_read + 1, message }
  }

  if whole < block.size { fail BadInput.cut_short(@lines_read + 1) }
}

// Refuses a file that was empty.
pub fn LineReader.finish(self) {
  if @needs_header { fail BadInput.empty() }
}

// Counts lines whose samples the caller has read and added by itself.
pub inline fn LineReader.count_lines(edit self, count: Size) { @lines_read += count }

// `add_sample` gets the line's sample, if it has one. Returns where the next line starts.
pub inline fn LineReader.read_line<E>(
  edit self,
  block: [u8],
  start: Int,
  add_sample: fn(Sample) fails E,
) -> Int {
  (found, next) = @sample_at(block, start)
  if found is some(sample) { add_sample(sample) }
  @lines_read += 1
  next
}

// The header and a blank line have no sample.
inline fn LineReader.sample_at(edit self, block: [u8], start: Int) -> (Sample?, Int) {
  from block

  if not @needs_header and quick_scan.sample(block, start) is some((sample, next)) {
    return (sample, next)
  }

  (line, _) = block[start..].cut('\n')
  end = start + line.size + 1
  if @needs_header {
    if not samples.is_header(line) { fail BadLine.no_header }
    @needs_header = false
    return (none, end)
  }

  (if line.trim().is_empty() { none } else { samples.read_sample(line) }, end)
}
