// Reads a file's lines one at a time. The catalog and the fleet have the same form.
import ./quick_scan
import ./samples { BadLine, Sample }

pub data BadInput { line: Int, message: Text, is_cut_short: Bool = false }

pub fn BadInput.empty() -> BadInput { BadInput { line: 1, message: BadLine.no_header.message() } }

pub fn BadInput.cut_short(line: Int) -> BadInput {
  message = "no line ending, so the input may have been cut short"
  BadInput { line, message, is_cut_short: true }
}

pub fn BadInput.with_line(self) -> Text { "line {@line}: {@message}" }

pub fn whole_lines_size(bytes: [u8]) -> Size { (bytes.find_last('\n') else -1) + 1 }

// Returns the line's sample, unless it's the header or is blank, and where the next line starts.
pub inline fn read_line(block: [u8], start: Int, edit needs_header: Bool) -> (Sample?, Int) {
  from block

  if not needs_header and quick_scan.sample(block, start) is some((sample, next)) {
    return (sample, next)
  }

  (line, _) = block[start..].cut('\n')
  end = start + line.size + 1
  if needs_header {
    if not samples.is_header(line) { fail BadLine.no_header }
    needs_header = false
    return (none, end)
  }

  (if line.trim().is_empty() { none } else { samples.read_sample(line) }, end)
}
