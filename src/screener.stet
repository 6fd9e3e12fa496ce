// Screens a run of the input's lines, on one thread. It holds only the latest step in memory.
import ./finder { Finder }
import ./quick_scan
import ./samples { BadLine, Sample }
import ./step { Settings }
import ./tracks { BadSample, Roster, Tracks }

pub type Screener { needs_header: Bool, lines_read: Int = 0, tracks: Tracks, finder: Finder }

pub data BadInput { line: Int, message: Text }

pub data Findings { roster: Roster, found: finder.Found }

pub fn Screener.new(settings: Settings, has_header: Bool) -> Screener {
  Screener { needs_header: has_header, tracks: Tracks.new(), finder: Finder.new(settings) }
}

// Takes the next block of the input, which has to be whole lines.
pub fn Screener.add(edit self, block: [u8]) {
  var at = 0
  while at < block.size {
    @lines_read += 1
    at = @add_line(block, at) catch e {
      message = match e {
        BadLine(problem) => problem.message()
        BadSample(problem) => problem.message()
      }

      fail BadInput { line: @lines_read, message }
    }
  }
}

// Returns where the next line starts.
fn Screener.add_line(edit self, block: [u8], start: Int) -> Int {
  if not @needs_header and quick_scan.sample(block, start) is some((sample, next)) {
    @add_sample(sample)
    return next
  }

  (line, _) = block[start..].cut('\n')
  if @needs_header {
    if not samples.is_header(line) { fail BadLine.no_header }
    @needs_header = false
  } else if not line.trim().is_empty() {
    @add_sample(samples.read_sample(line))
  }

  start + line.size + 1
}

fn Screener.add_sample(edit self, sample: Sample) {
  @tracks.advance_to(sample.time, step => @finder.add(step))
  @tracks.add(sample.name, sample.position)
}

pub fn Screener.finish(take self) -> Findings {
  if @needs_header {
    fail BadInput { line: 1, message: BadLine.no_header.message() }
  }

  roster = (take @tracks).finish(step => @finder.add(step))
  Findings { roster, found: @finder.found }
}
