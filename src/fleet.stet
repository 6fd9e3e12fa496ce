// Reads the fleet's file, where each object has its own sample times. It's all kept in memory.
import ./fit { Knot, Track }
import ./lines { BadInput, whole_lines_size }
import ./names { Names }
import ./samples { BadLine, Sample }
import ./space { Time }
import ./tracks { BadSample, checked_name }

const longest_gap = 600_000_000

// If the intervals beside a sample differ by more, the fit can turn a small error into a large one.
const most_interval_ratio = 100

// Objects are numbered as they appear.
pub type Fleet {
  pub readonly names: Names,
  pub readonly tracks: List<Track> = [],
  latest: Time? = none,
}
  // No fit has to bridge more than 600 s.
  claim every track in @tracks {
    every at in 1..track.knots.size {
      track.knots[at].time - track.knots[at - 1].time <= 600 * 1_000_000
    }
  }

data LongGap { name: Text }

pub fn Fleet.new() -> Fleet { Fleet { names: Names.new() } }

fn Fleet.add(edit self, sample: Sample) {
  if @latest is some(latest) and sample.time < latest { fail BadSample.out_of_order }
  @latest = sample.time

  object = @names.find(sample.name) else @start_track(checked_name(sample.name))
  if @tracks[object].knots.last()?.time is some(previous) {
    if sample.time == previous { fail BadSample.repeated(@names.text(object)) }
    if sample.time - previous > longest_gap { fail LongGap { name: @names.text(object) } }
  }

  @tracks[object].push(Knot { time: sample.time, position: sample.position })
}

fn Fleet.start_track(edit self, name: Str) -> u32 {
  @tracks.push(Track.new())
  @names.add(name)
}

// The intervals before and after this sample differ by a factor of more than 100.
spec fn is_uneven_at(knots: [Knot], at: Int) -> Bool {
  0 < at < knots.size - 1
    and (knots[at].time - knots[at - 1].time > 100 * (knots[at + 1].time - knots[at].time)
      or knots[at + 1].time - knots[at].time > 100 * (knots[at].time - knots[at - 1].time))
}

// The time of the earliest such sample.
fn first_uneven(knots: [Knot]) -> Time? {
  claim if result is some(time) {
    any at, knot in knots {
      knot.time == time
        and is_uneven_at(knots, at)
        and every earlier in 0..at { not is_uneven_at(knots, earlier) }
    }
  } else {
    every at in 0..knots.size { not is_uneven_at(knots, at) }
  }

  for at in 1..knots.size - 1 {
    (before, after) = (knots[at].time - knots[at - 1].time, knots[at + 1].time - knots[at].time)
    if max(before, after) > most_interval_ratio * min(before, after) { return knots[at].time }
  }

  none
}

// An object whose fit may be far off, with its earliest uneven sample.
data Uneven { object: u32, time: Time }

// They're in byte order of the names.
fn Fleet.uneven_objects(self) -> List<Uneven> {
  claim every object, track in @tracks {
    result.count(uneven => uneven.object == object) == Int(first_uneven(track.knots) is not none)
  }

  claim every uneven in result {
    @tracks.get(uneven.object) is some(track) and first_uneven(track.knots) == uneven.time
  }

  var found = List<Uneven>()
  for object, track in @tracks {
    invariant every other, own in @tracks {
      found.count(uneven => uneven.object == other)
        == Int(other < object and first_uneven(own.knots) is not none)
    }

    if first_uneven(track.knots) is some(time) { found.push(Uneven { object: u32(object), time }) }
  }

  found.sort_by(uneven => @names.name(uneven.object))
  found
}

pub fn Fleet.uneven_warnings(self) -> List<Text> {
  claim result.size == @uneven_objects().size

  @uneven_objects().map(uneven => {
    (name, time) = (@names.text(uneven.object), space.format(uneven.time))
    "{name} has very uneven samples at {time}, so its fit may be far off"
  })
}

pub type Reader { fleet: Fleet, needs_header: Bool = true, lines_read: Int = 0 }

pub fn Reader.new() -> Reader { Reader { fleet: Fleet.new() } }

// Takes the next block of the file, and refuses it unless it's whole lines.
pub fn Reader.add(edit self, block: [u8]) {
  claim if succeeds { block.is_empty() or block.last() == '\n' }

  whole = whole_lines_size(block)
  @add_lines(block[..whole]) catch e {
    message = match e {
      BadLine(problem) => problem.message()
      BadSample(problem) => problem.message()
      LongGap(gap) => "this sample of {gap.name} is more than 600 s after its previous one"
    }

    fail BadInput { line: @lines_read + 1, message }
  }

  if whole < block.size { fail BadInput.cut_short(@lines_read + 1) }
}

fn Reader.add_lines(edit self, block: [u8]) {
  var at = 0
  while at < block.size {
    (found, next) = lines.read_line(block, at, edit @needs_header)
    if found is some(sample) { @fleet.add(sample) }
    @lines_read += 1
    at = next
  }
}

pub fn Reader.finish(take self) -> Fleet {
  if @needs_header { fail BadInput.empty() }
  @fleet
}
