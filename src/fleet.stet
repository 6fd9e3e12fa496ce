// Reads the fleet's file, where each object has its own sample times. It's all kept in memory.
import ./fit { Knot, Track }
import ./lines { LineReader }
import ./names { Names }
import ./samples { BadSample, Sample, checked_name }
import ./space { Time }

const longest_interval = 600_000_000

// Objects are numbered as they appear.
pub type Fleet {
  pub readonly names: Names,
  pub readonly tracks: List<Track> = [],
  latest: Time? = none,
}
  // No fit has to bridge more than 600 s.
  claim every track in @tracks {
    every at in 1..track.knots.size {
      track.knots[at].time - track.knots[at - 1].time <= 600 * 1_000_000
    }
  }

pub fn Fleet.new() -> Fleet { Fleet { names: Names.new() } }

// Takes whole lines, from `LineReader.add`.
pub fn Fleet.add_lines(edit self, block: [u8], edit reader: LineReader) {
  var at = 0
  while at < block.size { at = reader.read_line(block, at, sample => @add(sample)) }
}

fn Fleet.add(edit self, sample: Sample) {
  if @latest is some(latest) and sample.time < latest { fail BadSample.out_of_order }
  @latest = sample.time

  object = @names.find(sample.name) else @start_track(checked_name(sample.name))
  if @tracks[object].knots.last()?.time is some(previous) {
    if sample.time == previous { fail BadSample.repeated(@names.text(object)) }
    if sample.time - previous > longest_interval {
      fail BadSample.long_interval(@names.text(object))
    }
  }

  @tracks[object].push(Knot { time: sample.time, position: sample.position })
}

fn Fleet.start_track(edit self, name: Str) -> u32 {
  @tracks.push(Track.new())
  @names.add(name)
}
