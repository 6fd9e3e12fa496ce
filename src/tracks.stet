// Turns samples, which come in order of time, into the segments of each time step.
import ./samples { Sample }
import ./space { Point, Segment, Time }

// The time between two samples. `objects[i]` is the number of the object that follows
// `segments[i]`.
pub data Step { start: Time, end: Time, objects: List<u32> = [], segments: List<Segment> = [] }

// An object's latest sample, the time of its first, and the object that last came after it.
data Track { first_time: Time, time: Time, position: Point, follower: u32 = 0 }

// Objects are numbered as they appear. `step` ends at the latest time, and is still being filled.
// Until there's been a second time, it starts then too.
pub type Tracks {
  pub readonly names: List<Text> = [],
  numbers: Map<List<u8>, u32> = Map(),
  tracks: List<Track> = [],
  latest_object: u32 = 0,
  step: Step? = none,
}

pub type BadSample = bad_name | out_of_order | repeated(name: Text) | gap(name: Text, missing: Time)

pub fn BadSample.message(self) -> Text {
  match self {
    :bad_name => "an object needs a name, in UTF-8 with no quotes or control characters"
    :out_of_order => "the time goes backward, and samples have to be sorted by time"
    :repeated(name) => "{name} already has a sample at this time"
    :gap(name, missing) => "{name} has no sample at time {space.format(missing)}, as others do"
  }
}

pub fn Tracks.new() -> Tracks { Tracks {} }

// If the sample is the first at its time, this pushes the step that's now complete.
pub fn Tracks.add(edit self, sample: Sample, edit complete: List<Step>) {
  @advance_to(sample.time, edit complete)
  object = @look_up(sample.name) else return @start_track(sample)

  edit step = @step else panic("advance_to began a step")
  edit track = @tracks[object]
  if track.time == sample.time { fail BadSample.repeated(@names[object]) }
  if track.time != step.start { fail BadSample.gap(@names[object], step.start) }

  step.objects.push(object)
  step.segments.push(Segment { from: track.position, to: sample.position })
  track.time = sample.time
  track.position = sample.position
}

// Pushes the last step, once there are no more samples.
pub fn Tracks.finish(edit self, edit complete: List<Step>) {
  if @step.take() is some(step) and step.start < step.end { complete.push(step) }
}

// An object with only one sample has none, so it can't be screened.
pub fn Tracks.has_path(self, object: Int) -> Bool {
  @tracks[object].first_time < @tracks[object].time
}

// Whether the object was missing at the first time.
pub fn Tracks.appears_late(self, object: Int) -> Bool {
  @tracks[0].first_time < @tracks[object].first_time
}

// Objects usually come in the same order each time, so a guess saves most lookups in the Map.
inline fn Tracks.look_up(edit self, name: [u8]) -> u32? {
  edit latest = try @tracks.get(@latest_object)
  if @names[latest.follower].bytes != name { latest.follower = try @numbers.get(name) }
  @latest_object = latest.follower
  latest.follower
}

fn Tracks.advance_to(edit self, time: Time, edit complete: List<Step>) {
  if @step?.end == time { return }

  latest = @step?.end else time
  if time < latest { fail BadSample.out_of_order }
  @finish(edit complete)
  @step = Step { start: latest, end: time }
}

fn Tracks.start_track(edit self, sample: Sample) {
  name = sample.name.utf8() else fail BadSample.bad_name
  if name.is_empty() or name.chars.any(c => c == '"' or c.is_unsafe_to_print()) {
    fail BadSample.bad_name
  }

  @numbers[sample.name] = u32(@tracks.size)
  @names.push(name)
  @tracks.push(Track { first_time: sample.time, time: sample.time, position: sample.position })
}
