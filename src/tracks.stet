// Turns samples, which come in order of time, into the segments of each time step.
import ./names { Names }
import ./positions { Positions }
import ./space { Point, Segment, Time }

// The time between two samples. Object `objects[i]` moves from point `i` of `from` to that of `to`.
pub data Step { start: Time, end: Time, objects: [u32], from: read Positions, to: read Positions }

pub inline fn Step.segment(self, at: Int) -> Segment {
  Segment { from: @from.point(at), to: @to.point(at) }
}

pub inline fn Step.prefetch(self, at: Int) {
  @objects.prefetch(at)
  @from.prefetch(at)
  @to.prefetch(at)
}

// The samples at one time, in the order that they came. Objects from number `first_new` on have no
// earlier sample.
data Frame {
  time: Time? = none,
  first_new: Size = 0,
  objects: List<u32> = [],
  positions: Positions = Positions.new(),
}

// `current` is still being filled. `places` has each object's index in the latest frame that it's
// in, so there's nothing to update for as long as the objects keep their order.
//
// The first `in_order` samples of `current` are in the same places as in `previous`. `moves` has
// the places of the other objects that are in both. `expected` is the place in `previous` of the
// object that's likely to come next.
pub type Tracks {
  pub readonly names: Names,
  places: List<u32> = [],
  first_count: Size? = none,
  has_path: List<Bool> = [],
  previous: Frame = Frame {},
  current: Frame = Frame {},
  in_order: Size = 0,
  moves: List<Move> = [],
  expected: Size = 0,
}

data Move { before: u32, after: u32 }

// The objects that were seen. The first `first_count` were there at the first time. One that has
// only one sample has no path, so it can't be screened.
pub data Roster { names: Names, first_count: Size, has_path: List<Bool> }

pub type BadSample = bad_name | out_of_order | repeated(name: Text) | gap(name: Text, missing: Time)

pub fn BadSample.message(self) -> Text {
  match self {
    :bad_name => "an object needs a name, in UTF-8 with no quotes or control characters"
    :out_of_order => "the time goes backward, and samples have to be sorted by time"
    :repeated(name) => "{name} already has a sample at this time"
    :gap(name, missing) => "{name} has no sample at time {space.format(missing)}, as others do"
  }
}

pub fn Tracks.new() -> Tracks { Tracks { names: Names.new() } }

// Sets the time of the samples that follow. If that completes a step, `screen` gets it.
pub inline fn Tracks.advance_to(edit self, time: Time, screen: fn(Step)) {
  if @current.time == time { return }
  if @current.time is some(latest) {
    if time < latest { fail BadSample.out_of_order }
    @close_frame(screen)
  }

  @current.time = time
}

pub fn Tracks.add(edit self, name: [u8], position: Point) {
  @add_object(name)
  @current.positions.push(position)
}

// The objects that are likely to come next, in order, if the next sample has this time.
pub fn Tracks.expected_objects(self, time: Time) -> [u32] {
  if @current.time == time { @previous.objects[@expected..] } else { @current.objects[..] }
}

// Adds samples of the first `count` expected objects, whose points start at index `first`. It stops
// before one that `add` would refuse, and returns how many it added.
pub fn Tracks.add_expected(edit self, count: Size, positions: Positions, first: Size) -> Size {
  var added = 0
  if @is_in_order() {
    @current.objects.extend(@previous.objects[@expected..][..count])
    (added, @in_order, @expected) = (count, @in_order + count, @expected + count)
  }

  while added < count and not @has_sample(@previous.objects[@expected]) {
    @continue_track(@previous.objects[@expected])
    added += 1
  }

  @current.positions.extend(positions, first, added)
  added
}

// `screen` gets the last step, once there are no more samples.
pub fn Tracks.finish(take self, screen: fn(Step)) -> Roster {
  @close_frame(screen)
  Roster { names: @names, first_count: @first_count else 0, has_path: @has_path }
}

fn Tracks.add_object(edit self, name: [u8]) {
  object = @look_up(name) else return @start_track(name)
  if @has_sample(object) { fail BadSample.repeated(@names.text(object)) }
  if @previous.objects.get(@places[object]) != object {
    fail BadSample.gap(@names.text(object), @previous.time else panic("it had an earlier sample"))
  }

  @continue_track(object)
}

inline fn Tracks.is_in_order(self) -> Bool { @in_order == @current.objects.size }

// Whether the object has a sample at the current time.
inline fn Tracks.has_sample(self, object: u32) -> Bool {
  @current.objects.get(@places[object]) == object
}

inline fn Tracks.continue_track(edit self, object: u32) {
  place = @places[object]
  if @is_in_order() and place == @in_order {
    @in_order += 1
  } else {
    @moves.push(Move { before: place, after: u32(@current.objects.size) })
  }

  @expected = Int(place) + 1
  @places[object] = u32(@current.objects.size)
  @current.objects.push(object)
}

// Objects usually come in the same order each time, so a guess saves most searches.
inline fn Tracks.look_up(self, name: [u8]) -> u32? {
  if @previous.objects.get(@expected) is some(guess) and @names.name(guess) == name { return guess }
  @names.find(name)
}

fn Tracks.start_track(edit self, name: [u8]) {
  text = name.utf8() else fail BadSample.bad_name
  if text.is_empty() or text.chars.any(c => c == '"' or c.is_unsafe_to_print()) {
    fail BadSample.bad_name
  }

  @has_path.push(false)
  @places.push(u32(@current.objects.size))
  @current.objects.push(@names.add(text))
}

fn Tracks.close_frame(edit self, screen: fn(Step)) {
  if @previous.time is some(start) and @current.time is some(end) {
    @pass_on_step(start, end, screen)
  }

  // Objects are numbered as they appear, so those that were new in `previous` are a range.
  for object in @previous.first_new..@current.first_new {
    @has_path[object] = @has_sample(u32(object))
  }

  @first_count = @first_count else @names.count()
  swap(edit @previous, edit @current)
  @current.first_new = @names.count()
  @current.objects.clear()
  @current.positions.clear()
  @moves.clear()
  (@in_order, @expected) = (0, 0)
}

fn Tracks.pass_on_step(self, start: Time, end: Time, screen: fn(Step)) {
  if @is_in_order() {
    screen(Step {
      start,
      end,
      objects: @current.objects,
      from: @previous.positions,
      to: @current.positions,
    })

    return
  }

  var before = List.filled_by(@in_order, place => u32(place)), after = copy before
  for move in @moves {
    before.push(move.before)
    after.push(move.after)
  }

  objects = after.map(place => @current.objects[place])
  (from, to) = (@previous.positions.select(before), @current.positions.select(after))
  screen(Step { start, end, objects, from, to })
}
