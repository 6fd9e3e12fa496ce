// Turns samples, which come in order of time, into the segments of each time step.
import ./lineup { Lineup, are_distinct }
import ./names { Names }
import ./positions { Positions }
import ./samples { BadSample, checked_name }
import ./space { Point, Segment, Period, Time }

// Over a longer step, a straight path is too far from an orbit to go without a warning.
const longest_step = 600_000_000

// The time between two samples. Object `objects[i]` moves from point `i` of `from` to that of `to`.
pub type Step {
  pub readonly start: Time,
  pub readonly end: Time,
  pub readonly objects: [u32],
  pub readonly from: read Positions,
  pub readonly to: read Positions,
}
  claim are_distinct(@objects)

pub inline fn Step.new(
  start: Time,
  end: Time,
  objects: [u32],
  from: Positions,
  to: Positions,
) -> Step {
  proved require are_distinct(objects)

  Step { start, end, objects, from, to }
}

// The segment between the points that were stored.
pub spec fn Step.path(self, at: Int) -> Segment {
  Segment { from: @from.stored(at), to: @to.stored(at) }
}

pub inline fn Step.segment(self, at: Int) -> Segment {
  claim result == @path(at)

  Segment { from: @from.point(at), to: @to.point(at) }
}

pub inline fn Step.prefetch(self, at: Int) {
  @objects.prefetch(at)
  @from.prefetch(at)
  @to.prefetch(at)
}

// The samples at one time, in the order that they came. Objects from number `first_new` on have no
// earlier sample.
data Frame { time: Time? = none, first_new: Size = 0, positions: Positions = Positions.new() }

// `current` is still being filled. `lineup` says whose samples are in each frame.
pub type Tracks {
  pub readonly names: Names,
  lineup: Lineup = Lineup.new(),
  timeline: Timeline = Timeline {},
  first_count: Size? = none,
  has_path: List<Bool> = [],
  previous: Frame = Frame {},
  current: Frame = Frame {},
}
  claim @previous.positions.count() == @lineup.previous.size
  claim @current.positions.count() == @lineup.current.size

// The objects that were seen. The first `first_count` were there at the first time. One that has
// only one sample has no path, so it can't be screened.
pub data Roster { names: Names, first_count: Size, has_path: List<Bool> }

// `extent` runs from the first sample to the last, and `gaps` has the steps that are too long.
pub data Timeline { extent: Period? = none, gaps: List<Period> = [] }

// Takes the timeline of the samples that follow.
pub fn Timeline.append(edit self, later: Timeline) {
  @extent = space.joined(@extent, later.extent)
  @gaps.extend(later.gaps)
}

pub fn Tracks.new() -> Tracks { Tracks { names: Names.new() } }

// Each object with a sample at both of the last two times has a segment, which runs from the one to
// the other, and there are no other segments.
spec fn Tracks.is_latest_step(self, step: Step) -> Bool {
  @previous.time == step.start
    and @current.time == step.end
    and (every object in @lineup.current {
      not @lineup.previous.has(object) or step.objects.has(object)
    })
    and every at, object in step.objects {
      (any place, other in @lineup.previous {
        other == object and @previous.positions.stored(place) == step.path(at).from
      })
        and any place, other in @lineup.current {
          other == object and @current.positions.stored(place) == step.path(at).to
        }
    }
}

// The current time and the samples so far are as they were.
spec fn Tracks.has_samples_of(self, earlier: Tracks) -> Bool {
  identical(@previous, earlier.previous)
    and @current.time == earlier.current.time
    and @timeline.gaps == earlier.timeline.gaps
    and @lineup.previous == earlier.lineup.previous
    and earlier.lineup.current.is_prefix_of(@lineup.current)
    and every at in 0..earlier.lineup.current.size {
      @current.positions.stored(at) == earlier.current.positions.stored(at)
    }
}

// The samples that were current are now the previous ones.
spec fn Tracks.follows(self, earlier: Tracks) -> Bool {
  identical(@previous, earlier.current)
    and @lineup.previous == earlier.lineup.current
    and @lineup.current.is_empty()
}

// Sets the time of the samples that follow. If that completes a step, `screen` gets it.
pub inline fn Tracks.advance_to(edit self, time: Time, screen: fn(Step)) {
  claim fails == (old @current.time is some(latest) and time < latest)
  claim before hand_over(step, _) { (old self).is_latest_step(step) }
  claim if succeeds and old @current.time is some(latest) and latest < time {
    @follows(old self) and hand_over.calls.size == Int(old @previous.time is not none)
  } else {
    hand_over never called
  }

  claim if old @current.time == time { identical(self, old self) }
  claim if succeeds { @current.time == time }

  // Each step of over 600 s is recorded once, even if no track crosses it.
  claim if old @current.time is some(start) and time - start > 600 * 1_000_000 {
    @timeline.gaps == old @timeline.gaps + [Period { start, end: time }]
  } else {
    @timeline.gaps == old @timeline.gaps
  }

  if @current.time == time { return }
  if @current.time is some(latest) {
    if time < latest { fail BadSample.out_of_order }
    if time - latest > longest_step { @timeline.gaps.push(Period { start: latest, end: time }) }
    @close_frame(screen)
  }

  @current.time = time
  @timeline.extent = Period { start: @timeline.extent?.start else time, end: time }
}

pub fn Tracks.add(edit self, name: [u8], position: Point) {
  claim @has_samples_of(old self)

  // A sample is never dropped in silence.
  claim if succeeds {
    @lineup.current.size == old @lineup.current.size + 1
      and @current.positions.stored(old @lineup.current.size) == position
  }

  // A known object's sample is taken just if it continues its track.
  claim if (old self).look_up(name) is some(known) {
    succeeds == (@lineup.previous.has(known) and not (old @lineup.current).has(known))
      and (fails or @lineup.current.last() == known)
  }

  // No track skips a time, at which an encounter could hide.
  claim if succeeds and @lineup.current.last() is some(object) {
    @lineup.previous.has(object) or object == (old @lineup).object_count()
  }

  if @look_up(name) is some(object) {
    if @lineup.has_sample(object) { fail BadSample.repeated(@names.text(object)) }
    if not @lineup.is_awaited(object) {
      missing = @previous.time else panic("it had an earlier sample")
      fail BadSample.skipped_time(@names.text(object), missing)
    }

    @lineup.continue_track(object)
  } else {
    _ = @names.add(checked_name(name))
    @has_path.push(false)
    @lineup.start_track()
  }

  @current.positions.push(position)
}

// The objects that are likely to come next, in order, if the next sample has this time.
pub fn Tracks.expected_objects(self, time: Time) -> [u32] {
  if @current.time == time { @lineup.previous[@lineup.expected..] } else { @lineup.current[..] }
}

// Adds samples of the first `count` expected objects, whose points start at index `first`. It stops
// before one that `add` would refuse, and returns how many it added.
pub fn Tracks.add_expected(edit self, count: Size, points: Positions, first: Size) -> Size {
  claim @has_samples_of(old self)
  claim @lineup.current == old @lineup.current + @lineup.previous[old @lineup.expected..][..result]
  claim every k in 0..result {
    @current.positions.stored(old @lineup.current.size + k) == points.stored(first + k)
  }

  added = @lineup.continue_expected(count)
  @current.positions.extend(points, first, added)
  added
}

// `screen` gets the last step, once there are no more samples.
pub fn Tracks.finish(take self, screen: fn(Step)) -> (Roster, Timeline) {
  claim before hand_over(step, _) { (old self).is_latest_step(step) }
  claim hand_over.calls.size == Int((old self).has_step())
  claim result.1.gaps == old @timeline.gaps

  @close_frame(screen)
  (Roster { names: @names, first_count: @first_count else 0, has_path: @has_path }, @timeline)
}

spec fn Tracks.has_step(self) -> Bool { @previous.time is not none and @current.time is not none }

// Objects usually come in the same order each time, so a guess saves most searches.
inline fn Tracks.look_up(self, name: [u8]) -> u32? {
  if @lineup.previous.get(@lineup.expected) is some(guess) and @names.name(guess) == name {
    return guess
  }

  @names.find(name)
}

fn Tracks.close_frame(edit self, screen: fn(Step)) {
  claim before hand_over(step, _) { (old self).is_latest_step(step) }
  claim hand_over.calls.size == Int((old self).has_step())
  claim @follows(old self)

  if @previous.time is some(start) and @current.time is some(end) {
    @pass_on_step(start, end, screen)
  }

  // Objects are numbered as they appear, so those that were new in `previous` are a range.
  for object in @previous.first_new..@current.first_new {
    @has_path[object] = @lineup.has_sample(u32(object))
  }

  @first_count = @first_count else @names.count()
  swap(edit @previous, edit @current)
  @current.first_new = @names.count()
  @current.positions.clear()
  @lineup.advance()
}

fn Tracks.pass_on_step(self, start: Time, end: Time, screen: fn(Step)) {
  proved require @previous.time == start, @current.time == end
  claim before hand_over(step, _) { @is_latest_step(step) }
  claim hand_over.calls.size == 1

  if @lineup.is_in_order() {
    return hand_over(
      Step(start, end, @lineup.current, @previous.positions, @current.positions),
      screen,
    )
  }

  (before, after) = @lineup.matches()
  objects = after.map(place => @lineup.current[place])
  (from, to) = (@previous.positions.select(before), @current.positions.select(after))
  hand_over(Step(start, end, objects, from, to), screen)
}

// A claim can't name the calls of `screen`, so they all go through here.
inline fn hand_over(step: Step, screen: fn(Step)) { screen(step) }
