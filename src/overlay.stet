// Puts the fleet's fitted positions into the catalog's steps, in place of the objects it replaces.
import ./coverage { Coverage, Span }
import ./fit
import ./fleet { Fleet }
import ./names { Names }
import ./positions { Positions }
import ./space { Point, Segment, Time }
import ./tracks { Step }

// `previous` and `current` have each fleet object's position at the catalog's last two times.
// `is_replaced` goes by the catalog's own numbers.
pub type Overlay {
  fleet: Frozen<Fleet>,
  time: Time? = none,
  previous: List<Point?> = [],
  current: List<Point?> = [],
  is_replaced: List<Bool> = [],
  scene: Scene = Scene {},
  pub readonly coverage: Coverage,
}

pub data BadFit { name: Text, time: Time }

pub fn BadFit.message(self) -> Text {
  "the fitted position of {@name} at time {space.format(@time)} isn't between -1e10 and 1e10"
}

pub fn Overlay.new(fleet: Frozen<Fleet>) -> Overlay {
  Overlay { fleet, coverage: Coverage.new(fleet.tracks.size) }
}

// Takes the catalog's names so far, before a step that may have new ones.
pub inline fn Overlay.learn(edit self, names: Names) {
  for object in @is_replaced.size..names.count() {
    @is_replaced.push(@fleet.names.find(names.name(u32(object))) is not none)
  }
}

// Takes each of the catalog's times in order, once the step before it has been screened.
pub inline fn Overlay.advance_to(edit self, time: Time) {
  if @time == time { return }

  @previous = replace(edit @current, positions_at(@fleet, time))
  @time = time
}

fn positions_at(fleet: Fleet, time: Time) -> List<Point?> {
  var points = List<Point?>()
  for object, track in fleet.tracks {
    points.push(track.position_at(time) catch fit.TooLarge(_) {
      fail BadFit { name: fleet.names.text(u32(object)), time }
    })
  }

  points
}

// Takes the catalog's step between the last two times. `screen` gets it with the fleet in it.
pub fn Overlay.add_to(edit self, step: Step, screen: fn(Step)) {
  require @time == step.end

  paths = List.filled_by(@current.size, object => between(@previous[object], @current[object]))
  @scene.clear()
  @scene.add_catalog(step, @is_replaced, u32(paths.size))
  @scene.add_fleet(paths)
  screen(Step(step.start, step.end, @scene.objects, @scene.from, @scene.to))

  span = Span { start: step.start, end: step.end }
  @coverage.add(Coverage { catalog: span, objects: paths.map(path => path.map(_ => span)) })
}

fn between(from: Point?, to: Point?) -> Segment? { Segment { from: try from, to: try to } }

// What a Step borrows. It's reused at each step.
data Scene {
  objects: List<u32> = [],
  from: Positions = Positions.new(),
  to: Positions = Positions.new(),
}

fn Scene.clear(edit self) {
  @objects.clear()
  @from.clear()
  @to.clear()
}

// The catalog's objects are numbered after the fleet's. They're copied in runs, between those that
// are replaced.
fn Scene.add_catalog(edit self, step: Step, is_replaced: [Bool], fleet_size: u32) {
  var start: Size = 0
  for at, object in step.objects {
    if is_replaced[object] {
      @add_run(step, start, at, fleet_size)
      start = at + 1
    }
  }

  @add_run(step, start, step.objects.size, fleet_size)
}

fn Scene.add_run(edit self, step: Step, start: Size, end: Size, fleet_size: u32) {
  @objects.extend(step.objects[start..end].map(object => fleet_size + object))
  @from.extend(step.from, start, end - start)
  @to.extend(step.to, start, end - start)
}

fn Scene.add_fleet(edit self, paths: [Segment?]) {
  for object, found in paths {
    path = found else continue
    @objects.push(u32(object))
    @from.push(path.from)
    @to.push(path.to)
  }
}
