// Puts the fleet's fitted positions into the catalog's steps, in place of the objects it replaces.
import ./coverage { Coverage, Span }
import ./fit
import ./fleet { Fleet }
import ./lineup { are_distinct }
import ./names { Names }
import ./positions { Positions }
import ./space { Point, Segment, Time }
import ./tracks { Step }

// `previous` and `current` have each fleet object's position at the catalog's last two times.
// `is_replaced` goes by the catalog's own numbers.
pub type Overlay {
  fleet: Frozen<Fleet>,
  time: Time? = none,
  previous: List<Point?> = [],
  current: List<Point?> = [],
  is_replaced: List<Bool> = [],
  pub readonly coverage: Coverage,
}

pub data BadFit { name: Text, time: Time }

pub fn BadFit.message(self) -> Text {
  "the fitted position of {@name} at time {space.format(@time)} isn't between -1e10 and 1e10"
}

pub fn Overlay.new(fleet: Frozen<Fleet>) -> Overlay {
  Overlay { fleet, coverage: Coverage.new(fleet.tracks.size) }
}

// Takes the catalog's names so far, before a step that may have new ones.
pub inline fn Overlay.learn(edit self, names: Names) {
  for object in @is_replaced.size..names.count() {
    @is_replaced.push(@fleet.names.find(names.name(u32(object))) is not none)
  }
}

// Takes each of the catalog's times in order, once the step before it has been screened.
pub inline fn Overlay.advance_to(edit self, time: Time) {
  if @time == time { return }

  @previous = replace(edit @current, positions_at(@fleet, time))
  @time = time
}

fn positions_at(fleet: Fleet, time: Time) -> List<Point?> {
  var points = List<Point?>()
  for object, track in fleet.tracks {
    points.push(track.position_at(time) catch fit.TooLarge(_) {
      fail BadFit { name: fleet.names.text(u32(object)), time }
    })
  }

  points
}

// Takes the catalog's step between the last two times. `screen` gets it with the fleet in it.
pub fn Overlay.add_to(edit self, step: Step, screen: fn(Step)) {
  require @time == step.end

  Scene { objects, from, to } = @scene(step)
  screen(Step(step.start, step.end, objects, from, to))

  span = Span { start: step.start, end: step.end }
  @coverage.add(Coverage {
    catalog: span,
    objects: List.filled_by(@fleet.tracks.size, object => @segment(u32(object)).map(_ => span)),
  })
}

// What a Step borrows.
data Scene { objects: List<u32>, from: Positions, to: Positions }

// The fleet's objects keep their numbers, and the catalog's are numbered after them.
fn Overlay.scene(self, step: Step) -> Scene {
  claim are_distinct(result.objects)

  var kept = List<u32>()
  for at, object in step.objects {
    if not @is_replaced[object] { kept.push(u32(at)) }
  }

  fleet_size = u32(@fleet.tracks.size)
  var scene = Scene {
    objects: kept.map(at => fleet_size + step.objects[at]),
    from: step.from.select(kept),
    to: step.to.select(kept),
  }

  for object in 0..fleet_size {
    path = @segment(object) else continue
    scene.objects.push(object)
    scene.from.push(path.from)
    scene.to.push(path.to)
  }

  scene
}

fn Overlay.segment(self, object: u32) -> Segment? {
  Segment { from: try @previous[object], to: try @current[object] }
}
