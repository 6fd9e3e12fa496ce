// Puts the fleet's fitted positions into the catalog's steps, in place of the objects it replaces.
import ./coverage { Coverage }
import ./fit
import ./fleet { Fleet }
import ./names { Names }
import ./scene { Scene }
import ./space { Point, Segment, Period, Time }
import ./tracks { Step }

// `previous` and `current` have each fleet object's position at the catalog's last two times.
// `is_replaced` goes by the catalog's own numbers.
pub type Overlay {
  fleet: Frozen<Fleet>,
  time: Time? = none,
  previous: List<Point?> = [],
  current: List<Point?> = [],
  is_replaced: List<Bool> = [],
  scene: Scene = Scene.new(),
  pub readonly coverage: Coverage,
}

pub data BadFit { name: Text, time: Time }

pub fn BadFit.message(self) -> Text {
  "the fitted position of {@name} at time {space.format(@time)} isn't between -1e10 and 1e10"
}

pub fn Overlay.new(fleet: Frozen<Fleet>) -> Overlay {
  Overlay { fleet, coverage: Coverage.new(fleet.tracks.size) }
}

// Takes the catalog's names so far, before a step that may have new ones.
pub inline fn Overlay.learn(edit self, names: Names) {
  for object in @is_replaced.size..names.count() {
    @is_replaced.push(@fleet.names.find(names.name(u32(object))) is not none)
  }
}

// Takes each of the catalog's times in order, once the step before it has been screened.
pub inline fn Overlay.advance_to(edit self, time: Time) {
  if @time == time { return }

  @previous = replace(edit @current, positions_at(@fleet, time))
  @time = time
}

fn positions_at(fleet: Fleet, time: Time) -> List<Point?> {
  claim if succeeds {
    result.size == fleet.tracks.size
      and every object, track in fleet.tracks { (result[object] is not none) == track.covers(time) }
  }

  var points = List<Point?>()
  for object, track in fleet.tracks {
    points.push(track.position_at(time) catch fit.TooLarge(_) {
      fail BadFit { name: fleet.names.text(u32(object)), time }
    })
  }

  points
}

// Takes the catalog's step between the last two times. `screen` gets it with the fleet in it.
pub fn Overlay.add_to(edit self, step: Step, screen: fn(Step)) {
  require @time == step.end

  paths = List.filled_by(@current.size, object => between(@previous[object], @current[object]))
  @scene.fill(step, @is_replaced, paths)
  screen(Step(step.start, step.end, @scene.objects, @scene.from, @scene.to))

  period = Period { start: step.start, end: step.end }
  @coverage.add(Coverage { catalog: period, objects: paths.map(path => path.map(_ => period)) })
}

fn between(from: Point?, to: Point?) -> Segment? { Segment { from: try from, to: try to } }
