// The segments of one step, from both the catalog and the fleet. The fleet's objects keep their
// numbers, and the catalog's are numbered after them.
import ./lineup { are_distinct }
import ./positions { Positions }
import ./space { Segment }
import ./tracks { Step }

// What a Step borrows. It's reused at each step.
pub type Scene {
  pub readonly objects: List<u32> = [],
  pub readonly from: Positions = Positions.new(),
  pub readonly to: Positions = Positions.new(),
}
  claim @from.count() == @objects.size and @to.count() == @objects.size

pub fn Scene.new() -> Scene { Scene {} }

pub spec fn Scene.path(self, at: Int) -> Segment {
  Segment { from: @from.stored(at), to: @to.stored(at) }
}

// `is_replaced` goes by the catalog's own numbers, and `paths` has each fleet object's segment.
pub fn Scene.fill(edit self, step: Step, is_replaced: [Bool], paths: [Segment?]) {
  claim are_distinct(@objects)

  // No object is lost, unless it's replaced.
  claim every object, path in paths {
    path is none or any other in @objects { other == object }
  }

  claim every object in step.objects {
    is_replaced.get(object) == true or any other in @objects { other == paths.size + object }
  }

  // Each has its own segment, and a replaced one isn't there.
  claim every at, object in @objects {
    if object < paths.size {
      paths[object] == @path(at)
    } else {
      any place, other in step.objects {
        object == paths.size + other
          and is_replaced.get(other) == false
          and @path(at) == step.path(place)
      }
    }
  }

  @clear()
  @add_catalog(step, is_replaced, u32(paths.size))
  @add_fleet(paths)
}

fn Scene.clear(edit self) {
  claim @objects.is_empty()

  @objects.clear()
  @from.clear()
  @to.clear()
}

// The scene has the step's objects at these places, in this order.
spec fn Scene.is_taken_from(self, step: Step, places: [Int], fleet_size: Int) -> Bool {
  places.size == @objects.size and every at, place in places {
    0 <= place < step.objects.size
      and @objects[at] == fleet_size + step.objects[place]
      and @path(at) == step.path(place)
  }
}

// The objects are copied in runs, between those that are replaced.
fn Scene.add_catalog(edit self, step: Step, is_replaced: [Bool], fleet_size: u32) {
  proved require @objects.is_empty()
  claim are_distinct(@objects)
  claim every object in step.objects {
    is_replaced.get(object) == true or any other in @objects { other == fleet_size + object }
  }

  claim every at, object in @objects {
    any place, other in step.objects {
      object == fleet_size + other
        and is_replaced.get(other) == false
        and @path(at) == step.path(place)
    }
  }

  var start: Size = 0
  spec var places: [Int] = []
  for end in 0..step.objects.size + 1 {
    invariant start <= end and @is_taken_from(step, places, fleet_size)
    invariant every place in places {
      place < start and is_replaced.get(step.objects[place]) == false
    }

    invariant every place in 0..min(end, step.objects.size) {
      if place < start {
        is_replaced.get(step.objects[place]) == true or places.has(place)
      } else {
        is_replaced.get(step.objects[place]) == false
      }
    }

    if end < step.objects.size and not is_replaced[step.objects[end]] { continue }
    @add_run(step, start, end, fleet_size)
    spec more = places + range_list(start, end)
    prove every place in start..end { more.has(place) }
    spec places = more
    start = end + 1
  }
}

fn Scene.add_run(edit self, step: Step, start: Size, end: Size, fleet_size: u32) {
  claim @objects.size == old @objects.size + end - start and @keeps(old self)
  claim every at in old @objects.size..@objects.size {
    place = start + at - old @objects.size
    @objects[at] == fleet_size + step.objects[place] and @path(at) == step.path(place)
  }

  @objects.extend(step.objects[start..end].map(object => fleet_size + object))
  @from.extend(step.from, start, end - start)
  @to.extend(step.to, start, end - start)
}

spec fn Scene.keeps(self, earlier: Scene) -> Bool {
  earlier.objects.is_prefix_of(@objects)
    and every at in 0..earlier.objects.size { @path(at) == earlier.path(at) }
}

fn Scene.add_fleet(edit self, paths: [Segment?]) {
  proved require are_distinct(@objects), every object in @objects { object >= paths.size }
  claim @keeps(old self) and are_distinct(@objects)
  claim every object, path in paths {
    path is none or any other in @objects { other == object }
  }

  claim every at in old @objects.size..@objects.size {
    @objects[at] < paths.size and paths[@objects[at]] == @path(at)
  }

  for object, found in paths {
    invariant every at in old @objects.size..@objects.size {
      @objects[at] < object and paths[@objects[at]] == @path(at)
    }

    path = found else continue
    @objects.push(u32(object))
    @from.push(path.from)
    @to.push(path.to)
  }
}
