// Keeps track of when each fleet object was screened, so that the user can be told when it wasn't.
import ./names { Names }
import ./space { Span, joined }

// `catalog` has all of the steps so far, and `objects` those that each fleet object was in.
pub data Coverage { catalog: Span? = none, objects: List<Span?> }

// An empty list would look like an all-clear.
pub data NothingScreened {}

pub fn Coverage.new(fleet_size: Size) -> Coverage {
  Coverage { objects: List.filled(fleet_size, none) }
}

// Takes the coverage of the steps that follow. No track has a gap, so there's nothing between.
pub fn Coverage.add(edit self, later: Coverage) {
  require later.objects.size == @objects.size

  @catalog = joined(@catalog, later.catalog)
  for object, span in later.objects { @objects[object] = joined(@objects[object], span) }
}

// A fleet object that was left out of some of the steps, or of all.
pub data Shortfall { object: u32, screened: Span? }

pub fn Shortfall.message(self, name: Str) -> Text {
  Span { start, end } =
    @screened else return "{name} covers no step of the catalog, so it wasn't screened"

  "{name} was only screened from {space.format(start)} to {space.format(end)}"
}

// They're in byte order of the names.
pub fn Coverage.shortfalls(self, names: Names) -> List<Shortfall> {
  claim fails == every span in @objects { span is none }

  // Each object is here once, unless it was screened from the catalog's first time to its last.
  claim if succeeds {
    every object, span in @objects {
      result.count(short => short.object == object and short.screened == span)
        == Int(span != @catalog)
    }
  }

  if @objects.all(span => span is none) { fail NothingScreened {} }

  var found = List<Shortfall>()
  for object, screened in @objects {
    invariant every other, span in @objects {
      found.count(short => short.object == other and short.screened == span)
        == Int(other < object and span != @catalog)
    }

    if screened != @catalog { found.push(Shortfall { object: u32(object), screened }) }
  }

  found.sort_by(short => names.name(short.object))
  found
}
