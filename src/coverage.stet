// Keeps track of when each fleet object was screened, so that the user can be told when it wasn't.
import ./space { Period, joined }

// `catalog` has all of the steps so far, and `objects` those that each fleet object was in.
pub data Coverage { catalog: Period? = none, objects: List<Period?> }

pub fn Coverage.new(fleet_size: Size) -> Coverage {
  Coverage { objects: List.filled(fleet_size, none) }
}

// Takes the coverage of the steps that follow. No track skips a step, so there's nothing between.
pub fn Coverage.add(edit self, later: Coverage) {
  require later.objects.size == @objects.size

  @catalog = joined(@catalog, later.catalog)
  for object, period in later.objects { @objects[object] = joined(@objects[object], period) }
}
