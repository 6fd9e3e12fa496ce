// Matches the objects that were sampled at one time with those of the time before.

// `previous` and `current` have the objects' numbers, in the order that their samples came, and
// `current` is still being filled. `places` has each object's index in the latest of those lists
// that it's in, so there's nothing to update for as long as the objects keep their order.
//
// The first `in_order` objects are in the same places in both. `moves` has the places of the others
// that are in both. `expected` is the place in `previous` of the object that's likely to come next.
pub type Lineup {
  pub readonly previous: List<u32> = [],
  pub readonly current: List<u32> = [],
  pub readonly expected: Size = 0,
  places: List<u32> = [],
  in_order: Size = 0,
  moves: List<Move> = [],
}
  claim every at, object in @current { @places.get(object) is some(place) and place == at }
  claim every at, object in @previous {
    @places.get(object) is some(place) and (place == at or @current.get(place) == object)
  }
  claim are_distinct(@previous)
  claim @in_order <= @previous.size and @in_order <= @current.size
  claim every at in 0..@in_order { @previous[at] == @current[at] }
  claim @in_order < @current.size or @expected == @in_order
  claim every move in @moves {
    move.before < @previous.size
      and @in_order <= move.after < @current.size
      and @previous[move.before] == @current[move.after]
  }
  claim every j in 0..@moves.size {
    every i in 0..j { @moves[i].after < @moves[j].after }
  }
  claim every at in @in_order..@current.size {
    not @previous.has(@current[at]) or any move in @moves { move.after == at }
  }

data Move { before: u32, after: u32 }

pub spec fn are_distinct(objects: [u32]) -> Bool {
  every j in 0..objects.size {
    every i in 0..j { objects[i] != objects[j] }
  }
}

pub fn Lineup.new() -> Lineup { Lineup {} }

// Objects are numbered as they appear.
pub fn Lineup.object_count(self) -> Size { @places.size }

pub inline fn Lineup.is_in_order(self) -> Bool {
  claim if result { @current.is_prefix_of(@previous) }

  @in_order == @current.size
}

// Whether the object has a sample at the current time.
pub inline fn Lineup.has_sample(self, object: u32) -> Bool {
  claim result == @current.has(object)

  @current.get(@places[object]) == object
}

// Whether an object that has no sample yet had one at the time before.
pub inline fn Lineup.is_awaited(self, object: u32) -> Bool {
  proved require not @current.has(object)
  claim result == @previous.has(object)

  @previous.get(@places[object]) == object
}

pub fn Lineup.start_track(edit self) {
  claim @object_count() == (old self).object_count() + 1
  claim @current.size == old @current.size + 1
    and @current == old @current + [u32((old self).object_count())]

  object = u32(@places.size)
  @places.push(u32(@current.size))
  @current.push(object)
}

pub inline fn Lineup.continue_track(edit self, object: u32) {
  proved require @previous.has(object), not @current.has(object)
  claim @current == old @current + [object] and @object_count() == (old self).object_count()
  claim 0 < @expected <= @previous.size and @previous[@expected - 1] == object

  place = @places[object]
  if @is_in_order() and place == @in_order {
    @in_order += 1
  } else {
    @moves.push(Move { before: place, after: u32(@current.size) })
  }

  @expected = Int(place) + 1
  @places[object] = u32(@current.size)
  @current.push(object)
}

// Continues the tracks of the next `count` expected objects. It stops before one that already has a
// sample, and returns how many it continued.
pub fn Lineup.continue_expected(edit self, count: Size) -> Size {
  require @expected + count <= @previous.size
  claim result <= count and @object_count() == (old self).object_count()
  claim @current == old @current + @previous[old @expected..old @expected + result]
  claim result == count or @current.has(@previous[old @expected + result])

  if @is_in_order() {
    @current.extend(@previous[@expected..][..count])
    (@in_order, @expected) = (@in_order + count, @expected + count)
    return count
  }

  var added = 0
  while added < count and not @has_sample(@previous[@expected]) {
    invariant 0 <= added <= count and @expected == old @expected + added

    @continue_track(@previous[@expected])
    added += 1
  }

  added
}

// The places in `previous` and in `current` of each object that's in both.
pub fn Lineup.matches(self) -> (List<u32>, List<u32>) {
  claim result.0.size == result.1.size and are_distinct(result.1)
  claim every k, after in result.1 {
    after < @current.size and @previous.get(result.0[k]) == @current[after]
  }

  claim every at, object in @current {
    not @previous.has(object) or any after in result.1 { after == at }
  }

  kept = List.filled_by(@in_order, place => u32(place))
  (kept + @moves.map(move => move.before), kept + @moves.map(move => move.after))
}

// Moves on to the next time.
pub fn Lineup.advance(edit self) {
  claim @previous == old @current and @current.is_empty() and @expected == 0

  swap(edit @previous, edit @current)
  @current.clear()
  @moves.clear()
  (@in_order, @expected) = (0, 0)
}
