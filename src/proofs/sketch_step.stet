// What's true of each chord and each pair is true of the step's lists.
part of sketch

spec fn Floats.spot(self, at: Int) -> [F32; 3] {
  [@x.get(at) else 0.0, @y.get(at) else 0.0, @z.get(at) else 0.0]
}

spec fn Columns.chord(self, at: Int) -> Chord { Chord { from: @from.spot(at), to: @to.spot(at) } }

spec fn Columns.stand_for(self, step: Step) -> Bool {
  every at in 0..step.objects.size { @chord(at).stands_for(step.path(at)) }
}

spec fn Scale.is_tame_square(self, length_square: F32) -> Bool {
  0.0 <= length_square <= F32(@tame_length) * F32(@tame_length)
}

spec fn Scale.has_drawn(
  self,
  chord: Chord,
  sketch: Sketch,
  place: Place,
  longest_square: F32,
) -> Bool {
  @is_drawing_of(chord, sketch, place)
    and (not @is_tame(chord) or chord.length_square() <= longest_square)
}

spec fn Scale.is_drawing_of(self, chord: Chord, sketch: Sketch, place: Place) -> Bool {
  opaque

  sketch == @sketch(chord) and place == @place(chord)
}

proof fn all_are_drawn(
  step: Step,
  scale: Scale,
  columns: Columns,
  sketches: [Sketch],
  places: [Place],
  longest_square: F32,
) {
  spec count = step.objects.size
  spec longest = scale.length_in_units(longest_square)

  require count <= sketches.size, count <= places.size, columns.stand_for(step)
  require scale.is_tame_square(longest_square), scale.fits(longest)
  require every at in 0..count {
    scale.has_drawn(columns.chord(at), sketches[at], places[at], longest_square)
  }

  claim is_drawn(step, scale, sketches, places, scale.limits(longest))

  prove every at in 0..count {
    places[at].level() == sketches[at][lowest_field]
      and places[at].level() < scale.levels
      and places[at].covers(scale.grid, step.path(at))
  } by {
    one_is_drawn(scale, columns.chord(at), step.path(at), sketches[at], places[at], longest_square)
  }

  prove every i in 0..count {
    every j in 0..count {
      if come_within(step.path(i), step.path(j), scale.distance) {
        may_meet(sketches[i], sketches[j], scale.limits(longest))
      }
    }
  } by {
    one_is_drawn(scale, columns.chord(i), step.path(i), sketches[i], places[i], longest_square)
    one_is_drawn(scale, columns.chord(j), step.path(j), sketches[j], places[j], longest_square)
    two_are_drawn(
      scale,
      longest,
      [columns.chord(i), columns.chord(j)],
      [step.path(i), step.path(j)],
      [sketches[i], sketches[j]],
    )
  }
}

spec fn Scale.has_sketched(
  self,
  chord: Chord,
  segment: Segment,
  sketch: Sketch,
  longest: Int,
) -> Bool {
  opaque

  chord.stands_for(segment)
    and sketch[lowest_field] == @lowest_level(chord)
    and sketch[highest_field] == @highest_level(chord)
    and (sketch[lowest_field] == wild or @has_ends(sketch, segment, longest))
}

proof fn one_is_drawn(
  scale: Scale,
  chord: Chord,
  segment: Segment,
  sketch: Sketch,
  place: Place,
  longest_square: F32,
) {
  require chord.stands_for(segment),
    scale.is_tame_square(longest_square),
    scale.has_drawn(chord, sketch, place, longest_square)
  claim place.level() == sketch[lowest_field]
    and place.level() < scale.levels
    and place.covers(scale.grid, segment)
  claim scale.has_sketched(chord, segment, sketch, scale.length_in_units(longest_square))

  place_covers(scale, chord, segment)
  if scale.is_tame(chord) {
    ends_are_drawn(scale, chord, segment, sketch, longest_square)
  }
}

proof fn two_are_drawn(
  scale: Scale,
  longest: Int,
  chords: [Chord; 2],
  segments: [Segment; 2],
  sketches: [Sketch; 2],
) {
  require scale.fits(longest), come_within(segments[0], segments[1], scale.distance)
  require scale.has_sketched(chords[0], segments[0], sketches[0], longest)
  require scale.has_sketched(chords[1], segments[1], sketches[1], longest)
  claim may_meet(sketches[0], sketches[1], scale.limits(longest))

  geometry.meeting(segments[0], segments[1], scale.distance)
  prove every t: AnyInstant {
    if geometry.meet_at(segments[0], segments[1], t, scale.distance) {
      may_meet(sketches[0], sketches[1], scale.limits(longest))
    }
  } by {
    levels_overlap(scale, segments[0], segments[1], chords[0], chords[1], t)
    if sketches[0][lowest_field] != wild and sketches[1][lowest_field] != wild {
      limits_are_met(scale, longest, segments[0], segments[1], sketches[0], sketches[1], t)
    }
  }
}
