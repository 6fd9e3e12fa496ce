// The span of time that the user asks for.
import ./approach { AnyInstant, between }
import ./portion { Portion }
import ./space { Time }

// Both ends are included. One that wasn't given is the input's own, so it leaves nothing out.
pub data Window { from: Time? = none, to: Time? = none }

pub spec fn Window.has(self, time: Int) -> Bool { @has_fraction(time, 1) }

// Whether the time `scaled / scale` is in the window.
pub spec fn Window.has_fraction(self, scaled: Int, scale: Int) -> Bool {
  not (@from is some(from) and scaled < from * scale)
    and not (@to is some(to) and scaled > to * scale)
}

// The part of a step that's in the window.
pub fn Window.portion_of(self, start: Time, end: Time) -> Portion {
  require start < end
  claim every t: AnyInstant {
    result.has(t)
      == (t.is_in_step() and @has_fraction(between(start, end, t.elapsed, t.whole), t.whole))
  }

  Portion {
    first: max(@from else start, start) - start,
    last: min(@to else end, end) - start,
    whole: end - start,
  }
}
