// The span of time that the user asks for. It only picks rows from the finished list, so it can't
// cut an encounter short.
import ./space { Time }

// Both ends are included. One that wasn't given is the input's own, so it leaves nothing out.
pub data Span { from: Time? = none, to: Time? = none }

pub fn Span.has(self, time: Time) -> Bool {
  claim result
    == (not (@from is some(from) and time < from) and not (@to is some(to) and time > to))

  (@from else time) <= time <= (@to else time)
}
