// The encounters that are over, as they'll be listed.
import ./encounters { Pass }
import ./space { Distance, Time }

// `a` and `b` are the numbers of the two objects, in either order.
pub data Row { time: Time, a: u32, b: u32, miss: Distance }

pub fn Row.of(pass: Pass) -> Row {
  Row { time: pass.time, a: pass.pair.lower, b: pass.pair.higher, miss: pass.miss }
}
