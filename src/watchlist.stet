// Whose encounters are listed: every object's, or just the fleet's.

// In a step, the fleet's objects have the lowest numbers.
pub type Watchlist = everything | fleet(size: Size)

pub inline fn Watchlist.has(self, object: u32) -> Bool {
  claim result == not (self is :fleet(size) and object >= size)

  match self {
    :everything => true
    :fleet(size) => object < size
  }
}

// A pair is wanted if at least one of its objects is watched.
pub inline fn Watchlist.wants(self, a: u32, b: u32) -> Bool {
  claim result == not (self is :fleet(size) and min(a, b) >= size)

  @has(a) or @has(b)
}
