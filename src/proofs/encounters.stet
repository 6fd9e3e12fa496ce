part of encounters

proof fn rounding_keeps_order(a: Pass, b: Pass) {
  claim if a.miss < b.miss { is_nearer(a, b) and not is_nearer(b, a) }

  if a.miss < b.miss {
    edge = (2 * a.miss + 1) * (2 * a.miss + 1)
    fractions_in_order(
      4 * a.approach.scaled_square.value(),
      a.approach.at.whole,
      edge,
      1,
      4 * b.approach.scaled_square.value(),
      b.approach.at.whole,
    )
  }
}

// If a / p is below b / q, which is at most c / r, then it's below that too.
proof fn fractions_in_order(a: Int, p: Int, b: Int, q: Int, c: Int, r: Int) {
  require p > 0, q > 0, r > 0
  claim if a * q < b * p and b * r <= c * q { a * r < c * p }
}

proof fn nearer_is_one_way(a: Pass, b: Pass) {
  about is_nearer(a, b)
  claim not (is_nearer(a, b) and is_nearer(b, a))
}

proof fn nearer_still(a: Pass, b: Pass, c: Pass) {
  about is_nearer(a, b), is_nearer(c, b)
  claim if is_nearer(a, b) and not is_nearer(c, b) { is_nearer(a, c) and not is_nearer(c, a) }
}
