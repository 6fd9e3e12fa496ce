part of sieve

// One entry of a run.
spec data Lane {
  start_u: i16,
  start_v: i16,
  end_u: i16,
  end_v: i16,
  lowest: i16,
  highest: i16,
  bucket: i16,
}

spec fn Run.lane(self, at: Int) -> Lane {
  Lane {
    start_u: @start_u.get(at) else 0,
    start_v: @start_v.get(at) else 0,
    end_u: @end_u.get(at) else 0,
    end_v: @end_v.get(at) else 0,
    lowest: @lowest.get(at) else 0,
    highest: @highest.get(at) else 0,
    bucket: @bucket.get(at) else 0,
  }
}

spec fn Rows.lane(self, k: Int) -> Lane {
  require 0 <= k < lanes

  Lane {
    start_u: @start_u[k],
    start_v: @start_v[k],
    end_u: @end_u[k],
    end_v: @end_v[k],
    lowest: @lowest[k],
    highest: @highest[k],
    bucket: @bucket[k],
  }
}

spec fn sketch_of(entry: Entry, index_bits: IndexBits, sketches: [Sketch]) -> Sketch {
  sketches.get(index_of(entry, index_bits)) else [0; 8]
}

// The two axes that a bucket is seen by.
spec fn axes_of(bucket: i16) -> (Int, Int) {
  opaque

  claim (result.0 == 0 or result.0 == 2)
    and (result.1 == 1 or result.1 == 2)
    and result.0 != result.1

  (along_x, along_y) = line_of_sight(bucket)
  (if along_x { 2 } else { 0 }, if along_y { 2 } else { 1 })
}

spec fn is_seen(bucket: i16, x: i16, y: i16, z: i16, u: i16, v: i16) -> Bool {
  u == (if axes_of(bucket).0 == 2 { z } else { x })
    and v == (if axes_of(bucket).1 == 2 { z } else { y })
}

spec fn lane_for(entry: Entry, index_bits: IndexBits, sketches: [Sketch]) -> Lane {
  opaque

  (own, bucket) = (sketch_of(entry, index_bits, sketches), i16.wrap(entry >> index_bits))
  (u, v) = axes_of(bucket)
  Lane {
    start_u: own[u],
    start_v: own[v],
    end_u: own[end_field + u],
    end_v: own[end_field + v],
    lowest: own[lowest_field],
    highest: own[highest_field],
    bucket,
  }
}

spec fn Run.has_all(self, entries: [Entry], index_bits: IndexBits, sketches: [Sketch]) -> Bool {
  entries.size + lanes <= @bucket.size
    and every at, entry in entries { @lane(at) == lane_for(entry, index_bits, sketches) }
}

proof fn either_mask(entry: Entry, index_bits: IndexBits, size: Size) {
  require size.is_power_of_two(), index_of(entry, index_bits) < size
  claim entry & u32(min(1 << index_bits, size) - 1) == index_of(entry, index_bits) by {
    cases index_bits
  }
}
