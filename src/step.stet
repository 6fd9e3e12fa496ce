// Finds the close passes in one time step.
import ./approach { Approach }
import ./cell_table { CellTable }
import ./grid { Grid }
import ./sieve
import ./space { Distance, Segment }

pub data Settings { distance: Distance, cell_size: Distance? }

// Two segments that come within range, by their indexes. `first` is the lower.
pub data Hit { first: u32, second: u32, approach: Approach }

// Returns each close pair once, in order. The table is only working space.
pub fn find_hits(segments: [Segment], settings: Settings, edit table: CellTable) -> List<Hit> {
  mean_span = Int(segments.sum(segment => i128(grid.span(segment))) / max(segments.size, 1))
  table.fill(Grid.new(mean_span * 3 / 2, settings.distance, settings.cell_size), segments)

  // A pair turns up once for each cell that it shares.
  var suspects = sieve.suspects(table, segments, settings.distance)
  suspects.sort()
  suspects.dedup()
  suspects.filter_map(pair => {
    (first, second) = (u32(pair >> 32), u32.wrap(pair))
    found = try approach.close_pass(segments[first], segments[second], settings.distance)
    Hit { first, second, approach: found }
  })
}
