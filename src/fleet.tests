import ./examples { fleet_in }
import ./lines { BadInput }

const header = "time,object,x,y,z\n"

test "each fleet object has its own times, up to 600 s apart" {
  contents = header + "-5,b,1,2,3\n0, a ,0,0,0\n\n0,b,4e0,5,6\n600,a,0,0,0\n9000,c,0,0,0\n"
  fleet = fleet_in(each(contents, "\u{feff}" + contents.replace("\n", "\r\n")))
  expect List.filled_by(3, object => fleet.names.text(u32(object))) == ["b", "a", "c"]
  expect fleet.tracks.map(track => track.knots.map(knot => knot.time))
    == [[-5_000_000, 0], [0, 600_000_000], [9_000_000_000]]
  expect fleet.tracks[0].knots.map(knot => knot.position.x) == [1_000_000, 4_000_000]
}

test "a mistake in the fleet gives its line" {
  (rows, line, message) = each(
    (
      "0,a,0,0,0\n300,b,0,0,0\n600.000001,a,0,0,0\n",
      4,
      "this sample of a is more than 600 s after its previous one",
    ),
    ("1,a,0,0,0\n0,b,0,0,0\n", 3, "the time goes backward, and samples have to be sorted by time"),
    ("0,a,0,0,0\n\n0,a,0,0,0\n", 4, "a already has a sample at this time"),
    ("0,\"a\",0,0,0\n", 2, "an object needs a name, in UTF-8 with no quotes or control characters"),
    ("0,a,0,1e10,0\n0,a", 2, "y isn't between -1e10 and 1e10"),
    ("0,a,0,0\n", 2, "expected five fields: time,object,x,y,z"),
  )

  expect fleet_in(header + rows) fails BadInput { line, message, is_cut_short: false }
}

test "the fleet's header has to be there, and every line has to end" {
  expect fleet_in(each("", "0,a,0,0,0\n", "\n" + header)) fails BadInput.empty()
  expect fleet_in(header + each("0,a,0,0,0", "0,a", " ")) fails BadInput.cut_short(2)
}
