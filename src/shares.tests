import system { FakeDisk }

with Fs, Disk, FileInfo, FileControl = FakeDisk.new()

// Every line takes ten bytes.
const contents = "a header,\n0,a,0,0,0\n1,a,0,0,0\n1,b,0,0,0\n2,a,0,0,0\n3,a,0,0,0\n"

fn ranges(offsets: [Size]) -> List<(Int, Int)> {
  Fs.files["in"] = contents.bytes
  cut(io.open("in"), contents.size, offsets).map(share => (share.start, share.end))
}

test "neighbors overlap by the samples of one time" {
  expect ranges([each(11..=30)]) == [(0, 40), (20, 60)]
  expect ranges([20, 40]) == [(0, 40), (20, 50), (40, 60)]
}

test "there's one cut at most for each time, and none after the last sample" {
  expect ranges([20, 25, 30]) == [(0, 40), (20, 60)]
  expect ranges([0, 55]) == [(0, 60)]
}
