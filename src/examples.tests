// Helpers that several modules' tests share.
import ./fleet { Fleet }
import ./lines { LineReader }
import ./positions { Positions }
import ./space { Segment }
import ./tracks { Step }

// What a Step borrows, for objects that are numbered as their segments are.
pub data OwnedStep {
  objects: List<u32> = [],
  from: Positions = Positions.new(),
  to: Positions = Positions.new(),
}

pub fn OwnedStep.of(segments: [Segment]) -> OwnedStep {
  var owned = OwnedStep {}
  for object, segment in segments {
    owned.objects.push(u32(object))
    owned.from.push(segment.from)
    owned.to.push(segment.to)
  }

  owned
}

pub fn OwnedStep.step(self) -> Step { Step(0, 1, @objects, @from, @to) }

// Takes samples that are separated by spaces.
pub fn csv_of(samples: Str) -> Text { "time,object,x,y,z\n" + samples.replace(" ", "\n") + "\n" }

pub fn fleet_in(contents: Str) -> Fleet {
  var own = Fleet.new(), reader = LineReader.new(has_header: true)
  reader.add(contents, (block, edit lines) => own.add_lines(block, edit lines))
  reader.finish()
  own
}
