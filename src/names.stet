// The objects' names, numbered as they appear. They're kept end to end, so that going through them
// in order reads little memory.
import masks
import siphash

// Most names can be compared as one vector of this many bytes.
pub const window_size = 64

// The size of a name and the comma after it.
pub type FieldSize = Int where 0 <= it <= window_size

// Name `n` and a comma run from `starts[n]` to `starts[n + 1]`, and a window of zeros follows the
// last. `slots` is a hash table that's at most half full, where each slot holds a name's number
// plus one, or zero.
pub type Names {
  bytes: List<u8> = List.filled(window_size, 0),
  starts: List<Size> = [0],
  slots: List<u32> = [0, 0],
  key: [u8; 16],
}

// The key is random, so that nobody can choose names that collide.
pub fn Names.new() -> Names {
  var key = [u8(0); 16]
  for edit byte in key { byte = u8(Random.below(256)) }
  Names { key }
}

pub fn Names.count(self) -> Size { @starts.size - 1 }

pub inline fn Names.name(self, number: u32) -> [u8] {
  @bytes[@starts[number]..@starts[Int(number) + 1] - 1]
}

pub fn Names.text(self, number: u32) -> Str {
  @name(number).utf8() else panic("it was added as text")
}

// The names, borrowed in a form that a loop can keep in registers.
pub type Lookup { bytes: [u8], starts: [Size] }

pub inline fn Names.lookup(self) -> Lookup { Lookup { bytes: @bytes, starts: @starts } }

// Returns none unless `text` starts with this name and a comma.
pub inline fn Lookup.field_size(self, number: u32, text: [u8]) -> FieldSize? {
  require text.size == window_size

  end = @starts[Int(number) + 1]
  start = @starts[number]
  @bytes.prefetch(start + 1024)
  own = @bytes[start..start + window_size]
  same = masks.bitmask_x64(k => own[k] != text[k]).trailing_zeros()
  if 0 <= end - start <= same { end - start } else { none }
}

pub fn Names.find(self, name: [u8]) -> u32? { @slots[@slot_for(name)].checked_sub(1) }

// Takes a name that isn't here yet, and returns its number.
pub fn Names.add(edit self, name: Str) -> u32 {
  number = u32(@count())
  if 2 * @count() == @slots.size {
    @slots = List.filled(2 * @slots.size, 0)
    for earlier in 0..number { @slots[@slot_for(@name(earlier))] = earlier + 1 }
  }

  @slots[@slot_for(name)] = number + 1
  @bytes.truncate(@bytes.size - window_size)
  @bytes.extend(name)
  @bytes.push(',')
  @starts.push(@bytes.size)
  @bytes.grow_by(window_size, 0)
  number
}

// The slot that has this name, or else the empty one where it belongs.
fn Names.slot_for(self, name: [u8]) -> Int {
  last = @slots.size - 1
  var slot = Int.wrap(siphash.siphash13(@key, 0, name)) & last
  while @slots[slot] != 0 and @name(@slots[slot] - 1) != name { slot = (slot + 1) & last }
  slot
}
