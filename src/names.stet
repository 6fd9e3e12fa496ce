// The objects' names, numbered as they appear. They're kept end to end, so that going through them
// in order reads little memory.
import arrays
import masks
import siphash

// Most names can be compared as one vector of this many bytes.
pub const window_size = 32

// Name `n` runs from `starts[n]` to `starts[n + 1]`. `slots` is a hash table that's at most half
// full, where each slot holds a name's number plus one, or zero.
pub type Names {
  bytes: List<u8> = [],
  starts: List<Size> = [0],
  slots: List<u32> = [0, 0],
  key: [u8; 16],
}

// The key is random, so that nobody can choose names that collide.
pub fn Names.new() -> Names {
  Names { key: arrays.map([0; 16], _ => u8(Random.below(256))) }
}

pub fn Names.count(self) -> Size { @starts.size - 1 }

pub inline fn Names.name(self, number: u32) -> [u8] {
  @bytes[@starts[number]..@starts[Int(number) + 1]]
}

pub fn Names.text(self, number: u32) -> Str {
  @name(number).utf8() else panic("it was added as text")
}

// `window` has to start where `name` does.
pub inline fn Names.is_name_of(self, number: u32, name: [u8], window: [u8]) -> Bool {
  require window.size == window_size

  end = @starts[Int(number) + 1]
  start = @starts[number]
  if end - start != name.size { return false }
  if name.size > window_size or start + window_size > @bytes.size {
    return @bytes[start..end] == name
  }

  own = @bytes[start..start + window_size]
  (~masks.bitmask_x32(k => own[k] == window[k])).trailing_zeros() >= name.size
}

pub fn Names.find(self, name: [u8]) -> u32? { @slots[@slot_for(name)].checked_sub(1) }

// Takes a name that isn't here yet, and returns its number.
pub fn Names.add(edit self, name: Str) -> u32 {
  number = u32(@count())
  if 2 * @count() == @slots.size {
    @slots = List.filled(2 * @slots.size, 0)
    for earlier in 0..number { @slots[@slot_for(@name(earlier))] = earlier + 1 }
  }

  @slots[@slot_for(name)] = number + 1
  @bytes.extend(name)
  @starts.push(@bytes.size)
  number
}

// The slot that has this name, or else the empty one where it belongs.
fn Names.slot_for(self, name: [u8]) -> Int {
  last = @slots.size - 1
  var slot = Int.wrap(siphash.siphash13(@key, 0, name)) & last
  while @slots[slot] != 0 and @name(@slots[slot] - 1) != name { slot = (slot + 1) & last }
  slot
}
