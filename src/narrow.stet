// A list of numbers that gives each only as many bytes as the largest of them needs.
import masks

type Width = Int where 1 <= it <= 8
pub type Natural = Int where it >= 0

// Zeros go on past the last number, so that a whole word or two blocks can be loaded at any of
// them.
const padding = 128

pub type NarrowList { pub readonly size: Size, width: Width, largest: u64, bytes: List<u8> }

// Returns a list of zeros, with room in each for a number up to `largest`.
pub fn NarrowList.new(size: Size, largest: Natural) -> NarrowList {
  width = max(largest.bit_width().ceil_div(8), 1)
  NarrowList {
    size,
    width,
    largest: u64.max_value() >> (64 - 8 * width),
    bytes: List.filled(size * width + padding, u8(0)),
  }
}

pub inline fn NarrowList.get(self, at: Int) -> Natural {
  require 0 <= at < @size

  Int(@bytes.load_le64(at * @width) & @largest)
}

pub inline fn NarrowList.set(edit self, at: Int, value: Natural) {
  require 0 <= at < @size, u64(value) <= @largest

  if @width == 1 {
    @bytes[at] = u8(value)
  } else {
    kept = @bytes.load_le64(at * @width) & ~@largest
    @bytes.store_le64(at * @width, kept | u64(value))
  }
}

pub fn NarrowList.reserve(edit self, more: Size, largest: Natural) {
  if u64(largest) > @largest {
    var wider = NarrowList(@size, largest)
    for at in 0..@size { wider.bytes.store_le64(at * wider.width, u64(@get(at))) }
    self = wider
  }

  @bytes.reserve(more * @width)
}

// Adds `base` to each value, and appends it.
pub fn NarrowList.extend(edit self, values: [Int], base: Int = 0) {
  @reserve(values.size, largest: base + (values.max() else return))
  (start, width) = (@size * @width, @width)
  @bytes.grow_by(values.size * width, 0)
  for i, value in values { @bytes.store_le64(start + i * width, u64(base + value)) }
  @size += values.size
}

// Returns a bit for each of the 128 numbers from `first` on that equals `value`, which isn't 0.
pub inline fn NarrowList.matches(self, first: Size, value: Natural) -> (u64, u64) {
  if @width > 1 {
    return (@wide_matches(first, value), @wide_matches(first + 64, value))
  }

  (block, byte) = (@bytes[first..first + 128], u8(value))
  (masks.bitmask_x64(k => block[k] == byte), masks.bitmask_x64(k => block[64 + k] == byte))
}

fn NarrowList.wide_matches(self, first: Size, value: Natural) -> u64 {
  var found: u64 = 0
  for k in 0..min(64, @size - first) { found |= u64(@get(first + k) == value) << k }
  found
}
