// A list of numbers that gives each only as many bytes as the largest of them needs.
import masks

type Width = Int where 1 <= it <= 8
pub type Natural = Int where it >= 0

// Zeros go on past the last number, so that a whole word or two blocks can be loaded at any of
// them.
const padding = 128

pub type NarrowList {
  pub readonly size: Size,
  pub readonly items: ProofOnly<List<Int>>,  // The numbers that it stands for.
  width: Width,
  largest: u64,
  bytes: List<u8>,
}
  claim @largest == mask_of(@width)
  claim @items.size == @size and @bytes.size == @size * @width + padding
  claim every at, item in @items { item == number_at(@bytes, at * @width, @width) }

inline fn mask_of(width: Width) -> u64 { u64.max_value() >> (64 - 8 * width) }

spec fn number_at(bytes: [u8], start: Int, width: Width) -> Int {
  opaque

  if 0 <= start <= bytes.size - 8 { bytes.load_le64(start) & mask_of(width) } else { 0 }
}

// A number depends only on its own bytes, though a whole word is loaded.
proof fn same_number(a: [u8], b: [u8], start: Int, width: Width) {
  require 0 <= start <= a.size - 8, start <= b.size - 8
  require every i in start..start + width { a[i] == b[i] }
  claim number_at(a, start, width) == number_at(b, start, width)
}

// Returns a list of zeros, with room in each for a number up to `largest`.
pub fn NarrowList.new(size: Size, largest: Natural) -> NarrowList {
  claim result.items.size == size and every item in result.items { item == 0 }
  claim result.largest >= largest

  width = max(largest.bit_width().ceil_div(8), 1)
  NarrowList {
    size,
    items: proof_only(range_list(0, size).map(_ => 0)),
    width,
    largest: mask_of(width),
    bytes: List.filled(size * width + padding, u8(0)),
  }
}

pub inline fn NarrowList.get(self, at: Int) -> Natural {
  require 0 <= at < @size
  claim result == @items[at]

  Int(@bytes.load_le64(at * @width) & @largest)
}

inline fn overwrite(edit bytes: [u8], start: Int, width: Width, largest: u64, value: u64) {
  proved require largest == mask_of(width) and value <= largest and 0 <= start <= bytes.size - 8
  claim number_at(bytes, start, width) == value
  claim every i in 0..bytes.size { start <= i < start + width or bytes[i] == (old bytes)[i] }

  if width == 1 {
    bytes[start] = u8(value)
  } else {
    bytes.store_le64(start, (bytes.load_le64(start) & ~largest) | value)
  }
}

pub inline fn NarrowList.set(edit self, at: Int, value: Natural) {
  require 0 <= at < @size, u64(value) <= @largest
  claim @items == (old @items).with_item_at(at, value)

  spec before = @bytes
  overwrite(edit @bytes, at * @width, @width, @largest, u64(value))
  @items = proof_only(@items.with_item_at(at, value))
  prove every other in 0..@size {
    if other != at {
      number_at(@bytes, other * @width, @width) == number_at(before, other * @width, @width)
    }
  } by {
    same_number(@bytes, before, other * @width, @width)
  }
}

pub fn NarrowList.reserve(edit self, more: Size, largest: Natural) {
  claim @items == old @items and @largest >= largest

  if u64(largest) > @largest {
    var wider = NarrowList(@size, largest)
    for at in 0..@size {
      invariant wider.size == @size and wider.largest >= largest
      invariant every i in 0..at { wider.items[i] == @items[i] }

      wider.set(at, @get(at))
    }

    self = wider
  }

  @bytes.reserve(more * @width)
}

// Adds `base` to each value, and appends it.
pub fn NarrowList.extend(edit self, values: [Int], base: Int = 0) {
  claim @items == old @items + values.map(value => base + value)

  @reserve(values.size, largest: base + (values.max() else return))
  (first, width) = (@size, @width)
  @bytes.grow_by(values.size * width, 0)

  for i, value in values {
    invariant @bytes.size == (first + values.size) * width + padding

    spec earlier = @bytes
    @bytes.store_le64((first + i) * width, u64(base + value))
    prove every at in 0..first + i { number_at(@bytes, at * width, width) == @items[at] } by {
      same_number(@bytes, earlier, at * width, width)
    }

    @items = proof_only(@items + [base + value])
  }

  @size += values.size
}

// Returns a bit for each of the 128 numbers from `first` on that equals `value`, which isn't 0.
pub inline fn NarrowList.matches(self, first: Size, value: Natural) -> (u64, u64) {
  if @width > 1 {
    return (@wide_matches(first, value), @wide_matches(first + 64, value))
  }

  (block, byte) = (@bytes[first..first + 128], u8(value))
  (masks.bitmask_x64(k => block[k] == byte), masks.bitmask_x64(k => block[64 + k] == byte))
}

fn NarrowList.wide_matches(self, first: Size, value: Natural) -> u64 {
  var found: u64 = 0
  for k in 0..min(64, @size - first) { found |= u64(@get(first + k) == value) << k }
  found
}
