// Splits whole rows of CSV into cells, and reads a column of plain numbers at a time.
import csv
import masks
import cpu/simd512

// Text is kept with this much before and after it, so that any cell can be loaded as whole words.
pub const padding = 64

// Cell n runs from just after `marks[n]` to `marks[n + 1]`.
pub type Cells {
  pub readonly bytes: List<u8>,
  marks: List<u32>,
  stride: Size,  // The cells of a row, counting the empty one between a CR and an LF.
  pub readonly row_count: Size,
}

// Splits `bytes[start..end]`, which ends in LF and has padding around it. Returns none unless it's
// valid CSV in UTF-8, with this many cells in each row.
pub fn Cells.split(take bytes: List<u8>, start: Size, end: Size, column_count: Size) -> Cells? {
  require padding <= start <= end <= bytes.size - padding, column_count > 1

  if u32.of(bytes.size) is none { return none }
  text = try bytes[start..end].utf8()
  found = find_marks(bytes, start, end)
  has_returns = found.return_count > 0
  stride = column_count + Int(has_returns)
  is_regular = not found.has_quotes
    and found.marks.size - 1 == found.line_count * stride
    and (not has_returns or found.return_count == found.line_count)
    and ends_rows(bytes, found.marks, stride, has_returns)
  if not is_regular { return Cells.split_slowly(text, column_count) }

  Cells { bytes, marks: found.marks, stride, row_count: found.line_count }
}

data Found { marks: List<u32>, line_count: Size, return_count: Size, has_quotes: Bool }

// Finds every comma, CR and LF.
simd fn find_marks(bytes: [u8], start: Size, end: Size) -> Found {
  require 0 < start <= end <= bytes.size - 64

  simd512.enable()
  var marks = List.filled((end - start) / 6 + 128, u32(start - 1)), count = 1
  var line_count = 0, return_count = 0, quotes: u64 = 0
  for at in start..end by 64 {
    block = bytes[at..at + 64]
    inside = u64.max_value() >> max(at + 64 - end, 0)
    feeds = masks.bitmask_x64(k => block[k] == '\n') & inside
    returns = masks.bitmask_x64(k => block[k] == '\r') & inside
    var rest = (masks.bitmask_x64(k => block[k] == ',') & inside) | feeds | returns
    quotes |= masks.bitmask_x64(k => block[k] == '"') & inside
    line_count += feeds.count_ones()
    return_count += returns.count_ones()

    // It stores twelve at a time, whether or not there are that many, to avoid a branch for each.
    if marks.size < count + 72 { marks.grow_by(marks.size, 0) }
    var next = count
    count += rest.count_ones()
    loop {
      edit dozen = marks[next..next + 12]
      for k in 0..12 {
        dozen[k] = u32.wrap(at + masks.first_set_bit(rest))
        rest = masks.clear_first_set_bit(rest)
      }

      if rest == 0 { break }
      next += 12
    }
  }

  marks.truncate(count)
  Found { marks, line_count, return_count, has_quotes: quotes != 0 }
}

fn ends_rows(bytes: [u8], marks: [u32], stride: Size, has_returns: Bool) -> Bool {
  for last in stride..marks.size by stride {
    at = Int(marks[last])
    if bytes[at] != '\n' or (has_returns and bytes[at - 1] != '\r') { return false }
  }

  true
}

// The library takes care of quotes, blank lines and mixed line endings.
fn Cells.split_slowly(text: Str, column_count: Size) -> Cells? {
  // It would drop this, though only the start of a file may have one.
  if text.starts_with("\u{feff}") { return none }

  var bytes = List.filled(padding, u8(0)), marks: List<u32> = [padding - 1]
  var reader = csv.reader(text, ',')
  while (reader.next() catch _ { return none }) {
    if reader.row.size != column_count { return none }
    for cell in reader.row {
      bytes.extend(cell)
      marks.push(u32(bytes.size))
      bytes.push(',')
    }
  }

  bytes.grow_by(padding, 0)
  Cells { bytes, stride: column_count, row_count: (marks.size - 1) / column_count, marks }
}

// Returns where a cell starts and ends in `bytes`.
pub inline fn Cells.bounds(self, row: Size, column: Size) -> (Size, Size) {
  (Int(@marks[row * @stride + column]) + 1, @marks[row * @stride + column + 1])
}

pub const spaces = ascii_set(" \t")

// Returns a cell without the spaces around it.
pub fn Cells.text(self, row: Size, column: Size) -> Text {
  (start, end) = @bounds(row, column)
  @bytes[start..end].trim_chars(spaces).utf8_lossy()
}

// In place of a number that's out of range, or isn't written as plainly as -12.345 is.
pub const unusual = i32.min_value()

// What a column's numbers are multiplied by, as a count of places, and their range after that.
pub data Scale { places: Int where 0 <= it <= 7, low: i32, high: i32 }

pub simd fn Cells.numbers(self, column: Size, scale: Scale) -> List<i32> {
  simd512.enable()
  var numbers = List<i32>()
  numbers.reserve(@row_count + 64)
  var heads = [u64(0); 64], tails = [u64(0); 64], sizes = [u64(0); 64], values = [i32(0); 64]
  unit = u32(10.pow(scale.places))
  for first in 0..@row_count by 64 {
    for i in 0..min(64, @row_count - first) {
      (start, end) = @bounds(first + i, column)
      heads[i] = @bytes.load_le64(start)
      tails[i] = @bytes.load_le64(end - 8)
      sizes[i] = u64.wrap(end - start)
    }

    for i in 0..64 {
      values[i] = number_in(heads[i], tails[i], sizes[i], scale, unit)
    }

    numbers.extend(values)
  }

  numbers.truncate(@row_count)
  numbers
}

const each_byte: u64 = 0x0101_0101_0101_0101

// Sets the top bit of the first byte that's above 9, and of no byte before it.
inline fn non_digits(digits: u64) -> u64 {
  ((digits +% each_byte * 0x76) | digits) & (each_byte * 0x80)
}

// Returns the number that eight digits make, with the first in the lowest byte.
inline fn value_of(digits: u64) -> u64 {
  pairs = (digits *% 10 +% (digits >> 8)) & 0x00ff_00ff_00ff_00ff
  fours = (pairs *% 100 +% (pairs >> 16)) & 0x0000_ffff_0000_ffff
  (fours & 0xffff) * 10_000 + (fours >> 32)
}

// `head` is the eight bytes from the start of a cell, and `tail` is the eight up to its end. The
// sums here may wrap, but only for a cell that `is_plain` rules out.
inline fn number_in(head: u64, tail: u64, size: u64, scale: Scale, unit: u32) -> i32 {
  is_negative = (head & 0xff) == '-'
  digits = (if is_negative { head >> 8 } else { head }) ^ (each_byte * '0')

  // These count bits, at eight to a character.
  stops = non_digits(digits)
  whole_bits = u64.wrap(56 - ((stops & (0 -% stops)) | 0x80).leading_zeros())
  rest_bits = (size -% u64(is_negative)) *% 8 -% whole_bits
  fraction_bits = if rest_bits == 0 { 0 } else { rest_bits -% 8 }
  has_point = ((digits >> (whole_bits & 63)) & 0xff) == ('.' ^ '0')

  whole = value_of(digits <<% ((64 -% whole_bits) & 63))
  fraction = ((tail ^ (each_byte * '0')) >> 8) >> ((56 -% fraction_bits) & 63)
  units = Int.wrap(
    (whole & 0xffff_ffff) *% unit +% value_of((fraction <<% 8) <<% (56 - 8 * scale.places))
  )
  value = if is_negative { 0 -% units } else { units }

  is_plain = (whole_bits != 0)
    & ((rest_bits == 0) | (has_point & (fraction_bits != 0)))
    & (fraction_bits <= u64(8 * scale.places))
    & (non_digits(fraction) == 0)
    & ((not is_negative) | (units != 0))
  if is_plain & (value >= scale.low) & (value <= scale.high) { i32.wrap(value) } else { unusual }
}
