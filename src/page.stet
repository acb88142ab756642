// A buffer for part of the report, with quick ways to write its numbers. Each may scribble on the
// bytes after what it writes, so the caller makes room first for a whole card or line.
import printf
import ./sites { Sites }

pub type Page {
  bytes: List<u8> = [],
  size: Size = 0,
  pub readonly sites: ProofOnly<List<u32>> = proof_only([]),  // Those whose names are on it.
}

// Enough for the fixed words and the numbers of any card or line, with what they scribble on.
pub const fixed_room = 1024

pub fn Page.new() -> Page { Page {} }

pub inline fn Page.reusing(take spent: Page) -> Page {
  claim result.text().is_empty() and result.sites.size == 0

  Page { bytes: spent.bytes }
}

pub inline fn Page.text(self) -> [u8] { @bytes[..@size] }

pub inline fn Page.make_room(edit self, size: Size) {
  if @size + size > @bytes.size { @bytes = grown(replace(edit @bytes, []), @size + size) }
}

// If a Page is never passed to a call that isn't inline, its fields can stay in registers.
fn grown(take bytes: List<u8>, size: Size) -> List<u8> {
  bytes.grow_to(size + 4096, 0)
  bytes
}

pub inline fn Page.put(edit self, text: [u8]) {
  @bytes[@size..@size + text.size].copy_from(text)
  @size += text.size
}

// Makes its own room, and leaves `fixed_room` after it.
pub fn Page.add(edit self, text: [u8]) {
  @make_room(text.size + fixed_room)
  @put(text)
}

// A name comes from a file, and mustn't be able to add lines to a card or control the terminal.
pub fn printable(name: Str) -> Text { printf.replace_control_chars(name) }

const plain_characters = ascii_set_where(c => c is ' '..='~')

// Begins a site's card or line. The name can grow to three times its size.
pub inline fn Page.put_name(edit self, sites: Sites, site: u32) {
  claim @sites == old @sites + [site]

  name = sites.name(site)
  @sites = proof_only(@sites + [site])
  @put(
    if name.skip(0, plain_characters) == name.size {
      name
    } else {
      printable(name.utf8_lossy()).bytes
    }
  )
}

// Writes the lowest `count` bytes of a word.
inline fn Page.put_word(edit self, word: u64, count: Size) {
  @bytes.store_le64(@size, word)
  @size += count
}

// The digits of each number below 1,000, and their count in the top byte.
const short_numbers: List<u32> = List.filled_by(1000, n => {
  digits = "{n}"
  u32(digits.bytes.load_le64_padded()) | (u32(digits.size) << 24)
})

// The same, always with three digits.
const triples: List<u32> = List.filled_by(1000, n => u32(n.zero_pad(3).bytes.load_le64_padded()))

// Writes a count and its noun as `Int.with_noun` does.
pub inline fn Page.put_units(edit self, count: Int) {
  if not 0 <= count < 1000 { return @put(count.with_noun("unit", "units")) }

  digits = short_numbers[count]
  @put_word(digits, digits >> 24)
  @put_word(" units".bytes.load_le64_padded(), 6 - Int(count == 1))
}

// Writes a number of hundredths as a Decimal(2) is written.
pub inline fn Page.put_hundredths(edit self, units: Int) {
  if not 0 <= units < 100_000 { return @put("{Hundredths.units(units)}") }

  whole = short_numbers[units / 100]
  @put_word(whole, whole >> 24)
  @put_word((triples[units % 100] & ~0xff) | '.', 3)
}

type Hundredths = Decimal(2)

// Writes `"{whole}"`.
pub inline fn Page.put_whole(edit self, whole: u16) {
  if whole < 1000 { return @put("{whole}") }

  thousands = short_numbers[whole / 1000]
  @put_word(thousands, thousands >> 24)
  @put_word(triples[whole % 1000], 3)
}

// Writes `"{number}"`, which is as many digits as it takes to read the number back.
pub inline fn Page.put_shortest(edit self, number: F64) {
  millionths = (number * 1e6 + 0.5).to_int_clamped(1_000_000, 999_999_999)
  if F64(millionths) / 1e6 != number { return @put("{number}") }

  whole = short_numbers[millionths / 1_000_000]
  fraction = u64(triples[millionths / 1000 % 1000]) | (u64(triples[millionths % 1000]) << 24)
  places = (fraction ^ 0x3030_3030_3030).bit_width().ceil_div(8)
  @put_word(whole, whole >> 24)
  @put_word((fraction << 8) | '.', places + Int(places > 0))
}
