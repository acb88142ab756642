import sim

fn split(text: Str, column_count: Size) -> Cells? {
  blank = List.filled(padding, u8('7'))
  Cells.split(concat([blank, text, blank]), padding, padding + text.size, column_count)
}

fn Cells.rows(self, column_count: Size) -> List<List<Text>> {
  List.filled_by(@row_count, row => List.filled_by(column_count, column => @text(row, column)))
}

fn number(text: Str, places: Int) -> Int? {
  cells = split("9,{text},9\n", 3) else panic("it's one row")
  value = cells.numbers(1, Scale { places, low: -2_000_000_000, high: 2_000_000_000 })[0]
  if value == unusual { none } else { value }
}

test "a plain number is read, and any other is left for the library" {
  expect number("0", 0) == 0 and number("1234567", 0) == 1_234_567 and number("-7", 2) == -700
  expect number("-179.1234567", 7) == -1_791_234_567 and number("0.05", 5) == 5000
  odd = each("", "-", ".", "1.", ".5", "-0", "-0.0", "+1", "1e3", " 1", "1 ", "1.234", "1.2.3", "é")
  expect number(odd, 2) is none
  expect number("12345678", 0) is none and number("201", 7) is none
}

test "a number that's read has the library's value" (length: u8, scale: u8) {
  for _ in 0..50 {
    text = List
      .filled_by(length % 14, _ => sim.one_of(["0", "1", "5", "9", "9", "3", ".", "-", ":"]))
      .join("")
    places = Int(scale % 8)
    value = number(text, places) else continue
    expect text.to_float() == F64.from_decimal(value, -places)
  }
}

test "rows are split as the library splits them, or not at all" (
  row_count: u8,
  flaws: List<(u16, u8)>,
) {
  ending = sim.one_of(["\n", "\r\n"])
  rows = List.filled_by(
    row_count % 40,
    _ => "{sim.one_of(["", "Suva", "1.5"])},,{Sim.below(999)}{ending}",
  )
  var bytes = rows.join("").into_bytes()
  for (at, kind) in flaws.first_items(2) {
    bytes.insert(at % (bytes.size + 1), ",\"\r\nx"[kind % 5])
  }

  if not bytes.ends_with("\n") { bytes.push('\n') }

  text = bytes.utf8_lossy()
  expected = csv.rows(text, ',') catch _ { [["invalid"]] }
  if expected.all(row => row.size == 3) {
    expect split(text, 3)?.rows(3) == expected
  } else {
    expect split(text, 3) is none
  }
}
