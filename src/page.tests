fn written(write: fn(edit Page)) -> Text {
  var page = Page()
  page.make_room(fixed_room)
  write(edit page)
  page.text().utf8_lossy()
}

fn expect_usual_text(number: F64) {
  expect written((edit page) => page.put_shortest(number)) == "{number}"
}

test "a whole number is written as the library writes it" (large: Int, small: u16) {
  for n in [small, 999, 1000, 35_786] { expect written((edit page) => page.put_whole(n)) == "{n}" }
  for n in [large, Int(small), Int(small) % 3, 999, 1000, 99_999, 100_000] {
    expect written((edit page) => page.put_units(n)) == n.with_noun("unit", "units")
    expect written((edit page) => page.put_hundredths(n)) == "{Hundredths.units(n)}"
  }
}

test "so is a float" (number: F64, digits: u32) {
  expect_usual_text(number)
  for places in 0..9 {
    expect_usual_text(F64.from_decimal(digits % 1_000_000_000, -places))
  }
}

test "so is one at a tie or beside it" {
  tie = each(0.0, 0.005, 0.125, 1.005, 2.675, 99.9, 999.995, 35_786.5, 999_999.5)
  expect_usual_text(each(tie.nextafter(-1.0), tie, tie.nextafter(1e9)))
}
