import ./scenario { Site }

test "the vector loops give exactly what one link at a time does" (pairs: List<(Site, Satellite)>) {
  places = pairs.map(((site, _)) => site.place())
  beams = pairs.map(((_, satellite)) => Beam(satellite))
  expect links(places, beams) == List.filled_by(pairs.size, i => Link(places[i], beams[i]))
}

test "a loss is rounded up, unless it's a whole number of hundredths already" (hundredths: u16) {
  expect rounded_up(0.0) == 0 and rounded_up(1e-300) == 1 and rounded_up(2.0801) == 209

  (whole, loss_db) = (i32(hundredths) + 1, F64.from_decimal(Int(hundredths) + 1, -2))
  expect rounded_up(loss_db.nextafter(0.0)) == whole and rounded_up(loss_db) == whole
  expect rounded_up(loss_db.nextafter(1e9)) == whole + 1
}
