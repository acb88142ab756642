import ./scenario { Site }

test "the vector loops give exactly what one link at a time does" (pairs: List<(Site, Satellite)>) {
  places = pairs.map(((site, _)) => site.place())
  beams = pairs.map(((_, satellite)) => Beam(satellite))
  expect links(places, beams) == List.filled_by(pairs.size, i => Link(places[i], beams[i]))
}
