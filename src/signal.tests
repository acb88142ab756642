import ./link { Beam }
import ./plain
import ./samples
import ./scenario { Site }

fn spare_of(sites: [Site], satellite: Satellite, dish: Dish) -> List<Int> {
  links = link.links(sites.map(site => site.place()), List.filled(sites.size, Beam(satellite)))
  var receptions = Receptions(sites.size)
  for i, each in links { receptions.set(i, each.arrival, [Receiver(satellite, dish)]) }
  spares: List<Int> = receptions.spares().map(spare => spare)
  expect spares == links.map(each => Receiver(satellite, dish).spare(each.arrival).units)
  spares
}

// 48 dBW - 205.106 dB of path + 41.703 dBi - 20 dBK + 228.599 - 74.771 dBHz - 5 dB is 13.425 dB.
test "a budget that was worked by hand, for a dry site under the satellite" {
  site = Site { ..samples.site(), latitude: 0.0, longitude: 170.0, rain_mm_h: 0.0 }
  satellite = Satellite { ..samples.satellite(), air_loss_db: 0.0 }
  expect spare_of([site], satellite, samples.dish()) == [1342]
}

test "twice the diameter gains 6 dB" {
  small = spare_of([samples.site()], samples.satellite(), samples.dish())[0]
  large =
    spare_of([samples.site()], samples.satellite(), Dish { ..samples.dish(), diameter_m: 2.4 })[0]
  expect 602 <= large - small <= 603
}

test "the worst weather that can be entered still gives a number" {
  sites = List.filled_by(181, longitude => Site {
    ..samples.site(),
    latitude: 0.0,
    longitude: F64(longitude),
    altitude_m: -500.0,
    rain_mm_h: 1000.0,
    rain_height_km: 20.0,
  })

  availability_percent = each(95.0, 99.5, 99.99, 99.999)
  satellite = Satellite {
    ..samples.satellite(),
    frequency_ghz: each(1.0, 100.0),
    air_loss_db: 100.0,
    rain_k: 2.0,
    rain_alpha: 2.0,
  }

  spare =
    spare_of(sites.map(site => Site { ..site, availability_percent }), satellite, samples.dish())

  // The rain model peaks at about 3.5 million dB, straight up.
  expect spare.all(hundredths => -400_000_000 < hundredths < 0)
}

test "a satellite straight underfoot still gives a number" {
  site = Site { ..samples.site(), latitude: 0.0, longitude: 0.0, rain_mm_h: 680.0 }
  satellite = Satellite { ..samples.satellite(), longitude: 180.0, rain_k: 1.0, rain_alpha: 1.93 }
  expect spare_of([site], satellite, samples.dish())[0] < 0
}

test "the vector loops give the plain version's answer, rounded down" (
  sites: List<Site>,
  satellite: Satellite,
  dish: Dish,
) {
  spare = spare_of(sites, satellite, dish)
  for i, site in sites {
    seen = plain.look(site, satellite.longitude)

    // The plain version's arc cosine isn't precise enough at the zenith.
    if not 0.0 < seen.elevation < 89.9 { continue }
    expected = plain.spare_db(site, satellite, dish, seen) * 100.0
    slack = 1e-7 * (1000.0 + expected.abs())
    expect expected - 1.0 - slack < F64(spare[i]) <= expected + slack
  }
}
