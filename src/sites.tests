import ./networks
import ./samples

pub fn expect_same(sites: Sites, plain: [Site]) {
  expect sites.count() == plain.size
  for at, site in plain {
    expect sites.name(at) == site.name.bytes
    expect sites.place(at) == site.place()
    expect sites.place(at).latitude.bits() == site.latitude.bits()
    expect sites.margin(at) == site.margin_db and sites.bandwidth(at) == site.bandwidth
    expect sites.is_marked(at) == (site.can_visit == :no)
    expect sites.obstacles_of(at) == site.obstacles
  }
}

test "packing loses nothing" (scenario: Scenario, seed: Int) {
  expect_same(Network(scenario).sites, scenario.sites)

  realistic = networks.network(seed, 50, 0, 0)
  expect_same(Network(realistic).sites, realistic.sites)
}

test "an ordinary place is packed, and one with more digits or a minus zero isn't" {
  place = samples.site().place()
  expect packed(Place { ..place, longitude: -179.9999999, altitude_m: 9000.0 }) is not none
  expect packed(Place { ..place, latitude: each(1.00000001, -0.0) }) is none
}
