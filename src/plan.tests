import ./samples
import ./scenario { Satellite, Scenario, Site }
import ./sites { Network }

fn empty_plan() -> Plan {
  Plan(Survey(Network(Scenario {
    sites: [Site { ..samples.site(), bandwidth: 60 }, Site { ..samples.site(), bandwidth: 40 }],
    satellites: [samples.satellite(), Satellite { ..samples.satellite(), capacity: 70 }],
    dishes: [samples.dish()],
  })))
}

test "a satellite can be filled exactly" {
  var plan = empty_plan()
  plan.assign(0, 0)
  plan.assign(1, 0)
  expect plan.room(0) == 0 and plan.room(1) == 70
}

test "a site that moves gives its bandwidth back" {
  var plan = empty_plan()
  plan.assign(0, 0)
  plan.assign(0, 1)
  expect plan.used == [0, 60]
  expect plan.links == [Link { satellite: 1, dish: 0, bandwidth: 60 }, none]
}
