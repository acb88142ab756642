import ./samples
import ./scenario { Satellite, Scenario, Site }

fn two_by_two() -> Survey {
  samples.survey_of(Scenario {
    sites: [Site { ..samples.site(), bandwidth: 60 }, Site { ..samples.site(), bandwidth: 40 }],
    satellites: [samples.satellite(), Satellite { ..samples.satellite(), capacity: 70 }],
    dishes: [samples.dish()],
  })
}

test "a satellite can be filled exactly" {
  survey = two_by_two()
  var plan = Plan(survey)
  plan.assign(0, 0)
  plan.assign(1, 0)
  expect plan.room[..2] == [0, 70]
}

test "a site that moves gives its bandwidth back" {
  survey = two_by_two()
  var plan = Plan(survey)
  plan.assign(0, 0)
  plan.assign(0, 1)
  expect plan.room[..2] == [100, 10]
    and plan.census() == Census { site_counts: [0, 1], connected: [0], unconnected: [1] }
  expect plan.satellite_of(0) == 1 and plan.satellite_of(1) is none
}
