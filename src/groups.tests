import ./samples
import ./scenario { Equipment, Installed, Obstacle, Scenario, Site }

// The satellite has 100 units.
fn survey_of(take sites: List<Site>, installed: Installed?) -> Survey {
  scenario = Scenario { sites, satellites: [samples.satellite()], dishes: [samples.dish()] }
  samples.survey_of(scenario, installed)
}

const had = Equipment { satellite: 0, dish: 0 }

test "a branch is working if its satellite is above its skyline and its dish meets its margin" {
  site = samples.site()
  hill = Obstacle { from_azimuth: 330, to_azimuth: 340, elevation: 66.63 }
  sites: List<Site> = [
    site,
    Site { ..site, obstacles: [hill] },
    Site { ..site, margin_db: 7.93 },
    Site { ..site, margin_db: 7.92 },
  ]

  survey = survey_of(sites, [none, had, had, had])
  groups = Groups(survey)
  expect List.filled_by(4, at => groups.home_of(at)) == [none, none, none, 0]
  expect List.filled_by(4, at => groups.of(at)) == [:new, :installed, :installed, :kept]
  expect groups.serving_order(survey) == [3, 1, 2, 0]
}

test "working branches are kept while capacity lasts, from the least bandwidth up" {
  sites = [70, 40, 40, 40, 20].map(bandwidth => Site { ..samples.site(), bandwidth })
  survey = survey_of(sites, [had, had, had, had, had])
  groups = Groups(survey)
  order = groups.serving_order(survey)
  expect order == [4, 1, 2, 3, 0] and groups.start_of(:installed, order) == 3
  expect groups.home_of(0) == 0 and groups.of(0) == :installed
}

test "a mark doesn't change group 1, and a marked branch that's working comes next" {
  sites = [70, 40, 40, 40, 20].map(bandwidth => Site {
    ..samples.site(),
    bandwidth,
    can_visit: if bandwidth == 40 { :yes } else { :no },
  })

  survey = survey_of(sites, [had, had, had, had, had])
  groups = Groups(survey)
  expect List.filled_by(5, at => groups.of(at)) == [:held, :kept, :kept, :installed, :kept]
  expect groups.serving_order(survey) == [4, 1, 2, 0, 3]
}

test "with no installed.csv, or one with no rows, every branch is new" {
  groups = Groups(survey_of([samples.site()], if each(false, true) { [none] } else { none }))
  expect groups.of(0) == :new and groups.home_of(0) is none
}
