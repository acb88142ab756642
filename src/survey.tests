import ./plain
import ./samples
import ./scenario { Diameter, Dish, Obstacle, Satellite, Scenario, Site }

fn dish(diameter_m: Diameter) -> Dish { Dish { ..samples.dish(), diameter_m } }

fn survey_of(site: Site, dishes: [Dish]) -> Survey {
  samples.survey_of(Scenario { sites: [site], satellites: [samples.satellite()], dishes })
}

fn Survey.first_fit(self) -> Fit { @fit(@route(0, 0)) }

test "the smallest dish that works is chosen, wherever it's listed" {
  survey = survey_of(samples.site(), [dish(2.4), dish(0.3), dish(1.2), dish(1.8), dish(1.2)])
  expect survey.first_fit() == :dish(2)
}

test "a noisy dish is passed over, though a smaller and a larger one both work" {
  dishes = [Dish { ..dish(1.5), noise_k: 9000.0 }, dish(1.8), dish(1.2)]
  expect survey_of(samples.site(), dishes).first_fit() == :dish(2)
  expect survey_of(samples.site(), dishes[..2]).first_fit() == :dish(1)
}

test "a margin that's met exactly is enough, and a hundredth of a dB more isn't" {
  dishes = [dish(1.2), dish(1.8)]
  survey = survey_of(samples.site(), dishes)
  spare = survey.spare(survey.route(0, 0), 0)
  expect survey_of(Site { ..samples.site(), margin_db: spare }, dishes).first_fit() == :dish(0)
  expect survey_of(Site { ..samples.site(), margin_db: spare + 0.01 }, dishes).first_fit()
    == :dish(1)
}

test "a link is too weak if no dish works, or none is listed" {
  expect survey_of(samples.site(), [dish(0.3)]).first_fit() == :too_weak
  expect survey_of(samples.site(), []).first_fit() == :too_weak
}

test "no dish helps behind a hill or below the horizon" {
  hill = Obstacle { from_azimuth: 300, to_azimuth: 20, elevation: 70 }
  site =
    each(Site { ..samples.site(), obstacles: [hill] }, Site { ..samples.site(), longitude: 0.0 })
  expect survey_of(site, [dish(100)]).first_fit() == :hidden
}

test "an azimuth that rounds up to 360 is given as 0" {
  survey = survey_of(Site { ..samples.site(), longitude: 170.0001 }, [])
  expect survey.link(0, 0).azimuth == 0
}

test "each look and each spare signal belongs to its own site, satellite and dish" {
  sites = List.filled_by(19, i => Site {
    ..samples.site(),
    latitude: F64(i) * 3.0 - 25.0,
    rain_mm_h: F64(i) * 7.0,
  })

  satellites =
    List.filled_by(3, i => Satellite { ..samples.satellite(), longitude: 120.0 + F64(i) * 25.0 })
  dishes = [dish(1.8), dish(0.6)]
  survey = samples.survey_of(Scenario { sites, satellites, dishes })
  for site in 0..sites.size {
    for satellite in 0..satellites.size {
      route = survey.route(site, satellite)
      expect survey.routes([(site, satellite)]) == [route]
      look = route.link
      seen = plain.look(sites[site], satellites[satellite].longitude)
      expect F64(look.azimuth).is_near(seen.azimuth, 0.005)
      expect F64(look.elevation).is_near(seen.elevation, 0.005)
      expect look.distance_km.is_near(seen.distance_km, 1e-6)
      expect look.rain_db.is_near(
        plain.rain_loss(sites[site], satellites[satellite], seen.elevation),
        1e-6,
      )
      for at, listed in dishes {
        expect survey.spares([route, route])[dishes.size + at] == survey.spare(route, at).units
        exact = plain.spare_db(sites[site], satellites[satellite], listed, seen)
        expect exact - 0.01 < F64(survey.spare(route, at)) <= exact
      }
    }
  }
}
