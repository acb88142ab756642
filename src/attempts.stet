// The best that a site could do on each satellite, by its exact links.
import ./scenario { Decibels }
import ./skyline
import ./survey { Route, Survey }

// A satellite, and the dish that leaves the most signal to spare there.
pub data Attempt { satellite: Size, dish: Size, spare: Decibels }

pub spec fn Attempt.is_right_for(self, survey: Survey, route: Route) -> Bool {
  @dish < survey.network.dishes.size
    and @spare == survey.spare(route, @dish)
    and every dish in 0..survey.network.dishes.size { survey.spare(route, dish) <= @spare }
}

inline fn Attempt.new(survey: Survey, route: Route, spares: [i32]) -> Attempt {
  proved require survey.are_spares(route, spares) and spares.size > 0
  claim result.satellite == route.satellite and result.is_right_for(survey, route)

  dish = spares.find_max_by(spare => spare) else panic("there's a dish")
  Attempt { satellite: route.satellite, dish, spare: Decibels.units(spares[dish]) }
}

// Returns the routes to those of some satellites that are above a site's skyline, in order.
pub fn visible_routes(survey: Survey, site: Size, satellites: [Size]) -> List<Route> {
  proved require site < survey.site_count()
  claim every satellite in satellites { survey.route(site, satellite) returns _ }
  claim every route in result {
    satellites.has(route.satellite)
      and identical(route, survey.route(site, route.satellite))
      and survey.is_above_skyline(route)
  }

  claim every satellite in satellites {
    if survey.can_see(site, satellite) {
      any route in result { route.satellite == satellite }
    }
  }

  obstacles = survey.network.sites.obstacles_of(site)
  var routes = survey.routes(satellites.map(satellite => (site, satellite)))
  routes.retain(route => skyline.is_clear(obstacles, route.link.azimuth, route.link.elevation))
  routes
}

// Returns the strongest attempt on each route.
pub simd fn attempts_on(survey: Survey, routes: [Route]) -> List<Attempt> {
  require not survey.network.dishes.is_empty()
  claim result.size == routes.size
  claim every i, attempt in result {
    attempt.satellite == routes[i].satellite and attempt.is_right_for(survey, routes[i])
  }

  (spares, count) = (survey.spares(routes), survey.network.dishes.size)
  List.filled_by(routes.size, i => Attempt(survey, routes[i], spares[i * count..i * count + count]))
}

// Returns whether a site could use any of some satellites, leaving capacity aside.
fn can_use_any(survey: Survey, site: Size, satellites: [Size]) -> Bool {
  proved require site < survey.site_count()
  claim result == any satellite in satellites { survey.can_use(site, satellite) }

  if satellites.is_empty() or survey.network.dishes.is_empty() { return false }
  margin = survey.network.sites.margin(site)
  attempts_on(survey, visible_routes(survey, site, satellites)).any(each => each.spare >= margin)
}

pub fn can_take_any(survey: Survey, site: Size, satellites: [Size]) -> Bool {
  proved require site < survey.site_count()
  claim result == any satellite in satellites { survey.can_take(site, satellite) }

  if survey.network.sites.is_marked(site) {
    satellites.any(satellite => survey.allows(site, satellite))
  } else {
    can_use_any(survey, site, satellites)
  }
}
