// The exact answer for any site and satellite: its angles, its spare signal and the dish that it
// needs. Each is worked out when it's asked for, since there are too many to keep.
import ./link { Beam, Link }
import ./scenario { Decibels, Dish, Meters }
import ./signal { Receiver, Receptions }
import ./sites { Network }
import ./skyline

pub type Survey {
  pub readonly network: Network,
  pub readonly beams: List<Beam>,                // By satellite.
  pub readonly receivers: List<List<Receiver>>,  // By satellite, and then by dish.
  pub readonly diameters: List<Meters>,          // Each size of dish once, from the smallest.
}
  claim @network.sites.has_skylines()
  claim if @network.installed is some(installed) { installed.size == @network.sites.count() }
  claim identical(@beams, beams_of(@network))
  claim identical(@receivers, receivers_of(@network))
  claim @diameters == diameters_of(@network)
  claim @diameters.is_sorted() and every dish in @network.dishes { @diameters.has(dish.diameter_m) }

fn beams_of(network: Network) -> List<Beam> { network.satellites.map(satellite => Beam(satellite)) }

fn receivers_of(network: Network) -> List<List<Receiver>> {
  network.satellites.map(satellite => network.dishes.map(dish => Receiver(satellite, dish)))
}

fn diameters_of(network: Network) -> List<Meters> {
  var diameters: List<Meters> = network.dishes.map(dish => dish.diameter_m).sorted()
  diameters.dedup()
  diameters
}

pub fn Survey.new(take network: Network) -> Survey {
  require network.sites.has_skylines()
  require if network.installed is some(installed) { installed.size == network.sites.count() }
  claim identical(result.network, old network)

  beams = beams_of(network)
  (receivers, diameters) = (receivers_of(network), diameters_of(network))
  Survey { network, beams, receivers, diameters }
}

pub inline fn Survey.site_count(self) -> Size { @network.sites.count() }
pub inline fn Survey.satellite_count(self) -> Size { @network.satellites.size }

pub fn Survey.link(self, site: Size, satellite: Size) -> Link {
  Link(@network.sites.place(site), @beams[satellite])
}

// A site, a satellite, and the link between them.
pub data Route { site: Size, satellite: Size, link: Link }

pub fn Survey.route(self, site: Size, satellite: Size) -> Route {
  Route { site, satellite, link: @link(site, satellite) }
}

// Returns the same as `route` for each site and satellite, by vector loops.
pub simd fn Survey.routes(self, pairs: [(Size, Size)]) -> List<Route> {
  claim result.size == pairs.size
  claim every i, (site, satellite) in pairs {
    @route(site, satellite) returns _ and identical(result[i], @route(site, satellite))
  }

  places = pairs.map(((site, _)) => @network.sites.place(site))
  links = link.links(places, pairs.map(((_, satellite)) => @beams[satellite]))
  List.filled_by(pairs.size, i => Route { site: pairs[i].0, satellite: pairs[i].1, link: links[i] })
}

// Returns the signal that's left in rain, beyond what a modem needs. It means nothing for a
// satellite that's below the horizon.
pub fn Survey.spare(self, route: Route, dish: Size) -> Decibels {
  @receivers[route.satellite][dish].spare(route.link.arrival)
}

// Whether these are a route's spare signals with each dish, in hundredths of a dB.
pub spec fn Survey.are_spares(self, route: Route, spares: [i32]) -> Bool {
  spares.size == @network.dishes.size and every dish, spare in spares {
    @spare(route, dish) returns _ and spare == @spare(route, dish).units
  }
}

// Returns the same in hundredths of a dB, by a vector loop, for each route and then each dish.
pub simd fn Survey.spares(self, routes: [Route]) -> List<i32> {
  spec count = @network.dishes.size
  claim result.size == routes.size * count
  claim every i, route in routes { @are_spares(route, result[i * count..i * count + count]) }

  dish_count = @network.dishes.size
  var receptions = Receptions(routes.size * dish_count)
  for i, route in routes {
    invariant receptions.size() == routes.size * count
    invariant every done in 0..i {
      routes[done].satellite < @receivers.size
        and receptions.holds(
          done * count,
          routes[done].link.arrival,
          @receivers[routes[done].satellite],
        )
    }

    receptions.set(i * dish_count, route.link.arrival, @receivers[route.satellite])
  }

  receptions.spares()
}

pub spec fn Survey.is_above_skyline(self, route: Route) -> Bool {
  link = route.link
  link.elevation > 0 and every obstacle in @network.sites.obstacles_of(route.site) {
    if skyline.spans(obstacle, link.azimuth) { link.elevation > obstacle.elevation }
  }
}

pub spec fn Survey.meets_margin(self, route: Route, dish: Size) -> Bool {
  @spare(route, dish) >= @network.sites.margin(route.site)
}

// Whether a site can use a satellite, leaving capacity aside.
pub spec fn Survey.is_usable(self, route: Route) -> Bool {
  @is_above_skyline(route) and any dish in 0..@network.dishes.size { @meets_margin(route, dish) }
}

pub spec fn Survey.can_see(self, site: Size, satellite: Size) -> Bool {
  @is_above_skyline(@route(site, satellite))
}

pub spec fn Survey.can_use(self, site: Size, satellite: Size) -> Bool {
  @is_usable(@route(site, satellite))
}

pub spec fn Survey.is_smallest_that_works(self, route: Route, dish: Size) -> Bool {
  dish < @network.dishes.size
    and @meets_margin(route, dish)
    and every other in 0..@network.dishes.size {
      if @meets_margin(route, other) {
        @network.dishes[dish].diameter_m <= @network.dishes[other].diameter_m
      }
    }
}

// Whether a site can use a satellite, leaving capacity aside.
pub type Fit = hidden | too_weak | dish(Size)

// A larger dish may be noisier or less efficient, so this tries them all. Of two that are the same
// size, it takes the one that's listed first. `spares` has each one's, in hundredths of a dB.
pub inline fn smallest_dish(dishes: [Dish], spares: [i32], margin: Decibels) -> Size? {
  require spares.size == dishes.size
  claim if result is some(dish) { dish < dishes.size and spares[dish] >= margin.units }
  claim every other in 0..dishes.size {
    if spares[other] >= margin.units {
      result is some(dish) and dishes[dish].diameter_m <= dishes[other].diameter_m
    }
  }

  var smallest = 0, least = Int.max_value()
  for dish, listed in dishes {
    invariant if least < Int.max_value() {
      smallest < dish
        and least == dishes[smallest].diameter_m.units
        and spares[smallest] >= margin.units
    }

    invariant every other in 0..dish {
      if spares[other] >= margin.units { least <= dishes[other].diameter_m.units }
    }

    is_better = (spares[dish] >= margin.units) & (listed.diameter_m.units < least)
    smallest = if is_better { dish } else { smallest }
    least = if is_better { listed.diameter_m.units } else { least }
  }

  if least < Int.max_value() { smallest } else { none }
}

pub fn Survey.fit(self, route: Route) -> Fit {
  claim (result is :hidden) == not @is_above_skyline(route)
  claim if result is :dish(dish) { @is_smallest_that_works(route, dish) }
  claim if result is :too_weak {
    every dish in 0..@network.dishes.size { not @meets_margin(route, dish) }
  }

  obstacles = @network.sites.obstacles_of(route.site)
  if not skyline.is_clear(obstacles, route.link.azimuth, route.link.elevation) { return :hidden }

  spares = List.filled_by(@network.dishes.size, dish => i32(@spare(route, dish).units))
  :dish(
    smallest_dish(@network.dishes, spares, @network.sites.margin(route.site)) else return :too_weak
  )
}

// Whether a site has a dish already, and that would keep it connected on a satellite.
pub spec fn Survey.can_keep_dish(self, site: Size, satellite: Size) -> Bool {
  @network.equipment_of(site) is some(had)
    and @can_see(site, satellite)
    and @meets_margin(@route(site, satellite), had.dish)
}

// Returns the signal that such a dish has to spare there.
pub fn Survey.kept_spare(self, site: Size, satellite: Size) -> Decibels? {
  claim (result is not none) == @can_keep_dish(site, satellite)
  claim if result is some(spare) {
    @network.equipment_of(site) is some(had) and spare == @spare(@route(site, satellite), had.dish)
  }

  had = try @network.equipment_of(site)
  route = @route(site, satellite)
  obstacles = @network.sites.obstacles_of(site)
  if not skyline.is_clear(obstacles, route.link.azimuth, route.link.elevation) { return none }

  spare = @spare(route, had.dish)
  if spare >= @network.sites.margin(site) { spare } else { none }
}

// Whether a site is marked, and would need a visit before it could work on a satellite.
pub spec fn Survey.is_barred(self, site: Size, satellite: Size) -> Bool {
  @network.sites.is_marked(site)
    and not (@network.equipment_of(site) is some(had)
      and had.satellite == satellite
      and @can_keep_dish(site, satellite))
}

pub inline fn Survey.allows(self, site: Size, satellite: Size) -> Bool {
  claim result == not @is_barred(site, satellite)

  if not @network.sites.is_marked(site) { return true }
  had = @network.equipment_of(site) else return false
  had.satellite == satellite and @kept_spare(site, satellite) is not none
}

// Whether a plan may put a site on a satellite that has room.
pub spec fn Survey.can_take(self, site: Size, satellite: Size) -> Bool {
  not @is_barred(site, satellite) and @can_use(site, satellite)
}
