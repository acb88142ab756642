// The numbers on each site's pointing card, which come from its exact link.
import ./link { rounded_up }
import ./plan { Plan }
import ./scenario { Obstacle }
import ./skyline
import ./survey { Route, Survey, smallest_dish }

// The angles are in hundredths of a degree, and the signal levels in hundredths of a dB. The
// inputs' ranges leave no more than 280 dB for the rain to take or for a link to spare.
pub data Card {
  dish: u32,
  azimuth: u16,
  elevation: u16,
  skyline: u16,
  distance_km: u16,
  rain_loss: u16,
  spare: u16,
}

pub spec fn Card.has_numbers_of(self, survey: Survey, route: Route) -> Bool {
  link = route.link
  @azimuth == link.azimuth.units
    and @elevation == link.elevation.units
    and skyline.is_height(survey.network.sites.obstacles_of(route.site), link.azimuth, @skyline)
    and link.distance_km.round_half_even().to_int() == Int(@distance_km)
    and F64(@rain_loss - 1) / 100.0 < link.rain_db <= F64(@rain_loss) / 100.0
    and @spare == survey.spare(route, @dish).units
}

pub spec fn Card.is_right_for(self, survey: Survey, route: Route) -> Bool {
  survey.is_above_skyline(route)
    and survey.is_smallest_that_works(route, @dish)
    and @has_numbers_of(survey, route)
}

// Returns none if the site can't use the satellite.
inline fn Card.new(survey: Survey, route: Route, spares: [i32], obstacles: [Obstacle]) -> Card? {
  proved require route.site < survey.site_count()
  proved require survey.are_spares(route, spares)
  proved require obstacles == survey.network.sites.obstacles_of(route.site)
  claim if result is some(card) { card.is_right_for(survey, route) }
  claim if result is none { not survey.is_usable(route) }

  link = route.link
  height = skyline.height(obstacles, link.azimuth)
  if link.elevation <= height { return none }

  dish = try smallest_dish(survey.network.dishes, spares, survey.network.sites.margin(route.site))
  Card {
    dish: u32(dish),
    azimuth: u16(link.azimuth.units),
    elevation: u16(link.elevation.units),
    skyline: u16(height.units),
    distance_km: u16(
      link.distance_km.round_half_even().to_int() else panic("a distance is finite")
    ),
    rain_loss: u16(rounded_up(link.rain_db)),
    spare: u16(spares[dish]),
  }
}

// Whether a site has the right card for its satellite, if it has a card at all.
pub spec fn is_right(plan: Plan, site: Size, found: Card?) -> Bool {
  if found is some(card) {
    plan.satellite_of(site) is some(satellite)
      and not plan.survey.is_barred(site, satellite)
      and plan.survey.route(site, satellite) returns _
      and card.is_right_for(plan.survey, plan.survey.route(site, satellite))
  }
}

// Fills in the cards of the sites from `first` on.
simd fn fill(edit cards: [Card?], plan: Plan, first: Size) {
  proved require first + cards.size <= plan.seats.size
  claim every at, card in cards { is_right(plan, first + at, card) }

  var pairs = List<(Size, Size)>(), obstacles = List<Obstacle>()
  pairs.reserve(cards.size)
  for at, edit card in cards {
    invariant every (site, satellite) in pairs {
      first <= site < first + at
        and plan.satellite_of(site) == satellite
        and not plan.survey.is_barred(site, satellite)
    }

    card = none
    if plan.satellite_of(first + at) is some(satellite)
        and plan.survey.allows(first + at, satellite) {
      pairs.push((first + at, satellite))
    }
  }

  survey = plan.survey
  routes = survey.routes(pairs)
  (spares, count) = (survey.spares(routes), survey.network.dishes.size)
  for i, route in routes {
    invariant every at, card in cards { is_right(plan, first + at, card) }

    survey.network.sites.get_obstacles(route.site, edit obstacles)
    card = Card(survey, route, spares[i * count..i * count + count], obstacles)
    prove is_right(plan, route.site, card)
    cards[route.site - first] = card
  }
}

// The vector loops are given this many links at a time, so that their columns stay in the cache.
const links_at_once = 64

// Returns each site's card, or none if it has no satellite or can't take the one that it has.
pub fn cards_for(plan: Plan) -> List<Card?> {
  claim result.size == plan.seats.size
  claim every site, card in result { is_right(plan, site, card) }

  var cards: List<Card?> = List.filled(plan.seats.size, none)
  cards.parallel_chunks(links_at_once, (first, edit part) => fill(edit part, plan, first))
  cards
}
