// Picks a satellite for each site. Packing bandwidths perfectly is a bin-packing problem, so this
// doesn't promise the best plan, only one that no single site could improve on.
import ./plan { Plan }
import ./reshuffle { Reshuffler }
import ./scenario { Decibels, Diameter }
import ./sites { Network }
import ./survey { Survey }

// Whether a site could take up spare capacity on a satellite, and so get connected or get a smaller
// dish.
pub spec fn would_gain(plan: Plan, site: Size, satellite: Size) -> Bool {
  dishes = plan.survey.network.dishes
  plan.used[satellite] + plan.survey.network.sites.bandwidth(site)
      <= plan.survey.network.satellites[satellite].capacity
    and plan.survey.is_above_skyline(site, satellite)
    and any dish in 0..dishes.size {
      plan.survey.meets_margin(site, satellite, dish)
        and if plan.links[site] is some(link) {
          dishes[dish].diameter_m < dishes[link.dish].diameter_m
        }
    }
}

pub spec fn is_settled(plan: Plan, site: Size) -> Bool {
  every satellite in 0..plan.used.size { not would_gain(plan, site, satellite) }
}

// Returns the satellite with room that gives a site its smallest dish, and then the most spare
// signal, or none if the site wouldn't gain by it.
fn better_satellite(plan: Plan, site: Size) -> Size? {
  require site < plan.links.size
  claim if result is none { is_settled(plan, site) }

  dishes = plan.survey.network.dishes
  var best: Offer? = none
  for satellite in 0..plan.used.size {
    if plan.survey.network.sites.bandwidth(site) > plan.room(satellite) { continue }
    :dish(dish) = plan.survey.fit(site, satellite) else continue
    diameter = dishes[dish].diameter_m
    if plan.links[site] is some(link) and dishes[link.dish].diameter_m <= diameter { continue }

    offer = Offer { satellite, diameter, spare: plan.survey.spare(site, satellite, dish) }
    if best is some(other) and not offer.beats(other) { continue }
    best = offer
  }

  best?.satellite
}

data Offer { satellite: Size, diameter: Diameter, spare: Decibels }

fn Offer.beats(self, other: Offer) -> Bool { (@diameter, -@spare) < (other.diameter, -other.spare) }

// Gives each site in turn its best satellite with room, or else moves earlier sites to make some.
fn connect_in_order(edit plan: Plan, order: [Size]) {
  var reshuffler = Reshuffler(plan.used.size)
  for site in order {
    satellite =
      better_satellite(plan, site) else reshuffler.make_room_for(edit plan, site) else continue
    reshuffler.assign(edit plan, site, satellite)
  }
}

// Hands out spare capacity until no site gains by it. Each change connects a site or shrinks its
// dish, so this ends.
fn settle(edit plan: Plan, order: [Size]) {
  claim every site in order { site < plan.links.size and is_settled(plan, site) }

  loop {
    var has_changed = false
    for at, site in order {
      invariant has_changed
        or every done in order[..at] { done < plan.links.size and is_settled(plan, done) }

      satellite = better_satellite(plan, site) else continue
      plan.assign(site, satellite)
      has_changed = true
    }

    if not has_changed { return }
  }
}

// Serving the least bandwidth first connects the most sites. Ties go in the order of the list.
fn serving_order(network: Network) -> List<Size> {
  claim every site in 0..network.sites.count() { result.has(site) }

  var order: List<Size> = List.filled_by(network.sites.count(), site => site)
  order.sort_by(site => network.sites.bandwidth(site))
  order
}

pub fn make_plan(take network: Network) -> Plan {
  claim identical(result.survey.network, old network)
  claim every site in 0..result.links.size { is_settled(result, site) }

  order = serving_order(network)
  var plan = Plan(Survey(network))
  connect_in_order(edit plan, order)
  settle(edit plan, order)
  plan
}
