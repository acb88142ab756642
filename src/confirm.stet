// A plan is made from estimates, and is only printed once the exact links have confirmed it.
import ./attempts
import ./cards { Card, is_right }
import ./plan { Plan }

pub type ConfirmedPlan {
  pub readonly plan: Plan,
  pub readonly cards: List<Card?>,  // By site.
}
  // Every site that has a satellite has a card, and no other site does.
  claim @cards.size == @plan.seats.size
  claim every site, card in @cards { (card is none) == (@plan.satellite_of(site) is none) }

  // A site's satellite is above its skyline, its dish is the smallest that meets its rain margin
  // there, and its card has that link's numbers. If it's marked, it's working there already.
  claim every site, card in @cards { is_right(@plan, site, card) }

  // A site of group 1 never loses its link.
  claim every site, card in @cards {
    if @plan.groups.of(site) == :kept { card is not none }
  }

  // No site is left out while a satellite that it could take has room for it.
  claim every site, card in @cards {
    if card is none { is_shut_out(@plan, site) }
  }

pub spec fn is_shut_out(plan: Plan, site: Size) -> Bool {
  every satellite in 0..plan.survey.satellite_count() {
    if plan.room[satellite] >= plan.bandwidth_of(site) { not plan.survey.can_take(site, satellite) }
  }
}

pub spec fn is_decided(plan: Plan, site: Size, card: Card?) -> Bool {
  if card is none {
    plan.satellite_of(site) is none and plan.groups.of(site) != :kept and is_shut_out(plan, site)
  }
}

// Whether the estimates have put a site on a satellite that it can't take, or left it out though it
// could take one that has room or is of group 1.
pub inline fn is_misjudged(plan: Plan, site: Size, card: Card?) -> Bool {
  proved require site < plan.seats.size
  claim result == not is_decided(plan, site, card)

  card is none
    and (plan.satellite_of(site) is not none
      or plan.groups.of(site) == :kept
      or attempts.can_take_any(plan.survey, site, plan.with_room(plan.bandwidth_of(site))))
}

pub fn ConfirmedPlan.new(take plan: Plan, take cards: List<Card?>) -> ConfirmedPlan {
  proved require cards.size == plan.seats.size
  proved require every site, card in cards {
    is_right(plan, site, card) and is_decided(plan, site, card)
  }

  claim identical(result.plan, old plan)

  ConfirmedPlan { plan, cards }
}
