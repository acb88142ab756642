// A plan is made from estimates, and is only printed once the exact links have confirmed it.
import ./cards { Card, is_right }
import ./plan { Plan }

pub type ConfirmedPlan {
  pub readonly plan: Plan,
  pub readonly cards: List<Card?>,  // By site.
}
  // Every site that has a satellite has a card, and no other site does.
  claim @cards.size == @plan.seats.size
  claim every site, card in @cards { (card is none) == (@plan.satellite_of(site) is none) }

  // A site's satellite is above its skyline, its dish is the smallest that meets its rain margin
  // there, and its card has that link's numbers.
  claim every site, card in @cards { is_right(@plan, site, card) }

// Whether the estimates have put a site on a satellite that it can't use.
pub inline fn is_misjudged(plan: Plan, site: Size, card: Card?) -> Bool {
  plan.satellite_of(site) is not none and card is none
}

pub fn ConfirmedPlan.new(take plan: Plan, take cards: List<Card?>) -> ConfirmedPlan {
  proved require cards.size == plan.seats.size
  proved require every site, card in cards {
    is_right(plan, site, card) and not is_misjudged(plan, site, card)
  }

  claim identical(result.plan, old plan)

  ConfirmedPlan { plan, cards }
}
