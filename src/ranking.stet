// Ranks the moves that sites could make off a satellite, from the least trouble up.
import ./plan { Plan }
import ./scenario { Meters }
import ./survey { Survey }

// The lowest key wins. From its high bits down, it has whether the site needs no visit otherwise,
// whether it would need a dish, how many centimeters its smallest dish would grow, and the site.
pub type Key = Int

const extra_visit: Key = 1 << 49
const needs_dish: Key = 1 << 48
pub const most_growth = 1 << 14  // A dish is at most 100 m across.
const site_bits = 32
pub const nobody: Key = Int.max_value()

pub data Exit { key: Key, to: Size }

pub Exit is Ordered

pub fn Exit.site(self) -> Size { @key & ((1 << site_bits) - 1) }

// Lower is better. It counts an extra visit first, and then the need for a dish.
pub type Trouble = Int

pub const any_trouble: Trouble = (extra_visit | needs_dish) / needs_dish
pub const no_extra_visit: Trouble = extra_visit / needs_dish - 1

// A move's key is below this just if it's no more trouble.
pub fn first_key_beyond(trouble: Trouble) -> Key { (trouble + 1) * needs_dish }

pub fn Exit.trouble(self) -> Trouble { @key / needs_dish }

pub fn Exit.is_extra_visit(self) -> Bool { (@key & extra_visit) != 0 }
pub fn Exit.needs_dish(self) -> Bool { (@key & needs_dish) != 0 }

// In centimeters. It's negative if the site's smallest dish would shrink.
pub fn Exit.growth(self) -> Int { ((@key % needs_dish) >> site_bits) - most_growth }

// What a move's trouble is judged by. next_plan.stet has the only one besides `ThisPlan`.
pub trait Ranking {
  // Whether the site needs no visit unless it moves.
  is_extra_visit(self, plan: Plan, site: Size) -> Bool

  // Whether the dish on its roof is as large as it needs after the move. `present` is the size that
  // it needs now.
  has_large_dish(self, plan: Plan, site: Size, present: Meters, needed: Meters) -> Bool

  // Whether that dish would meet its margin after the move, by the exact links.
  dish_will_do(self, survey: Survey, site: Size, from: Size, to: Size) -> Bool
}

// Goes by installed.csv as it is now.
pub data ThisPlan {}

pub ThisPlan is Ranking {
  inline fn is_extra_visit(self, plan: Plan, site: Size) -> Bool { plan.is_at_home(site) }

  inline fn has_large_dish(self, plan: Plan, site: Size, _present: Meters, needed: Meters) -> Bool {
    network = plan.survey.network
    network.equipment_of(site) is some(had) and network.dishes[had.dish].diameter_m >= needed
  }

  fn dish_will_do(self, survey: Survey, site: Size, _from: Size, to: Size) -> Bool {
    survey.kept_spare(site, to) is not none
  }
}

// Returns the least that a move's key can be, or none if the grades rule the move out. It takes any
// dish that's large enough to do, since only the exact link can say.
pub inline fn least_key<R: Ranking>(
  ranked_as: R,
  plan: Plan,
  site: Size,
  from: Size,
  to: Size,
) -> Key? {
  diameters = plan.survey.diameters
  if to == from { return none }
  needed = try diameters.get(plan.grades.get(site, to))

  // A working site is on its own satellite even if a wrong estimate says that no dish would do.
  present = diameters[min(plan.grades.get(site, from), diameters.size - 1)]
  (if ranked_as.is_extra_visit(plan, site) { extra_visit } else { 0 })
    | (if ranked_as.has_large_dish(plan, site, present, needed) { 0 } else { needs_dish })
    | ((most_growth + (needed - present).units) << site_bits)
    | site
}

// Corrects a move's least key by the exact links.
pub inline fn exact_key<R: Ranking>(
  ranked_as: R,
  plan: Plan,
  site: Size,
  from: Size,
  to: Size,
  least: Key,
) -> Key {
  falls_short =
    (least & needs_dish) == 0 and not ranked_as.dish_will_do(plan.survey, site, from, to)
  if falls_short { least | needs_dish } else { least }
}
