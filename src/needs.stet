// What a search for moves is asked to find.
import ./next_plan
import ./plan { Plan }
import ./ranking { Trouble, any_trouble }

// How much has to be freed on a satellite, and who may be asked to leave it.
pub data Need {
  satellite: Size,
  units: Int,
  most_trouble: Trouble = any_trouble,
  waiting_held: Size? = none,  // A held site whose own satellite has room just for the moment.
}

// Returns what a working site needs in order to go back to its own satellite.
pub fn Need.at_home(plan: Plan, site: Size) -> Need {
  home = plan.groups.home_of(site) else panic("it's working")
  Need { satellite: home, units: plan.shortfall(site, home) }
}

// Returns a need that any move meets, however little it frees.
pub fn Need.in_part(self) -> Need { Need { ..self, units: 1 } }

// Whether a site may be asked to go to a satellite that has room for it.
pub inline fn Need.allows(self, plan: Plan, site: Size, to: Size) -> Bool {
  not (@waiting_held is some(held) and next_plan.would_be_cut_off(plan, site, to, held))
}
