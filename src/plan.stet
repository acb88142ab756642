// Which satellite and dish each site has. The rules are claims on the Plan itself, so whatever
// picks the satellites can't break them.
import ./survey { Survey }

pub data Link { satellite: Size, dish: Size, bandwidth: Int }

pub spec fn load_on(satellite: Int, assigned: Link?) -> Int {
  if assigned is some(link) and link.satellite == satellite { link.bandwidth } else { 0 }
}

pub type Plan {
  pub readonly survey: Survey,
  pub readonly links: List<Link?>,  // By site.
  pub readonly used: List<Int>,     // By satellite.
}
  claim @links.size == @survey.network.sites.count()
  claim @used.size == @survey.network.satellites.size

  // A site's satellite is above its skyline, its dish is the smallest that meets its rain margin
  // there, and it has all the bandwidth that it asked for.
  claim every site, assigned in @links {
    if assigned is some(link) {
      link.satellite < @used.size
        and @survey.is_above_skyline(site, link.satellite)
        and @survey.is_smallest_that_works(site, link.satellite, link.dish)
        and link.bandwidth == @survey.network.sites.bandwidth(site)
    }
  }

  // The bandwidth of a satellite's sites never adds up to more than its capacity.
  claim every satellite, total in @used {
    total == @links.sum(assigned => load_on(satellite, assigned))
      and total <= @survey.network.satellites[satellite].capacity
  }

// Returns a plan in which no site is connected yet.
pub fn Plan.new(take survey: Survey) -> Plan {
  claim identical(result.survey, old survey)

  links: List<Link?> = List.filled(survey.network.sites.count(), none)
  used = List.filled(survey.network.satellites.size, 0)
  Plan { survey, links, used }
}

// Returns how much of a satellite's capacity is left.
pub fn Plan.room(self, satellite: Size) -> Int {
  @survey.network.satellites[satellite].capacity - @used[satellite]
}

// Puts a site on a satellite, in place of any that it had. It has to have room there, and a dish
// that works.
pub fn Plan.assign(edit self, site: Size, satellite: Size) {
  require site < @links.size, satellite < @used.size
  require @survey.network.sites.bandwidth(site) <= @room(satellite)
  claim @links[site] is some(link) and link.satellite == satellite
  claim @links == (old @links).with_item_at(site, @links[site])

  :dish(dish) = @survey.fit(site, satellite) else panic("the site can use the satellite")
  bandwidth = @survey.network.sites.bandwidth(site)
  if @links[site] is some(previous) { @used[previous.satellite] -= bandwidth }
  @used[satellite] += bandwidth
  @links[site] = Link { satellite, dish, bandwidth }
}
