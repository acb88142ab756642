// Every site's angles and spare signal for every satellite and dish, and which dish each link
// needs.
import parallel
import ./link { Beam, Link }
import ./scenario { Decibels, Dish, Place, Satellite }
import ./sites { Network }
import ./signal { Receiver }
import ./skyline

// One satellite from all the sites.
type View {
  looks: List<Link>,
  spare_hundredths: List<List<i32>>,  // By dish, and then by site.
}

fn View.new(places: [Place], satellite: Satellite, dishes: [Dish]) -> View {
  beams = List.filled(256, Beam(satellite))
  looks = places.chunks(256).list().flat_map(chunk => link.links(chunk, beams[..chunk.size]))
  spare_hundredths = dishes.map(dish => {
    receiver = Receiver(satellite, dish)
    looks.map(look => i32(receiver.spare(look.arrival).units))
  })

  View { looks, spare_hundredths }
}

pub type Survey { pub readonly network: Network, views: List<View> }
  where views.size == network.satellites.size,
    every view in views {
      view.looks.size == network.sites.count()
        and view.spare_hundredths.size == network.dishes.size
        and every column in view.spare_hundredths { column.size == network.sites.count() }
    }

pub fn Survey.new(take network: Network) -> Survey {
  claim identical(result.network, old network)

  places = List.filled_by(network.sites.count(), site => network.sites.place(site))
  views = parallel.map(network.satellites, each => View(places, each, network.dishes))

  // allow(slow-guard): it checks each column's size once, and none of its items.
  Survey { network, views }
}

pub fn Survey.look(self, site: Size, satellite: Size) -> Link { @views[satellite].looks[site] }

// Returns the signal that's left in rain, beyond what a modem needs. It means nothing for a
// satellite that's below the horizon.
pub fn Survey.spare(self, site: Size, satellite: Size, dish: Size) -> Decibels {
  Decibels.units(@views[satellite].spare_hundredths[dish][site])
}

pub spec fn Survey.is_above_skyline(self, site: Size, satellite: Size) -> Bool {
  look = @look(site, satellite)
  look.elevation > 0 and every obstacle in @network.sites.obstacles_of(site) {
    if skyline.spans(obstacle, look.azimuth) { look.elevation > obstacle.elevation }
  }
}

pub spec fn Survey.meets_margin(self, site: Size, satellite: Size, dish: Size) -> Bool {
  @spare(site, satellite, dish) >= @network.sites.margin(site)
}

pub spec fn Survey.is_smallest_that_works(self, site: Size, satellite: Size, dish: Size) -> Bool {
  dish < @network.dishes.size
    and @meets_margin(site, satellite, dish)
    and every other in 0..@network.dishes.size {
      if @meets_margin(site, satellite, other) {
        @network.dishes[dish].diameter_m <= @network.dishes[other].diameter_m
      }
    }
}

// Whether a site can use a satellite, leaving capacity aside.
pub type Fit = hidden | too_weak | dish(Size)

// A larger dish may be noisier or less efficient, so this tries them all. Of two that are the same
// size, it takes the one that's listed first.
pub fn Survey.fit(self, site: Size, satellite: Size) -> Fit {
  require site < @network.sites.count(), satellite < @network.satellites.size
  claim (result is :hidden) == not @is_above_skyline(site, satellite)
  claim if result is :dish(dish) { @is_smallest_that_works(site, satellite, dish) }
  claim if result is :too_weak {
    every dish in 0..@network.dishes.size { not @meets_margin(site, satellite, dish) }
  }

  look = @look(site, satellite)
  if not skyline.is_clear(@network.sites.obstacles_of(site), look.azimuth, look.elevation) {
    return :hidden
  }

  var smallest: Size? = none
  for dish, listed in @network.dishes {
    if @spare(site, satellite, dish) < @network.sites.margin(site) { continue }
    if smallest is some(best) and @network.dishes[best].diameter_m <= listed.diameter_m { continue }

    smallest = dish
  }

  if smallest is some(dish) { :dish(dish) } else { :too_weak }
}
