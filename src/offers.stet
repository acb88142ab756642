// What each satellite offers each site in a batch: how small a dish, and how much spare signal.
import ./grades { Grade, RowShape, group_size }
import ./survey { Route, Survey }

// A lower offer is better. It has the grade in its high bits, and then how far the spare signal is
// below `most_spare`.
pub type Offer = i32

pub const grade_shift = 17

// In hundredths of a dB. The inputs' ranges allow no more than 280 dB.
pub const most_spare = 65_535

pub inline fn grade_in(offer: Offer) -> Grade { offer >> grade_shift }

pub fn exact_offer(survey: Survey, route: Route) -> Offer {
  fit = survey.fit(route)
  lack = if fit is :dish(dish) { most_spare - survey.spare(route, dish).units } else { 0 }
  i32((grades.grade_of(survey, fit) << grade_shift) + lack * 2)
}

// Both lists are columns, with an item for each site in the batch.
pub type Offers {
  pub readonly sites: List<u32>,
  offers: List<Offer>,   // A column for each satellite.
  row_words: List<u32>,  // A column for each word of a row of grades.
}

pub fn Offers.new(survey: Survey, sites: [u32]) -> Offers {
  var offers = List<Offer>()
  for satellite in 0..survey.beams.size {
    routes = survey.routes(sites.map(site => (site, satellite)))
    offers.extend(routes.map(route => exact_offer(survey, route)))
  }

  Offers { sites, row_words: row_words(survey, offers, sites.size), offers }
}

simd fn row_words(survey: Survey, offers: [Offer], count: Size) -> List<u32> {
  shape = RowShape(survey)
  var words = List.filled(shape.size() * count, u32(0))
  for digit in 0..shape.digits {
    for satellite in 0..survey.beams.size {
      edit column = words.chunk(digit * shape.groups + satellite / group_size, count)
      add_digits(edit column, offers.chunk(satellite, count), digit, satellite % group_size)
    }
  }

  words
}

inline fn add_digits(edit words: [u32], offers: [Offer], digit: Size, lane: Size) {
  require offers.size == words.size, digit < 4, lane < group_size

  for i, offer in offers {
    words[i] |= ((u32.wrap(offer) >> (grade_shift + 4 * digit)) & 15) <<% (4 * lane)
  }
}

pub inline fn Offers.get(self, at: Size, satellite: Size) -> Offer {
  @offers[satellite * @sites.size + at]
}

pub inline fn Offers.row_word(self, at: Size, word: Size) -> u32 {
  @row_words[word * @sites.size + at]
}
