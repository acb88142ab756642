// What each satellite offers each site in a batch: how small a dish, and how much spare signal.
import cpu/simd512
import ./estimate { Estimator, Scratch }
import ./grades { Grade, RowShape, group_size }
import ./ground { Ground, batch_size }
import ./survey { Survey }

// A lower offer is better. It has the grade in its high bits, and then how far the spare signal is
// below `most_spare`. Its lowest bit marks it as doubtful: its grade is right, but it may have a
// hundredth of a dB less to spare.
pub type Offer = i32

pub const grade_shift = 17

// In hundredths of a dB. The inputs' ranges allow no more than 280 dB.
pub const most_spare = 65_535

pub inline fn grade_in(offer: Offer) -> Grade { offer >> grade_shift }

pub fn exact_offer(survey: Survey, site: Size, satellite: Size) -> Offer {
  route = survey.route(site, satellite)
  fit = survey.fit(route)
  lack = if fit is :dish(dish) { most_spare - survey.spare(route, dish).units } else { 0 }
  i32((grades.grade_of(survey, fit) << grade_shift) + lack * 2)
}

// Both lists are of columns, with an item for each site in the batch.
pub type Offers {
  pub readonly sites: List<u32>,
  offers: List<[Offer; batch_size]>,   // By satellite.
  row_words: List<[u32; batch_size]>,  // By the word of a row of grades.
}

pub simd fn Offers.new(survey: Survey, estimators: [Estimator], sites: [u32]) -> Offers {
  simd512.enable()
  (shape, ground) = (RowShape(survey), Ground(survey.network.sites, sites))
  var scratch = Scratch()
  var offers = List.filled(estimators.size, [estimate.unknown; batch_size])
  var row_words = List.filled(shape.size(), [u32(0); batch_size])
  (marked, barred) = (marked_among(survey, sites), i32(grades.hidden_grade(survey) << grade_shift))
  for satellite, edit column in offers {
    estimators[satellite].estimate(ground, edit scratch, edit column)
    for at in marked {
      if not survey.allows(sites[at], satellite) { column[at] = barred }
    }

    var least: Offer = 0
    for offer in column { least = min(least, offer) }
    if least == estimate.unknown { resolve(survey, sites, satellite, edit column) }

    for digit in 0..shape.digits {
      edit words = row_words[digit * shape.groups + satellite / group_size]
      add_digits(edit words, column, digit, satellite % group_size)
    }
  }

  Offers { sites, offers, row_words }
}

// Returns their positions in `sites`.
fn marked_among(survey: Survey, sites: [u32]) -> List<Size> {
  var marked = List<Size>()
  for at, site in sites {
    if survey.network.sites.is_marked(site) { marked.push(at) }
  }

  marked
}

fn resolve(survey: Survey, sites: [u32], satellite: Size, edit column: [Offer; batch_size]) {
  for at, site in sites {
    if column[at] == estimate.unknown { column[at] = exact_offer(survey, site, satellite) }
  }
}

inline fn add_digits(
  edit words: [u32; batch_size],
  offers: [Offer; batch_size],
  digit: Size,
  lane: Size,
) {
  require digit < 4, lane < group_size

  for i in 0..batch_size {
    words[i] |= ((u32.wrap(offers[i]) >> (grade_shift + 4 * digit)) & 15) <<% (4 * lane)
  }
}

pub inline fn Offers.get(self, at: Size, satellite: Size) -> Offer { @offers[satellite][at] }

// In place of a satellite.
pub const no_favorite = -1

// Returns the satellite that makes each site a usable offer and beats the other contenders beyond
// doubt, if one does.
pub inline fn Offers.favorites(
  self,
  weak: Grade,
  is_contender: fn(Size) -> Bool,
) -> [i32; batch_size] {
  limit = i32(weak << grade_shift)
  var best = [limit; batch_size], next = [i32.max_value(); batch_size]
  var favorites = [i32(no_favorite); batch_size]
  for satellite, column in @offers {
    if not is_contender(satellite) { continue }
    number = i32(satellite)
    for i in 0..batch_size {
      offer = column[i] | 1
      favorites[i] = if offer < best[i] { number } else { favorites[i] }
      next[i] = min(next[i], max(best[i], offer))
      best[i] = min(best[i], offer)
    }
  }

  for i in 0..batch_size {
    favorites[i] = if next[i] -% 2 > best[i] { favorites[i] } else { no_favorite }
  }

  favorites
}

pub inline fn Offers.row_word(self, at: Size, word: Size) -> u32 { @row_words[word][at] }
