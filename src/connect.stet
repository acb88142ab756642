// Estimates the sites' links a batch at a time, and gives each site in turn its first seat.
import parallel
import cpu/simd512
import ./estimate { Estimator }
import ./grades { band_groups }
import ./ground { batch_size }
import ./handout
import ./offers { Offers }
import ./plan { Plan }
import ./reshuffle { Reshuffler }
import ./survey { Survey }

// Returns the best satellite with room for a site of a batch, or none if it can't use one. It goes
// by the batch's offers, unless the best is doubtful and the next is as good or a hundredth behind.
inline fn best_offer(plan: Plan, batch: Offers, at: Size) -> Size? {
  site = batch.sites[at]
  bandwidth = plan.bandwidth_of(site)
  var best = Int.max_value(), next = Int.max_value()
  plan.each_with_room(bandwidth, satellite => {
    offered = (Int(batch.get(at, satellite) | 1) << 32) | satellite
    (best, next) = (min(best, offered), min(next, max(best, offered)))
  })

  (offer, satellite) = (best >> 32, best & 0xffff_ffff)
  if offers.grade_in(i32(offer)) >= grades.weak_grade(plan.survey) { return none }
  if (next >> 32) > offer + 2 or (batch.get(at, satellite) & 1) == 0 { return satellite }
  handout.best_satellite(plan, site, each => batch.get(at, each) <= offer + 2)
}

inline fn note_grades(edit plan: Plan, batch: Offers) {
  for at, site in batch.sites { plan.grades.set_row(site, word => batch.row_word(at, word)) }
}

// Gives each site in turn its best satellite with room, or else moves earlier sites to make some.
simd fn connect_batch<n>(edit plan: Plan, edit reshuffler: Reshuffler<n>, batch: Offers) {
  simd512.enable()
  note_grades(edit plan, batch)

  // The favorites hold until sites are moved, which can leave room on other satellites.
  least = plan.bandwidth_of(batch.sites[0])
  favorites = batch.favorites(grades.weak_grade(plan.survey), each => plan.room[each] >= least)
  var has_moved = false
  for at, site in batch.sites {
    favorite = favorites[at]
    satellite = if not has_moved
        and favorite != offers.no_favorite
        and plan.room[favorite] >= plan.bandwidth_of(site) {
      Int(favorite)
    } else if best_offer(plan, batch, at) is some(best) {
      best
    } else {
      freed = reshuffler.make_room_for(edit plan, site) else continue
      has_moved = true
      freed
    }

    reshuffler.connect(edit plan, site, satellite)
  }
}

const round_size = 64 * batch_size

fn offers_for(survey: Survey, estimators: [Estimator], round: [u32]) -> List<Offers> {
  parallel.map(round.chunks(batch_size).list(), sites => Offers(survey, estimators, sites))
}

// While one core connects a round's sites, the others work out the offers for the next.
fn connect_in_order<n>(edit plan: Plan, estimators: [Estimator], order: [u32]) {
  survey = plan.survey
  var reshuffler = Reshuffler.new<n>(plan), ready = List<Offers>()
  for round in order.chunks(round_size) {
    (_, next) = parallel.both_complete(
      () => for batch in ready { connect_batch(edit plan, edit reshuffler, batch) },
      () => offers_for(survey, estimators, round),
    )
    ready = next
  }

  for batch in ready { connect_batch(edit plan, edit reshuffler, batch) }
}

// Connects the sites of one group, in the capacity that's left.
pub fn connect_group(edit plan: Plan, estimators: [Estimator], order: [u32]) {
  match plan.grades.shape.groups {
    1 => connect_in_order<1>(edit plan, estimators, order)
    2 => connect_in_order<2>(edit plan, estimators, order)
    3 => connect_in_order<3>(edit plan, estimators, order)
    else => connect_in_order<band_groups>(edit plan, estimators, order)
  }
}

// Only notes the grades of these sites, and changes no seat.
pub fn grade(edit plan: Plan, estimators: [Estimator], order: [u32]) {
  survey = plan.survey
  for round in order.chunks(round_size) {
    for batch in offers_for(survey, estimators, round) { note_grades(edit plan, batch) }
  }
}
