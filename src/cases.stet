// Tries every choice of trips, by branch and bound. Only a very small district can be finished.
//
// The best plan that ignores trips sets a floor. If it needs a trip, there are two cases: that trip
// isn't made, or it's paid for, and is free from then on. Each case is a district of its own.
import ./district { District }
import ./draft { Draft }
import ./exhaustive
import ./outlines { Outline }
import ./routing
import ./rules
import ./supply
import ./trips { Trip }

// With more schools than this there's no hope of finishing, and even one case is slow to solve.
const most_schools = 100

// The cases that a search went through. One that's `whole` has no plan that beats the best, even if
// its remaining trips cost nothing.
pub type Cases = whole | split(from: Size, to: Size, unmade: Cases, paid: Cases)

// A case is the same as its district, but for the freight and the charge between two schools.
pub spec fn differ_only_between(district: District, case: District, from: Int, to: Int) -> Bool {
  case.schools == district.schools
    and case.editions == district.editions
    and case.classes == district.classes
    and case.usable == district.usable
    and every one in 0..district.schools.size {
      every other in 0..district.schools.size {
        if not ((one == from and other == to) or (one == to and other == from)) {
          case.transfer_prices[one][other] == district.transfer_prices[one][other]
            and rules.trip_charge(case, one, other) == rules.trip_charge(district, one, other)
        }
      }
    }
}

// Sending a copy between the two schools costs more than buying it, so no good plan does.
pub fn without_trip(district: District, from: Size, to: Size) -> District {
  claim differ_only_between(district, result, from, to)

  var transfer_prices = district.transfer_prices, too_high: Size = 0
  for edition in district.editions { too_high = max(too_high, edition.price + 1) }
  transfer_prices[from][to] = too_high
  transfer_prices[to][from] = too_high
  District { ..district, transfer_prices }
}

pub fn with_free_trip(district: District, from: Size, to: Size) -> District {
  claim differ_only_between(district, result, from, to)
  claim result.transfer_prices == district.transfer_prices
  claim rules.trip_charge(result, from, to) == 0

  var charges = district.trip_charges else return district
  charges[from][to] = 0
  District { ..district, trip_charges: charges }
}

type Search { district: read District, best: Outline, weight: Int, work_left: Int }

// Replaces `best` with the lightest outline that's found within `budget` work. Returns the cases if
// the search finished, and then there is no lighter one. `lightest` has to be the lightest draft.
pub fn improve(lightest: Draft, edit best: Outline, budget: Int) -> Cases? {
  district = lightest.district
  var search = Search {
    district,
    best,
    weight: routing.Routing(district, best).weight(),
    work_left: if district.schools.size > most_schools { 0 } else { budget },
  }

  cases = search.explore(district, lightest, 0)
  best = search.best
  cases
}

// `lightest` is the case's lightest draft, and `paid` is the weight of the trips that it has paid.
fn Search.explore(edit self, case: District, lightest: Draft, paid: Int) -> Cases? {
  if paid + lightest.weight() >= @weight { return :whole }

  needed = trips.needed(case, lightest.deliveries())
  found = routing.without_losses(@district, outlines.of(lightest.all(), needed))
  @work_left -= found.work() + work_to_set_up(case)
  if found.weight() < @weight { (@best, @weight) = (found.outline(), found.weight()) }
  if paid + lightest.weight() >= @weight { return :whole }
  if @work_left <= 0 { return none }

  Trip { from, to, charge, .. } = needed.max_by(trip => trip.charge)
    else panic("with no trip, the draft would weigh the same as its routing")

  unmade_case = without_trip(case, from, to)
  var detour = draft.of(unmade_case, lightest.all())
  is_finished = exhaustive.improve(edit detour, @work_left, below: @weight - paid)
  @work_left -= detour.work()
  if not is_finished { return none }
  unmade = try @explore(unmade_case, detour, paid)

  now_paid = paid + charge * supply.weight_of_a_cent(case)
  :split(from, to, unmade, try @explore(with_free_trip(case, from, to), lightest, now_paid))
}

// For copying a district, and making its drafts and routings.
fn work_to_set_up(district: District) -> Int {
  schools = district.schools.size
  100 * (district.classes.size + district.editions.size * schools * schools)
}
