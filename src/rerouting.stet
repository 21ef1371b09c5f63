// Improves a choice of editions and trips together, by simulated annealing. Its changes of edition
// are annealing.stet's, but stay among schools that a trip joins.
import random
import ./annealing
import ./district { District }
import ./outlines { Outline }
import ./routing { Routing }
import ./supply
import ./trips

// How many copies to count, in judging which schools are near each other.
const typical_load = 20

// Returns the lightest outline that's found within `budget` work.
pub fn improve(district: District, start: Outline, budget: Int) -> Outline {
  if budget == 0 or district.schools.size < 2 { return start }

  var current = Routing(district, start), best = copy start, best_weight = current.weight()
  var rng = random.new(1), spent = 0
  open_by_school = district.open_by_school()
  neighbors = List.filled_by(district.schools.size, school => nearest_first(district, school))
  (hottest, coldest) = temperatures(district, neighbors)

  while spent < budget and best_weight > 0 {
    temperature = hottest * (coldest / hottest).pow(F64(spent) / F64(budget))
    tolerance = annealing.draw_tolerance(temperature, edit rng)
    (school, work_before) = (rng.below(neighbors.size), current.work())
    if rng.below(5) < 2 {
      if pick_trips(current, school, neighbors, edit rng) is some(pairs) {
        try_trips(edit current, pairs, tolerance)
      }
    } else {
      partner = rng.choice(current.partners[school]) else school
      open = open_by_school[school] + open_by_school[partner]
      if annealing.pick_move(district, current, open, open_by_school, edit rng) is some(move) {
        annealing.try_move(edit current, move, tolerance)
      }
    }

    spent += annealing.work_per_move + current.work() - work_before
    if current.weight() < best_weight {
      (best, best_weight) = (current.outline(), current.weight())
      spent += district.classes.size + 10 * district.schools.size
    }
  }

  best
}

fn nearest_first(district: District, school: Size) -> List<Size> {
  var others = List.filled_by(district.schools.size, other => Size(other))
  others.retain(other => other != school)
  others.sort_by_int(other => {
    trips.charge(district, school, other) + typical_load * district.transfer_prices[other][school]
  })

  others
}

// It starts hot enough to make a needless trip now and then, and ends too cold to send one copy.
fn temperatures(district: District, neighbors: [List<Size>]) -> (F64, F64) {
  var charges = List<Int>(), prices = List<Int>()
  for school, others in neighbors {
    for other in others.first_items(5) {
      charges.push(trips.charge(district, school, other))
      prices.push(district.transfer_prices[other][school])
    }
  }

  charges.sort()
  prices.sort()
  (middle, cent) = (prices.size / 2, F64(supply.weight_of_a_cent(district)))
  (F64(charges[middle] / 3 + 4 * prices[middle] + 1) * cent, 0.5 * F64(prices[0] + 1) * cent)
}

// The pairs of schools whose trips a move adds or drops. Returns none if the dice name no move.
fn pick_trips(
  current: Routing,
  school: Size,
  neighbors: [List<Size>],
  edit rng: random.Rng,
) -> List<(Size, Size)>? {
  partners = current.partners
  kind = rng.below(8)
  if kind < 3 { return [(school, try rng.choice(partners[school]))] }

  newcomer = pick_newcomer(partners, neighbors[school], edit rng)
  if newcomer == school or partners[school].has(newcomer) { return none }

  if kind == 3 {
    return if current.has_room_for_a_trip() { [(school, newcomer)] } else { none }
  }

  // The school leaves a partner for the newcomer, who may leave one too. Those two then pair up.
  former = try rng.choice(partners[school])
  if kind < 7 { return [(school, former), (school, newcomer)] }
  theirs = try rng.choice(partners[newcomer])
  if theirs == former or partners[former].has(theirs) { return none }
  [(school, former), (newcomer, theirs), (school, newcomer), (former, theirs)]
}

// It's usually a near school, but may be any. It may also be a school that supplies a near one,
// which is how a distant warehouse is found.
fn pick_newcomer(partners: [List<Size>], nearest: [Size], edit rng: random.Rng) -> Size {
  reach = min(4 << rng.below(4), nearest.size)
  near = nearest[rng.below(if rng.below(8) == 0 { nearest.size } else { reach })]
  if rng.below(4) == 0 { rng.choice(partners[near]) else near } else { near }
}

// Makes the move, unless that would add more weight than `tolerance`.
fn try_trips(edit current: Routing, pairs: [(Size, Size)], tolerance: F64) {
  before = current.weight()
  for (one, other) in pairs { current.toggle_trip(one, other) }
  if F64(current.weight() - before) > tolerance {
    for (one, other) in reverse pairs { current.toggle_trip(one, other) }
  }
}
