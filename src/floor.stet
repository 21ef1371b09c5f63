// A floor under the cost of every valid plan, by linear programming's weak duality.
//
// Suppose that each school charged a *rent* for its copies, and never ran out. Each class would
// then just take its cheapest offer. A real plan can't pay less than that, and can't pay more rent
// than all the usable copies would earn. So the difference is a floor, whatever the rents are. Good
// rents only make it higher. Costs here leave out trips, which can only add to them.
part proofs/floor

import ./district { District }
import ./plan { Delivery, Source }
import ./rules

pub type Rent = Int where it >= 0

// A rent is for one copy, in units of which `scale` make a cent.
pub data Rents { scale: Size, by_school: List<List<Rent>> }

// The plan is valid, and each class that has a choice gets that edition.
pub spec fn follows(district: District, plan: [Delivery], choices: [Size?]) -> Bool {
  rules.is_valid(district, plan) and every delivery in plan {
    if choices.get(delivery.class) is some(some(edition)) { delivery.edition == edition }
  }
}

// Every plan that follows the choices costs at least this much.
pub spec fn holds(district: District, choices: [Size?], cents: Int) -> Bool {
  every plan: List<Delivery> {
    if follows(district, plan, choices) { rules.cost_by_copy(district, plan) >= cents }
  }
}

// Whether these rents show it.
pub fn reaches(district: District, choices: [Size?], rents: Rents, cents: Int) -> Bool {
  claim if result { holds(district, choices, cents) }

  // A plan costs a whole number of cents, so the floor can be rounded up.
  height(district, choices, rents) > rents.scale * (cents - 1)
}

// The result is in the rents' units.
fn height(district: District, choices: [Size?], rents: Rents) -> Int {
  claim every plan: List<Delivery> {
    if follows(district, plan, choices) {
      result <= rents.scale * rules.cost_by_copy(district, plan)
    }
  }

  prove every plan: List<Delivery> {
    if rules.is_valid(district, plan) {
      paid(district, plan, rents, district.classes.size)
        <= rents.scale * rules.cost_by_copy(district, plan)
          + all_rent(district, rents, district.schools.size)
    }
  } by {
    pays_cost_and_rent(district, plan, rents)
  }

  least_paid(district, choices, rents) - most_rent(district, rents)
}

// What all the classes pay if each takes its cheapest offer.
fn least_paid(district: District, choices: [Size?], rents: Rents) -> Int {
  claim every plan: List<Delivery> {
    if follows(district, plan, choices) {
      result <= paid(district, plan, rents, district.classes.size)
    }
  }

  var total = 0, offers = List<Int>(), offered_to: Size? = none
  for at, class in district.classes {
    invariant if offered_to is some(school) {
      are_least(offers, district, rents, school, district.schools.size)
    }

    // No plan pays less than this for the classes so far.
    invariant every plan: List<Delivery> {
      if follows(district, plan, choices) { total <= paid(district, plan, rents, at) }
    }

    // A school's classes are listed together, so they share its offers.
    if offered_to != class.school {
      (offers, offered_to) = (least_offers(district, rents, class.school), class.school)
    }

    least = least_allowed(offers, class.accepts, choices[at])
    prove every plan: List<Delivery> {
      if follows(district, plan, choices) {
        paid(district, plan, rents, at) + class.students * least
          <= paid(district, plan, rents, at + 1)
      }
    } by {
      class_pays_at_least(district, plan, rents, at, least)
    }

    total += class.students * least
  }

  total
}

// The cheapest offer of each edition to a school.
fn least_offers(district: District, rents: Rents, school: Size) -> List<Int> {
  claim are_least(result, district, rents, school, district.schools.size)

  var offers = district.editions.map(edition => rents.scale * edition.price)
  for sender in 0..district.schools.size {
    invariant are_least(offers, district, rents, school, sender)

    freight = rents.scale
      * if sender == school { 0 } else { district.transfer_prices[sender][school] }
    for edition, edit least in offers {
      least = min(least, freight + rents.by_school[sender][edition])
    }
  }

  offers
}

fn least_allowed(offers: [Int], accepts: [Size], choice: Size?) -> Int {
  claim if offers.all(each => each >= 0) { result >= 0 }
  claim every edition in accepts {
    if choice is none or choice == edition { edition < offers.size and result <= offers[edition] }
  }

  if choice is some(edition) { return offers[edition] }
  var least = Int.max_value()
  for edition in accepts { least = min(least, offers[edition]) }
  least
}

// What all the usable copies would earn.
fn most_rent(district: District, rents: Rents) -> Int {
  claim result == all_rent(district, rents, district.schools.size)

  var total = 0
  for school in 0..district.schools.size {
    for edition in 0..district.editions.size {
      invariant total
        == all_rent(district, rents, school) + school_rent(district, rents, school, edition)

      total += district.usable[school][edition] * rents.by_school[school][edition]
    }
  }

  total
}
