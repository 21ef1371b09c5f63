// Makes the new plan. The search's claims cover when its plan is confirmed and when it may split a
// teacher. They don't say that the plan is valid or within the limits on cost, so that's checked
// here.
import ./alone
import ./budgets { Effort }
import ./district { District }
import ./outlines
import ./plan { Delivery }
import ./rules
import ./together
import ./trips

pub data Answer { deliveries: List<Delivery>, is_cheapest: Bool }

// It can't reach the clock or fresh random numbers, so the same input gives the same plan.
pub fn make_plan(district: District, old_plan: [Delivery], effort: Effort) -> Answer uses nothing {
  proved require rules.fits(district, old_plan)
  claim rules.is_valid(district, result.deliveries)
  claim rules.has_one_copy_per_student(district, result.deliveries)
  claim if rules.is_valid(district, old_plan) {
    rules.cost(district, result.deliveries) <= rules.cost(district, old_plan)
  }

  claim any found: List<Size> {
    rules.is_no_worse_than_without_shipping(district, result.deliveries, found)
  }

  claim if district.trip_charges is not none { rules.every_trip_pays(district, result.deliveries) }

  // Planning for trips never loses to ignoring them.
  claim any together.run(_, _, _, _) returned found {
    rules.cost(district, result.deliveries) <= rules.cost(district, found.by_copy)
      and if district.trip_charges is none { result.deliveries == found.by_copy }
  }

  claim if result.is_cheapest {
    rules.is_least_cost(district, rules.cost(district, result.deliveries))
  }

  claim result.is_cheapest or rules.cost(district, result.deliveries) > 0

  unshipped = alone.improve(district, outlines.editions_of(district, old_plan))
  found = together.run(district, old_plan, unshipped, effort)

  if not plan.fits(district, found.deliveries)
      or not plan.faults(district, found.deliveries).is_empty() {
    panic("the search made an invalid plan")
  }

  if not plan.has_one_copy_per_student(district, found.deliveries) {
    panic("the search gave a class more copies than it has students")
  }

  cost = plan.cost(district, found.deliveries).total()
  if plan.faults(district, old_plan).is_empty() and cost > plan.cost(district, old_plan).total() {
    panic("the search lost the old plan that it started from")
  }

  if district.trip_charges is not none {
    if not trips.all_pay(district, found.deliveries) {
      panic("the search made a trip that costs more than its books")
    }

    if cost > plan.cost(district, found.by_copy).total() {
      panic("the search lost the plan that it made without trip charges")
    }
  }

  if not alone.is_accepted(district, unshipped.editions) {
    panic("a school that goes without shipping has an edition that isn't accepted")
  }

  if cost > unshipped.bill.cents {
    panic("the search's plan costs more than going without shipping")
  }

  if unshipped.lacks_nothing() and not plan.sends_and_buys_nothing(district, found.deliveries) {
    panic("the search moved books, though every school can supply itself")
  }

  // No price is negative, so it doesn't matter whether the search finished.
  is_cheapest = cost == 0 or (found.least_cost is some(least) and cost <= least)
  Answer { deliveries: found.deliveries, is_cheapest }
}
