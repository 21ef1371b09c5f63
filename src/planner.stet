// Makes the new plan. Nothing is proved about the search, so its answer is checked here.
import ./annealing
import ./cheapest
import ./district { District }
import ./draft { Draft }
import ./exhaustive
import ./plan { Delivery }
import ./rules

// How long to search for, as a percentage of the usual.
pub type Effort = Int where 0 <= it <= 1_000_000

pub data Answer { deliveries: List<Delivery>, is_cheapest: Bool }

// It can't reach the clock or fresh random numbers, so the same input gives the same plan.
pub fn make_plan(district: District, old_plan: [Delivery], effort: Effort) -> Answer uses nothing {
  proved require rules.fits(district, old_plan)
  claim rules.is_valid(district, result.deliveries)
  claim rules.has_one_copy_per_student(district, result.deliveries)
  claim if rules.is_valid(district, old_plan) {
    rules.cost(district, result.deliveries) <= rules.cost(district, old_plan)
  }

  claim if result.is_cheapest {
    rules.no_plan_costs_less(district, rules.cost(district, result.deliveries))
  }

  var draft = Draft(district)
  answer = search(edit draft, old_plan, effort)
  if not plan.fits(district, answer.deliveries)
      or not plan.faults(district, answer.deliveries).is_empty() {
    panic("the search made an invalid plan")
  }

  if not plan.has_one_copy_per_student(district, answer.deliveries) {
    panic("the search gave a class more copies than it has students")
  }

  cost = plan.cost(district, answer.deliveries).total()
  if plan.faults(district, old_plan).is_empty() and cost > plan.cost(district, old_plan).total() {
    panic("the search lost the old plan that it started from")
  }

  if answer.is_cheapest and not cheapest.confirm(district, draft, cost) {
    panic("the search's plan couldn't be confirmed as the cheapest")
  }

  answer
}

// It starts from the old plan's editions, with the cheapest shipments for them, and keeps only
// what's better. That's why it can't end up costing more than a valid old plan.
fn search(edit draft: Draft, old_plan: [Delivery], effort: Effort) -> Answer {
  district = draft.district
  draft.choose_all(starting_editions(district, old_plan))
  annealing.improve(edit draft, annealing_budget(district) / 100 * effort)
  is_cheapest = exhaustive.improve(edit draft, exhaustive_budget / 100 * effort)
  Answer { deliveries: draft.deliveries(), is_cheapest }
}

// For each class, the accepted edition that the old plan gives it most of.
fn starting_editions(district: District, old_plan: [Delivery]) -> List<Size?> {
  var copies = List.filled(district.classes.size, List.filled(district.editions.size, 0))
  for delivery in old_plan { copies[delivery.class][delivery.edition] += delivery.copies }
  List.filled_by(district.classes.size, class => {
    district.classes[class].accepts.max_by(edition => copies[class][edition])
  })
}

// Budgets are in the units of Draft.work, of which a processor does about a billion a second.
const exhaustive_budget = 1_000_000_000
const most_annealing = 60_000_000_000

// Each class needs its share of the moves, and a move takes longer when there are more schools.
fn annealing_budget(district: District) -> Int {
  min(district.classes.size * (district.schools.size + 50) * 100_000, most_annealing)
}
