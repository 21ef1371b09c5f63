// Searches for the cheapest plan, without regard to teachers, and confirms it where it can. Only
// the confirming is proved, so the planner checks the plan itself.
import ./alone { Unshipped }
import ./budgets { Effort }
import ./cheapest
import ./district { District }
import ./outlines { Outline }
import ./plan { Delivery }
import ./remainders
import ./rules
import ./stages { Evidence, Fallback, Outcome }

pub data Found {
  deliveries: List<Delivery>,
  by_copy: List<Delivery>,  // the plan that's made without trip charges
  least_cost: Int? = none,  // if it's confirmed, of the plans that were searched
}

// The plan is no worse than `start`, than going without shipping, or than the best that's found for
// leaving the settled schools alone.
pub fn run(
  district: District,
  start: Outline,
  unshipped: Unshipped,
  effort: Effort,
  should_confirm: Bool = true,
) -> Found {
  claim if result.least_cost is some(least) { rules.no_plan_costs_less(district, least) }
  claim if district.trip_charges is none { result.deliveries == result.by_copy }

  var fallbacks: List<Fallback> = [stages.without_shipping(unshipped.editions)]
  for remainder in remainders.worth_searching(district, unshipped.editions) {
    fallbacks.push(remainder.search(effort))
  }

  Outcome { deliveries, by_copy, evidence } = stages.run(district, start, fallbacks, effort)
  if not should_confirm { return Found { deliveries, by_copy } }
  suggested = evidence else return Found { deliveries, by_copy }
  Found { least_cost: confirm(district, deliveries, suggested), deliveries, by_copy }
}

// Returns the plan's cost.
fn confirm(district: District, deliveries: [Delivery], take evidence: Evidence) -> Int {
  claim rules.no_plan_costs_less(district, result)

  cost = plan.cost(district, deliveries).total()
  is_confirmed = cost == 0 or match take evidence {
    :lightest_draft(drafted) => cheapest.confirm(district, drafted, cost)
    :cases_of_trips(suggested) => cheapest.confirm_cases(district, suggested, cost)
  }

  if not is_confirmed {
    panic("the search's plan couldn't be confirmed as the cheapest")
  }

  cost
}
