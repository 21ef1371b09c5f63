// Searches for the cheapest plan that keeps each teacher's classes together. The rules on what a
// plan may cost outrank that, so teachers are split if that plan would break one.
import ./alone { Unshipped }
import ./at_home
import ./budgets { Effort }
import ./bundled_search
import ./district { District }
import ./fewest_split
import ./limit { Limit }
import ./outlines
import ./plan { Delivery }
import ./rules
import ./search { Found }
import ./stages
import ./teachers

pub fn run(
  district: District,
  old_plan: [Delivery],
  unshipped: Unshipped,
  effort: Effort,
) -> Found {
  proved require rules.fits(district, old_plan)
  claim if district.trip_charges is none { result.deliveries == result.by_copy }
  claim if result.least_cost is some(least) { rules.is_least_cost(district, least) }

  // Where no book may move, no time is spent on ways of moving them for a teacher.
  claim if unshipped.lacks_nothing() and rules.has_joinable_teacher(district) {
    search.run never called and stages.run never called
  }

  // No joinable teacher is split, unless the plan that was found for keeping them all breaks a
  // rule. Where no book may move, that's because some school would lack copies.
  claim rules.keeps_together(district, result.deliveries)
    or (unshipped.lacks_nothing() and at_home.join_everyone returned none)
    or any bundled_search.run(_, _, _, _, _) returned joined {
      cost = rules.cost(district, joined.deliveries)
      rules.keeps_together(district, joined.deliveries)
        and (cost > unshipped.bill.cents
          or (rules.is_valid(district, old_plan) and cost > rules.cost(district, old_plan))
          or (district.trip_charges is not none and cost > rules.cost(district, result.by_copy)))
    }

  start = outlines.of_plan(district, old_plan)
  if not teachers.has_joinable(district) { return search.run(district, start, unshipped, effort) }

  leaders = teachers.leaders(district)
  if unshipped.lacks_nothing() {
    deliveries = at_home.make_plan(district, leaders, start.editions, unshipped)
    return Found { deliveries, by_copy: deliveries }
  }

  joined = bundled_search.run(district, leaders, start, effort)
  var rivals = List<List<Delivery>>()
  if plan.faults(district, old_plan).is_empty() { rivals.push(old_plan) }

  if district.trip_charges is none {
    deliveries = within(district, leaders, joined.deliveries, rivals, unshipped, effort)
    return Found { ..joined, deliveries, by_copy: deliveries }
  }

  // The plan that the same district would get without trip charges is a rival too.
  plain = District { ..district, trip_charges: none }
  by_copy = within(plain, leaders, joined.by_copy, rivals, unshipped, effort)
  rivals.push(by_copy)
  deliveries = within(district, leaders, joined.deliveries, rivals, unshipped, effort)
  Found { ..joined, deliveries, by_copy }
}

// Returns `joined`, unless it's worse than one of the `rivals` or than going without shipping.
fn within(
  district: District,
  leaders: [Size],
  joined: [Delivery],
  rivals: [List<Delivery>],
  unshipped: Unshipped,
  effort: Effort,
) -> List<Delivery> {
  require not unshipped.lacks_nothing()
  claim result == joined
    or rules.cost(district, joined) > unshipped.bill.cents
    or any rival in rivals { rules.cost(district, joined) > rules.cost(district, rival) }

  limit = Limit(district, rivals, unshipped)
  if limit.allows(district, joined) { return joined }

  cheapest = rivals.min_by(rival => plan.cost(district, rival).total()) else joined
  start = outlines.of_plan(district, cheapest)
  fewest_split.find(district, leaders, limit, joined, start, unshipped, effort)
}
