// Searches for the cheapest plan that keeps each teacher's classes together. The rules on what a
// plan may cost outrank that, so teachers are split if that plan would break one.
import ./alone { Bill }
import ./compromise
import ./district { District }
import ./limit { Limit }
import ./plan { Delivery }
import ./routing { Outline }
import ./rules
import ./search { Effort, Found }
import ./teachers

// `start` is the old plan's outline, and `alone_editions` are the ones that come to `alone_bill`.
pub fn run(
  district: District,
  old_plan: [Delivery],
  start: Outline,
  alone_editions: [Size],
  alone_bill: Bill?,
  effort: Effort,
) -> Found {
  proved require rules.fits(district, old_plan)
  claim if district.trip_charges is none { result.deliveries == result.by_copy }
  claim if result.least_cost is some(least) { rules.is_least_cost(district, least) }

  if not teachers.has_joinable(district) {
    return search.run(district, start, alone_editions, effort)
  }

  leaders = teachers.leaders(district)
  joined = search.run_merged(district, leaders, start, effort)
  var rivals = List<List<Delivery>>()
  if plan.faults(district, old_plan).is_empty() { rivals.push(old_plan) }

  plain = District { ..district, trip_charges: none }
  by_copy = within(plain, leaders, joined.by_copy, rivals, alone_bill, effort)
  if district.trip_charges is none { return Found { ..joined, deliveries: by_copy, by_copy } }

  rivals.push(by_copy)
  deliveries = within(district, leaders, joined.deliveries, rivals, alone_bill, effort)
  Found { ..joined, deliveries, by_copy }
}

// Returns `joined`, unless it's worse than one of the `rivals` or than going without shipping.
fn within(
  district: District,
  leaders: [Size],
  joined: [Delivery],
  rivals: [List<Delivery>],
  alone_bill: Bill?,
  effort: Effort,
) -> List<Delivery> {
  limit = Limit(district, rivals, alone_bill)
  if limit.allows(district, joined) { return joined }

  cheapest = rivals.min_by(rival => plan.cost(district, rival).total()) else joined
  compromise.find(district, leaders, limit, search.start_from(district, cheapest), effort)
}
