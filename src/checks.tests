// Ways to judge a plan or its shipments, for the other modules' tests.
import ./district { District }
import ./plan { Delivery, Source }
import ./second_solver { Score }
import ./slow_solvers { least_cost }
import ./supply

// It counts the copies itself, since the search relies on plan.copies_moved.
pub fn score_of(district: District, deliveries: [Delivery]) -> Score {
  moved = deliveries.filter(each => each.source != :school(district.classes[each.class].school))
  (plan.cost(district, deliveries).total(), moved.sum(each => each.copies))
}

// The `sources` of the first edition, by school, meet the `demand` with copies that the schools
// have, cost no more than the library's, and come to `weight`.
pub fn expect_cheapest_shipments(
  district: District,
  demand: [Int],
  sources: [List<(Source, Int)>],
  weight: Int,
) {
  var cost = 0, moved = 0, given = List.filled(demand.size, 0)
  for taker, wanted in demand {
    expect sources[taker].sum(((_, copies)) => copies) == wanted
    for (source, copies) in sources[taker] {
      cost += copies * plan.price(district, 0, source, taker)
      if source != :school(taker) { moved += copies }
      if source is :school(giver) { given[giver] += copies }
    }
  }

  expect every giver, copies in given { copies <= district.usable[giver][0] }
  expect cost == least_cost(district, 0, demand)
  expect weight == cost * supply.weight_of_a_cent(district) + moved
}
