import random
import ./samples { random_district, two_schools }
import ./slow_solvers { least_cost }

type SchoolCount = Int where 1 <= it <= 7

test "a school's own copies come first, then another's, and then purchases" {
  var supply = Supply(two_schools(), 1)
  supply.change_demand(1, 8)
  expect supply.sources(1) == [(:school(0), 5), (:school(1), 2), (:bought, 1)]
  supply.change_demand(1, -5)
  expect supply.sources(1) == [(:school(0), 1), (:school(1), 2)]
}

test "books stay where they are, even if sending them is free" {
  var supply = Supply(District { ..two_schools(), transfer_prices: [[0, 0], [0, 0]] }, 1)
  supply.change_demand(1, 7)
  supply.change_demand(0, 5)
  supply.change_demand(1, -5)
  expect supply.sources(0) == [(:school(0), 5)] and supply.sources(1) == [(:school(1), 2)]
}

test "after any changes, the shipments are as cheap as the library's" (
  seed: u32,
  count: SchoolCount,
) {
  district = random_district(seed, count, 12)
  var rng = random.new(seed), supply = Supply(district, 0), demand = List.filled(count, 0)
  for _ in 0..20 {
    school = rng.below(count)
    change = rng.below(district.students() / count + 1) - demand[school]
    lower_bound = supply.weight + change * supply.marginal_weight(school)
    supply.change_demand(school, change)
    demand[school] += change

    var cost = 0, moved = 0, given = List.filled(count, 0)
    for taker in 0..count {
      expect supply.sources(taker).sum(((_, copies)) => copies) == demand[taker]
      for (source, copies) in supply.sources(taker) {
        cost += copies * plan.price(district, 0, source, taker)
        if source != :school(taker) { moved += copies }
        if source is :school(giver) { given[giver] += copies }
      }
    }

    expect every giver in 0..count { given[giver] <= district.usable[giver][0] }
    expect cost == least_cost(district, 0, demand)
    expect supply.weight == cost * weight_of_a_cent(district) + moved
    expect supply.weight >= lower_bound
  }
}
