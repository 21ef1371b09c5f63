import random
import ./checks { expect_cheapest_shipments }
import ./samples { random_district, two_schools }

type SchoolCount = Int where 1 <= it <= 7

test "a school's own copies come first, then another's, and then purchases" {
  var supply = Supply(two_schools(), 1)
  supply.change_demand(1, 8)
  expect supply.sources(1) == [(:school(0), 5), (:school(1), 2), (:bought, 1)]
  supply.change_demand(1, -5)
  expect supply.sources(1) == [(:school(0), 1), (:school(1), 2)]
}

test "books stay where they are, even if sending them is free" {
  var supply = Supply(District { ..two_schools(), transfer_prices: [[0, 0], [0, 0]] }, 1)
  supply.change_demand(1, 7)
  supply.change_demand(0, 5)
  supply.change_demand(1, -5)
  expect supply.sources(0) == [(:school(0), 5)] and supply.sources(1) == [(:school(1), 2)]
}

test "after any changes, the shipments are as cheap as the library's" (
  seed: u32,
  count: SchoolCount,
) {
  district = random_district(seed, count, 12)
  var rng = random.new(seed), supply = Supply(district, 0), demand = List.filled(count, 0)
  for _ in 0..20 {
    school = rng.below(count)
    change = rng.below(district.students() / count + 1) - demand[school]
    lower_bound = supply.weight + change * supply.marginal_weight(school)
    supply.change_demand(school, change)
    demand[school] += change

    sources = List.filled_by(count, taker => supply.sources(taker))
    expect_cheapest_shipments(district, demand, sources, supply.weight)
    expect supply.weight >= lower_bound
  }
}
