import random
import ./checks { expect_cheapest_shipments }
import ./samples { random_district, two_schools }

test "a school buys what it lacks, unless it's joined to one that has it" {
  district = two_schools()
  var flow = Flow(district, 1, 9000)
  flow.change_demand(1, 8)
  expect flow.sources(1) == [(:school(1), 2), (:bought, 6)]
  flow.join(0, 1)
  expect flow.sources(1) == [(:school(1), 2), (:school(0), 5), (:bought, 1)]
  flow.separate(1, 0)
  expect flow.sources(1) == [(:school(1), 2), (:bought, 6)]
}

test "a school in the middle sends on its own copies, and none that it receives" {
  stock: List<List<Size>> = [[20, 0, 0], [4, 0, 0], [0, 0, 0]]
  transfer_prices = List.filled(3, List.filled(3, Size(1)))
  district = District { ..random_district(0, 3, 12), owned: stock, usable: stock, transfer_prices }
  var flow = Flow(district, 0, 100)
  flow.join(0, 1)
  flow.join(1, 2)
  flow.change_demand(1, 4)
  flow.change_demand(2, 6)
  expect flow.sources(1) == [(:school(0), 4)]
  expect flow.sources(2) == [(:school(1), 4), (:bought, 2)]
}

type SchoolCount = Int where 1 <= it <= 7

test "after any changes, the shipments are as cheap as the library's" (
  seed: u32,
  count: SchoolCount,
) {
  district = random_district(seed, count, 12)
  var rng = random.new(seed), flow = Flow(district, 0, district.editions[0].price)

  // The library's solver is given a price that's too high for schools that aren't joined.
  too_high: Size = 1000
  var demand = List.filled(count, 0), prices = List.filled(count, List.filled(count, too_high))
  for _ in 0..30 {
    (school, other) = (rng.below(count), rng.below(count))
    if school == other or rng.below(2) == 0 {
      change = rng.below(district.students() / count + 1) - demand[school]
      lower_bound = flow.weight + change * flow.marginal_weight(school)
      flow.change_demand(school, change)
      demand[school] += change
      expect flow.weight >= lower_bound
    } else if prices[school][other] == too_high {
      flow.join(school, other)
      prices[school][other] = district.transfer_prices[school][other]
      prices[other][school] = district.transfer_prices[other][school]
    } else {
      flow.separate(school, other)
      prices[school][other] = too_high
      prices[other][school] = too_high
    }

    joined = District { ..district, transfer_prices: prices }
    sources = List.filled_by(count, taker => flow.sources(taker))
    expect_cheapest_shipments(joined, demand, sources, flow.weight)
  }
}
