// The lemmas behind cheapest.confirm_cases's claim.
part of cheapest

// A plan either needs the trip or doesn't, and costs the same in that case as in the district.
proof fn both_cases_cover(
  district: District,
  unmade: District,
  paid: District,
  from: Int,
  to: Int,
  plan: [Delivery],
) {
  require 0 <= from < to < district.schools.size
  require cases.differ_only_between(district, unmade, from, to)
  require cases.differ_only_between(district, paid, from, to)
  require paid.transfer_prices == district.transfer_prices
    and rules.trip_charge(paid, from, to) == 0
  require rules.is_valid(district, plan)
  claim rules.is_valid(unmade, plan) and rules.is_valid(paid, plan)
  claim if rules.needs_trip(district, plan, from, to) {
    rules.cost(district, plan) == rules.cost(paid, plan) + rules.trip_charge(district, from, to)
  } else {
    rules.cost(district, plan) == rules.cost(unmade, plan)
  }

  if rules.needs_trip(district, plan, from, to) {
    trips_differ_by_one(district, paid, from, to, plan, district.schools.size)
  } else {
    same_cost_by_copy(district, unmade, plan)
    trips_differ_by_one(district, unmade, from, to, plan, district.schools.size)
  }
}

proof fn same_cost_by_copy(district: District, case: District, plan: [Delivery]) {
  require every delivery in plan {
    rules.price_of(district, delivery) == rules.price_of(case, delivery)
  }

  claim rules.cost_by_copy(district, plan) == rules.cost_by_copy(case, plan)

  if not plan.is_empty() { same_cost_by_copy(district, case, plan[..plan.size - 1]) }
}

// Of the trips from the first `count` schools.
proof fn trips_differ_by_one(
  district: District,
  case: District,
  from: Int,
  to: Int,
  plan: [Delivery],
  count: Int,
) {
  require 0 <= from < to < district.schools.size, 0 <= count <= district.schools.size
  require cases.differ_only_between(district, case, from, to)
  claim range_list(0, count).sum(school => rules.cost_of_trips_from(district, plan, school))
      - range_list(0, count).sum(school => rules.cost_of_trips_from(case, plan, school))
    == if from < count { difference(district, case, from, to, plan) } else { 0 }

  if count > 0 {
    trips_differ_by_one(district, case, from, to, plan, count - 1)
    trips_from_differ_by_one(district, case, from, to, plan, count - 1, district.schools.size)
  }
}

// Of the trips from one school to the later ones among the first `count`.
proof fn trips_from_differ_by_one(
  district: District,
  case: District,
  from: Int,
  to: Int,
  plan: [Delivery],
  school: Int,
  count: Int,
) {
  require 0 <= from < to, 0 <= school < count <= district.schools.size
  require cases.differ_only_between(district, case, from, to)
  claim range_list(school + 1, count).sum(other => rules.charge_paid(district, plan, school, other))
      - range_list(school + 1, count).sum(other => rules.charge_paid(case, plan, school, other))
    == if school == from and to < count { difference(district, case, from, to, plan) } else { 0 }

  if count > school + 1 {
    trips_from_differ_by_one(district, case, from, to, plan, school, count - 1)
  }
}

spec fn difference(
  district: District,
  case: District,
  from: Int,
  to: Int,
  plan: [Delivery],
) -> Int {
  rules.charge_paid(district, plan, from, to) - rules.charge_paid(case, plan, from, to)
}
