import random
import ./samples { good_plan, random_district, two_schools, with_trip_charge, with_trip_charges }

fn random_outline(district: District, seed: u32) -> Outline {
  var rng = random.new(seed), pairs = List<(Size, Size)>()
  for from in 0..district.schools.size {
    for to in from + 1..district.schools.size {
      if rng.below(2) == 0 { pairs.push((from, to)) }
    }
  }

  editions = district.classes.map(class => class.accepts[rng.below(class.accepts.size)])
  Outline { editions, trips: pairs }
}

// The good plan's trip saves $445 on five books.
test "a trip is dropped once its books are cheaper to buy" {
  outline = Outline { editions: [0, 1], trips: [(0, 1)] }
  (fair, dear) = (with_trip_charge(two_schools(), 44_500), with_trip_charge(two_schools(), 44_501))
  expect without_losses(fair, outline).deliveries() == good_plan()
  expect without_losses(dear, outline).outline().trips == []
}

test "dropping losses leaves a valid plan that's no heavier, in which every trip pays" (seed: u32) {
  district = with_trip_charges(random_district(seed, 6, 12), seed)
  outline = random_outline(district, seed)
  routing = without_losses(district, outline)
  deliveries = routing.deliveries()
  expect plan.faults(district, deliveries) == []
  expect plan.has_one_copy_per_student(district, deliveries)
  expect trips.all_pay(district, deliveries)
  expect routing.weight() <= Routing(district, outline).weight()
  expect routing.weight() / routing.cent == plan.cost(district, deliveries).total()
}

test "after any changes, a routing weighs the same as one that's made afresh" (seed: u32) {
  district = with_trip_charges(random_district(seed, 4, 12), seed)
  var rng = random.new(seed), routing = Routing(district, random_outline(district, seed))
  for _ in 0..10 {
    school = rng.below(4)
    routing.toggle_trip(school, (school + 1 + rng.below(3)) % 4)
    routing.change(rng.below(12), rng.below(3))
    routing.trade(rng.below(12), rng.below(12))
    expect routing.weight() == Routing(district, routing.outline()).weight()
  }
}
