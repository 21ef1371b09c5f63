import ./bundles { Merger }
import ./checks { score_of }
import ./district { Class, Edition }
import ./planner { make_plan }
import ./samples {
  among_settled, deliver, random_district, random_valid_plan, settled_district, two_schools,
  with_more_students, with_teachers, with_trip_charge, with_trip_charges,
}
import ./second_solver { best_score_together, best_score_with_trips, joinable_teachers }
import ./slow_solvers { least_without_shipping, without_settled }

fn cost_of(district: District, deliveries: [Delivery]) -> Int {
  plan.cost(district, deliveries).total()
}

// Evans has classes of 10 and 8 at North. A copy costs $30 or $90, or $1.50 to send from South.
fn evans(north: List<Size>, south: List<Size>) -> District {
  classes: List<Class> = [
    Class { name: "first", school: 0, students: 10, accepts: [0, 1], teacher: "Evans" },
    Class { name: "second", school: 0, students: 8, accepts: [0, 1], teacher: "Evans" },
  ]
  District { ..two_schools(), classes, owned: [north, south], usable: [north, south] }
}

// The plan's cost, and whether it splits Evans.
fn outcome(district: District, old_plan: [Delivery]) -> (Int, Bool) {
  answer = make_plan(district, old_plan, 1)
  expect answer.is_cheapest
  (cost_of(district, answer.deliveries), teachers.split_by(district, answer.deliveries) == [0])
}

fn old_plan_sending(copies: plan.Batch) -> List<Delivery> {
  [
    deliver(0, 0, :school(0), 10 - copies),
    deliver(0, 0, :school(1), copies),
    deliver(1, 1, :school(0), 8),
  ]
}

test "a teacher is split if a valid old plan would cost less, but not if it costs the same" {
  expect outcome(evans([9, 8], [9, 0]), []) == (1350, false)
  expect outcome(evans([9, 8], [9, 0]), old_plan_sending(each(1, 8))) == (150, true)
  expect outcome(evans([9, 8], [9, 0]), old_plan_sending(9)) == (1350, false)
}

test "a teacher is split if going without shipping would cost less" {
  expect outcome(evans([9, 8], [0, 0]), []) == (3000, true)
  expect outcome(evans([9, 8], [8, 0]), []) == (150, true)
}

test "a teacher is split if every school can supply itself, even where freight is free" {
  district = District { ..evans([10, 8], [8, 0]), transfer_prices: [[0, 0], [0, 0]] }
  expect plan.copies_moved(district, make_plan(district, [], each(0, 1)).deliveries) == 0
  expect outcome(district, []) == (0, true)
}

// Without trip charges, the old plan is the limit, and one copy is sent. With them, the old plan's
// second trip would leave room for Evans, but the plan that ignores trips doesn't.
test "a teacher is split if the plan that's made without trip charges would cost less" {
  stock: List<List<Size>> = [[8, 8], [10, 0], [1, 0]]
  district = District {
    ..evans([0, 0], [0, 0]),
    schools: ["North", "South", "West"],
    owned: stock,
    usable: stock,
    transfer_prices: [[0, 100, 200], [100, 0, 200], [200, 200, 0]],
  }

  old_plan = [
    deliver(0, 0, :school(0), 8),
    deliver(0, 0, :school(1), 1),
    deliver(0, 0, :school(2), 1),
    deliver(1, 1, :school(0), 8),
  ]
  expect outcome(with_trip_charge(district, 2500), []) == (3500, false)
  expect outcome(with_trip_charge(district, 2500), old_plan) == (2700, true)
}

test "going without shipping is a limit even where the teacher's school has over 12 classes with a choice" {
  count = each(10, 11)
  others = List.filled(count, Class { name: "other", school: 0, students: 1, accepts: [2, 3] })
  stock: List<List<Size>> = [[10, 8, 11, 0], [8, 0, 0, 0]]
  sample = evans([0, 0], [0, 0])
  district = District {
    ..sample,
    editions: sample.editions + List.filled(2, Edition { name: "other", price: 100 }),
    classes: sample.classes + others,
    owned: stock,
    usable: stock,
  }

  expect outcome(district, []) == (0, true)
}

type SchoolCount = Int where 1 <= it <= 4
type ClassCount = Int where 0 <= it <= 8

test "a small district gets the cheapest plan that keeps classes together, if the rules allow" (
  seed: u32,
  schools: SchoolCount,
  classes: ClassCount,
  has_trips: Bool,
) {
  set_time_limit(120s)
  plain = with_teachers(random_district(seed, schools, classes), seed)
  district = if has_trips { with_trip_charges(plain, seed) } else { plain }
  old_plan = random_valid_plan(district, seed)
  (alone_cents, alone_copies) = least_without_shipping(district)
  var most = min(alone_cents, cost_of(district, old_plan))
  if has_trips {
    most = min(most, cost_of(district, make_plan(plain, old_plan, 5).deliveries))
  }

  answer = make_plan(district, old_plan, 5)
  score = score_of(district, answer.deliveries)
  joinable = joinable_teachers(district)
  split = teachers.split_by(district, answer.deliveries).filter(first => joinable.has(first))
  best = best_score_together(district, joinable)
  expect answer.is_cheapest and score.0 <= min(most, best.0)
  if best.0 <= most and (alone_copies > 0 or best.1 == 0) {
    expect score == best and split == []
  } else {
    expect split != []
  }
}

test "settled schools split no teacher, and add nothing to the cost of keeping them together" (
  seed: u32,
  schools: SchoolCount,
  classes: ClassCount,
  has_trips: Bool,
) {
  set_time_limit(120s)
  sample = random_district(seed, schools, classes)

  // As in a real district, books cost more than freight.
  editions = sample.editions.map(edition => Edition { ..edition, price: 20 + 5 * edition.price })
  plain = with_teachers(District { ..sample, editions }, seed)
  few = if has_trips { with_trip_charges(plain, seed) } else { plain }
  district = among_settled(few, seed, 20)
  (alone_cents, alone_copies) = least_without_shipping(few)
  by_copy = make_plan(District { ..district, trip_charges: none }, [], 1).deliveries
  most = if has_trips { min(alone_cents, cost_of(district, by_copy)) } else { alone_cents }

  best = best_score_with_trips(without_settled(Merger(few, teachers.leaders(few)).merged))
  if best.0 > most or (alone_copies == 0 and best.1 > 0) { return }
  deliveries = if has_trips { make_plan(district, [], 1).deliveries } else { by_copy }
  joinable = joinable_teachers(district)
  expect teachers.split_by(district, deliveries).filter(first => joinable.has(first)) == []
  expect cost_of(district, deliveries) <= best.0
}

type SomeSchools = Int where 1 <= it <= 10

type ManyClasses = Int where 13 <= it <= 20

// The large school has all of one edition, and may be short of it. The others cost more, so there's
// no doubt what's found for it.
test "a school with over 12 classes with a choice lifts no limit" (
  seed: u32,
  schools: SchoolCount,
  count: ManyClasses,
  is_short: Bool,
  has_trips: Bool,
) {
  set_time_limit(120s)
  settled = settled_district(seed, schools + 1, 3, 4)
  sample = if is_short { with_more_students(settled, seed) } else { settled }
  editions = sample.editions.sorted_by(edition => edition.price)
  small = District { ..sample, editions, classes: sample.classes.filter(class => class.school > 0) }
  added = List.filled(count, Class { name: "added", school: 0, students: 20, accepts: [2, 1, 0] })
  lacking = if is_short { seed % 3 } else { 0 }
  var stock = small.usable
  stock[0] = [20 * count - lacking, 0, 0]

  large = District { ..small, classes: small.classes + added, owned: stock, usable: stock }
  plain = with_teachers(large, seed)
  district = if has_trips { with_trip_charges(plain, seed) } else { plain }
  deliveries = make_plan(district, [], 0).deliveries
  (cents, copies) = least_without_shipping(small)
  expect cost_of(district, deliveries) <= cents + lacking * editions[0].price
  if not is_short {
    expect copies == 0 and plan.copies_moved(district, deliveries) == 0
  }
}

// The planner's own checks cover the other rules.
test "at any size, it costs no more than the plan that's made without trip charges" (
  seed: u32,
  schools: SomeSchools,
) {
  set_time_limit(120s)
  plain = with_teachers(with_more_students(settled_district(seed, schools, 3, 4), seed), seed)
  (district, old_plan) = (with_trip_charges(plain, seed), random_valid_plan(plain, seed))
  expect cost_of(district, make_plan(district, old_plan, 0).deliveries)
    <= cost_of(district, make_plan(plain, old_plan, 0).deliveries)
}
