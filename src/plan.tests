import ./checks { score_of }
import ./samples {
  deliver, good_plan, random_district, random_valid_plan, two_schools, with_trip_charge,
}

// The faults of the good plan, once its purchase is replaced.
fn faults_with(replacement: [Delivery]) -> List<Fault> {
  faults(two_schools(), good_plan()[..3] + replacement)
}

expect faults(two_schools(), good_plan()) == []
expect faults(two_schools(), []) == [:short(0), :short(1)]
expect cost(two_schools(), good_plan()) == Cost { shipping: 500, purchases: 9000 }

expect cost(with_trip_charge(two_schools(), 2500), good_plan())
  == Cost { shipping: 500, trips: 2500, purchases: 9000 }

test "one copy too few is a fault, and one too many isn't" {
  expect faults_with([]) == [:short(1)]
  expect faults_with([deliver(1, 1, :bought, 2)]) == []
}

test "one copy for each student means neither more nor fewer" {
  expect has_one_copy_per_student(two_schools(), good_plan())
  expect not has_one_copy_per_student(two_schools(), good_plan()[..3])
  expect not has_one_copy_per_student(two_schools(), good_plan() + [deliver(0, 0, :school(0), 1)])

  // The total is right, but one class has the other's copy.
  uneven = good_plan()[..3] + [deliver(0, 0, :school(0), 1)]
  expect not has_one_copy_per_student(two_schools(), uneven)
}

test "a class can't mix editions, even if its teacher accepts both" {
  expect faults_with([deliver(1, 1, :bought, 1), deliver(0, 1, :bought, 1)]) == [:mixed(0)]
}

test "a full set of an edition that the teacher doesn't accept is a fault" {
  plan = [deliver(0, 0, :school(0), 10), deliver(1, 0, :school(0), 2), deliver(1, 0, :bought, 6)]
  expect faults(two_schools(), plan) == [:not_accepted(1)]
}

test "a school can't give the same copy twice, or give a damaged one" {
  expect faults_with([deliver(1, 1, :school(0), 1)]) == [:overdrawn(0, 1)]
  expect faults_with([deliver(1, 1, :bought, 1), deliver(0, 0, :school(0), 3)])
    == [:overdrawn(0, 0)]
}

test "a plan that names something unknown doesn't fit" {
  expect fits(two_schools(), good_plan())
  unknown = each(deliver(2, 0, :bought, 1), deliver(0, 2, :bought, 1), deliver(0, 0, :school(2), 1))
  expect not fits(two_schools(), [unknown])
}

test "the copies that move are those that are sent or bought" (seed: u32) {
  district = random_district(seed, 4, 12)
  deliveries = random_valid_plan(district, seed)
  expect copies_moved(district, deliveries) == score_of(district, deliveries).1
}
