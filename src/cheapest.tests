import ./samples { first_editions, random_district, two_schools, with_trip_charge }
import ./second_solver { best_score }

fn confirms(district: District, cost: Int) -> Bool {
  confirm(district, draft.of(district, first_editions(district)), cost)
}

expect confirms(two_schools(), 9500) and not confirms(two_schools(), 9501)

type SchoolCount = Int where 1 <= it <= 6
type ClassCount = Int where 0 <= it <= 20

// The proof would also pass if nothing were ever confirmed.
test "the least cost is confirmed, and a cent more isn't" (
  seed: u32,
  schools: SchoolCount,
  classes: ClassCount,
) {
  set_time_limit(120s)
  district = random_district(seed, schools, classes)
  (least, _) = best_score(district)
  expect confirms(district, least) and not confirms(district, least + 1)
}

// The cheapest plan costs $95 by the copy, and $540 with no trip.
test "with a trip, the least cost is confirmed, and a cent more isn't" {
  (charge, least) = each((2500, 12_000), (50_000, 54_000))
  district = with_trip_charge(two_schools(), charge)
  split = Cases.split(0, 1, :whole, :whole)
  expect confirm_cases(district, split, least) and not confirm_cases(district, split, least + 1)
}

test "a trip can't be counted twice by wrong cases" {
  (from, to) = each((0, 1), (1, 0), (1, 1))
  twice = Cases.split(0, 1, :whole, :split(from, to, :whole, :whole))
  expect not confirm_cases(with_trip_charge(two_schools(), 2500), twice, 12_001)
}
