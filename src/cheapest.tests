import ./samples { first_choices, random_district, two_schools }
import ./second_solver { best_score }

fn confirms(district: District, cost: Int) -> Bool {
  var draft = Draft(district)
  draft.choose_all(first_choices(district))
  confirm(district, draft, cost)
}

expect confirms(two_schools(), 9500) and not confirms(two_schools(), 9501)

type SchoolCount = Int where 1 <= it <= 6
type ClassCount = Int where 0 <= it <= 20

// The proof would also pass if nothing were ever confirmed.
test "the least cost is confirmed, and a cent more isn't" (
  seed: u32,
  schools: SchoolCount,
  classes: ClassCount,
) {
  set_time_limit(120s)
  district = random_district(seed, schools, classes)
  (least, _) = best_score(district)
  expect confirms(district, least) and not confirms(district, least + 1)
}
