import ./plan
import ./samples { cheapest_by_brute_force, first_choices, random_district }

type SchoolCount = Int where 1 <= it <= 3
type ClassCount = Int where 0 <= it <= 6

test "it finds the cheapest plan" (seed: u32, schools: SchoolCount, classes: ClassCount) {
  district = random_district(seed, schools, classes)
  var draft = Draft(district)
  draft.choose_all(first_choices(district))
  expect improve(edit draft, 1_000_000_000)
  expect plan.faults(district, draft.deliveries()) == []
  expect plan.cost(district, draft.deliveries()).total() == cheapest_by_brute_force(district)
}

test "when it runs out of work it says so, and leaves a plan that's no worse" {
  district = random_district(1, 6, 40)
  var draft = Draft(district)
  draft.choose_all(first_choices(district))
  before = draft.weight()
  expect not improve(edit draft, each(0, 1000, 100_000))
  expect plan.faults(district, draft.deliveries()) == [] and draft.weight() <= before
}
