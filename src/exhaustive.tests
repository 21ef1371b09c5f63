import ./checks { score_of }
import ./district { Class, Edition }
import ./plan
import ./samples { first_editions, random_district }
import ./second_solver { Score, best_score }
import ./slow_solvers { cheapest_by_brute_force }

type SchoolCount = Int where 1 <= it <= 3
type ClassCount = Int where 0 <= it <= 6

test "it finds the cheapest plan" (seed: u32, schools: SchoolCount, classes: ClassCount) {
  district = random_district(seed, schools, classes)
  var drafted = draft.of(district, first_editions(district))
  expect improve(edit drafted, 1_000_000_000)
  expect plan.faults(district, drafted.deliveries()) == []
  expect plan.cost(district, drafted.deliveries()).total() == cheapest_by_brute_force(district)
}

test "the second solver agrees with brute force" (
  seed: u32,
  schools: SchoolCount,
  classes: ClassCount,
) {
  district = random_district(seed, schools, classes)
  expect best_score(district).0 == cheapest_by_brute_force(district)
}

// No annealing comes first, since it would usually find the best plan and so hide a wrong bound.
fn score_after_search(district: District) -> Score {
  var drafted = draft.of(district, first_editions(district))
  expect improve(edit drafted, 1_000_000_000)
  deliveries = drafted.deliveries()
  expect plan.faults(district, deliveries) == []
  score_of(district, deliveries)
}

type MoreSchools = Int where 1 <= it <= 6
type MoreClasses = Int where 7 <= it <= 20

test "it finds the cheapest plan, and of those the one that moves the fewest copies" (
  seed: u32,
  schools: MoreSchools,
  classes: MoreClasses,
) {
  set_time_limit(120s)
  district = random_district(seed, schools, classes)
  expect score_after_search(district) == best_score(district)
}

test "it finds the best plan for 40 classes, where buying is about as cheap as sending" {
  set_time_limit(120s)
  district = random_district(each(0..8), 5, 40)
  expect score_after_search(district) == best_score(district)
}

// As in a real district, books cost far more than freight, and there are just enough overall.
test "it finds the best plan for 20 classes that all have a choice, where books are scarce" {
  set_time_limit(120s)
  sample = random_district(each(0..8), 4, 20)
  classes = sample.classes.map(class => Class {
    ..class,
    students: class.students + 17,
    accepts: if class.accepts is [only] { [only, (only + 1) % 3] } else { class.accepts },
  })

  students = classes.sum(class => class.students)
  shares = sample.owned.sum(row => row.sum())
  stock = sample.owned.map(row => row.map(share => Size((share * students).ceil_div(shares))))
  editions = sample.editions.map(edition => Edition { ..edition, price: 300 + 20 * edition.price })
  district = District { ..sample, editions, classes, owned: stock, usable: stock }
  expect score_after_search(district) == best_score(district)
}

test "when it runs out of work it says so, and leaves a plan that's no worse" {
  district = random_district(1, 6, 40)
  var drafted = draft.of(district, first_editions(district))
  before = drafted.weight()
  expect not improve(edit drafted, each(0, 1000, 100_000))
  expect plan.faults(district, drafted.deliveries()) == [] and drafted.weight() <= before
}
