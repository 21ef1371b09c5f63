import ./bundles { Merger }
import ./district { Class }
import ./planner
import ./samples { in_pairs, settled_district, two_schools, with_trip_charges }
import ./second_solver { joinable_teachers, subset }
import ./slow_solvers { least_without_shipping }

// Each teacher has two classes at North, of these sizes. South has no books.
fn one_stocked_school(stock: List<Size>, sizes: List<(Int, Int)>) -> District {
  var classes = List<Class>()
  for teacher, (first, second) in sizes {
    for students in [first, second] {
      classes.push(Class {
        name: "class",
        school: 0,
        students,
        accepts: [0, 1],
        teacher: "{teacher}",
      })
    }
  }

  District { ..two_schools(), classes, owned: [stock, [0, 0]], usable: [stock, [0, 0]] }
}

test "only the teacher who doesn't fit is split" {
  district = one_stocked_school([41, 40], [(10, 10), (21, 30), (5, 5)])
  answer = planner.make_plan(district, [], each(0, 1))
  expect teachers.split_by(district, answer.deliveries) == [2]
  expect plan.copies_moved(district, answer.deliveries) == 0
}

test "where nothing may move, no teacher who's split could have been kept together too" (
  seed: u32,
  has_trips: Bool,
) {
  set_time_limit(120s)
  plain = in_pairs(settled_district(seed, 10, 3, 6))
  district = if has_trips { with_trip_charges(plain, seed) } else { plain }
  deliveries = planner.make_plan(district, [], 0).deliveries
  expect plan.copies_moved(district, deliveries) == 0

  (leaders, joinable) = (teachers.leaders(district), joinable_teachers(district))
  split = teachers.split_by(district, deliveries)
  for teacher in joinable.filter(first => split.has(first)) {
    kept = joinable.filter(first => first == teacher or not split.has(first))
    expect least_without_shipping(Merger(district, teachers.only(leaders, kept)).merged).1 > 0
  }
}

test "where nothing may move, schools with up to four teachers each split the fewest" (seed: u32) {
  set_time_limit(120s)
  district = in_pairs(settled_district(seed, 2, 3, 5))
  (leaders, joinable) = (teachers.leaders(district), joinable_teachers(district))
  var fewest = joinable.size
  for set in 0..1 << joinable.size {
    kept = subset(joinable, set)
    if least_without_shipping(Merger(district, teachers.only(leaders, kept)).merged).1 == 0 {
      fewest = min(fewest, joinable.size - kept.size)
    }
  }

  split = teachers.split_by(district, planner.make_plan(district, [], 0).deliveries)
  expect split.count(first => joinable.has(first)) == fewest
}
