import ./alone
import ./bundles { Merger }
import ./district { Class }
import ./planner { make_plan }
import ./samples {
  least_without_shipping, random_district, settled_district, with_trip_charge, two_schools,
  with_teachers, with_trip_charges,
}
import ./second_solver { best_score_together, joinable_teachers }

// Each teacher has two classes at North, of these sizes. South has no books.
fn north(stock: List<Size>, sizes: List<(Int, Int)>) -> District {
  var classes = List<Class>()
  for teacher, (first, second) in sizes {
    for students in [first, second] {
      classes.push(Class {
        name: "class",
        school: 0,
        students,
        accepts: [0, 1],
        teacher: "{teacher}",
      })
    }
  }

  District { ..two_schools(), classes, owned: [stock, [0, 0]], usable: [stock, [0, 0]] }
}

test "only the teacher who doesn't fit is split" {
  district = north([41, 40], [(10, 10), (21, 30), (5, 5)])
  answer = make_plan(district, [], each(0, 1))
  expect teachers.split_by(district, answer.deliveries) == [2]
  expect plan.copies_moved(district, answer.deliveries) == 0
}

type SchoolCount = Int where 1 <= it <= 3

test "a small district splits the fewest teachers, and then costs the least" (
  seed: u32,
  schools: SchoolCount,
  has_trips: Bool,
) {
  set_time_limit(120s)
  sample = random_district(seed, schools, 7)
  classes = sample.classes.map(class => Class { ..class, accepts: [0, 1] })
  plain = with_teachers(District { ..sample, classes }, seed)
  district = if has_trips { with_trip_charges(plain, seed) } else { plain }

  // From no room beyond the cheapest plan's cost to a little.
  most = best_score_together(district, []).0 + seed % 30
  limit = Limit(district, [], alone.Bill { cents: most, copies: 1 })
  start = search.start_from(district, [])
  found = find(district, teachers.leaders(district), limit, start, start.editions, 30)

  joinable = joinable_teachers(district)
  var least = (Int.max_value(), 0, 0)
  for set in 0..1 << joinable.size {
    kept = joinable.filter(teacher => (set >> (joinable.find(teacher) else 0)) & 1 == 1)
    (cents, moved) = best_score_together(district, kept)
    if cents <= most {
      least = min(least, (joinable.size - kept.size, cents, moved))
    }
  }

  cost = plan.cost(district, found).total()
  expect (teachers.split_by(district, found).size, cost, plan.copies_moved(district, found))
    == least
}

// Each teacher has two classes.
fn in_pairs(district: District) -> District {
  var classes = district.classes, counts = List.filled(district.schools.size, 0)
  for edit class in classes {
    class.teacher = "{counts[class.school] / 2}"
    counts[class.school] += 1
  }

  District { ..district, classes }
}

test "where nothing may move, no teacher who's split could have been kept together too" (
  seed: u32,
  has_trips: Bool,
) {
  set_time_limit(120s)
  plain = in_pairs(settled_district(seed, 10, 3, 6))
  district = if has_trips { with_trip_charges(plain, seed) } else { plain }
  deliveries = make_plan(district, [], 0).deliveries
  expect plan.copies_moved(district, deliveries) == 0

  (leaders, joinable) = (teachers.leaders(district), joinable_teachers(district))
  split = teachers.split_by(district, deliveries)
  for teacher in joinable.filter(first => split.has(first)) {
    kept = joinable.filter(first => first == teacher or not split.has(first))
    expect least_without_shipping(Merger(district, teachers.only(leaders, kept)).merged).1 > 0
  }
}

// Every school is a copy short for its second class, and gets it for $1 from the last. Keeping its
// teacher together takes as many more as that class has students, less one.
test "what room there is goes to the teachers who need the least" {
  set_time_limit(120s)
  sizes = [9, 4, 12, 2, 7, 3, 11, 5, 8, 6, 10]
  var classes = List<Class>()
  for school, size in sizes {
    for students in [20, size] {
      classes.push(Class { name: "class", school, students, accepts: [0, 1], teacher: "Evans" })
    }
  }

  var stock = List<List<Size>>()
  for size in sizes { stock.push([20, size - 1]) }
  stock.push([500, 500])
  plain = District {
    ..two_schools(),
    schools: List.filled(12, "school"),
    classes,
    owned: stock,
    usable: stock,
    transfer_prices: List.filled(12, List.filled(12, Size(100))),
  }

  (district, least) = each((plain, 1100), (with_trip_charge(plain, 500), 6600))
  limit = Limit(district, [], alone.Bill { cents: least + 1500, copies: 1 })
  start = search.start_from(district, [])
  found = find(district, teachers.leaders(district), limit, start, start.editions, 1)
  expect teachers.split_by(district, found).map(class => sizes[class / 2]) == [9, 12, 7, 11, 8, 10]
  expect plan.cost(district, found).total() == least + 1500
}
