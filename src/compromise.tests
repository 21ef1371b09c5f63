import ./alone
import ./district { Class }
import ./planner { make_plan }
import ./samples { random_district, two_schools, with_teachers, with_trip_charges }
import ./second_solver { best_score_together, joinable_teachers }

// Each teacher has two classes at North, of these sizes. South has no books.
fn north(stock: List<Size>, sizes: List<(Int, Int)>) -> District {
  var classes = List<Class>()
  for teacher, (first, second) in sizes {
    for students in [first, second] {
      classes.push(Class {
        name: "class",
        school: 0,
        students,
        accepts: [0, 1],
        teacher: "{teacher}",
      })
    }
  }

  District { ..two_schools(), classes, owned: [stock, [0, 0]], usable: [stock, [0, 0]] }
}

test "only the teacher who doesn't fit is split" {
  district = north([41, 40], [(10, 10), (21, 30), (5, 5)])
  answer = make_plan(district, [], each(0, 1))
  expect teachers.split_by(district, answer.deliveries) == [2]
  expect plan.copies_moved(district, answer.deliveries) == 0
}

type SchoolCount = Int where 1 <= it <= 3

test "a small district splits the fewest teachers, and then costs the least" (
  seed: u32,
  schools: SchoolCount,
  has_trips: Bool,
) {
  set_time_limit(120s)
  sample = random_district(seed, schools, 7)
  classes = sample.classes.map(class => Class { ..class, accepts: [0, 1] })
  plain = with_teachers(District { ..sample, classes }, seed)
  district = if has_trips { with_trip_charges(plain, seed) } else { plain }

  // From no room beyond the cheapest plan's cost to a little.
  most = best_score_together(district, []).0 + seed % 30
  limit = Limit(district, [], alone.Bill { cents: most, copies: 1 })
  start = search.start_from(district, [])
  found = find(district, teachers.leaders(district), limit, start, 30)

  joinable = joinable_teachers(district)
  var least = (Int.max_value(), 0, 0)
  for set in 0..1 << joinable.size {
    kept = joinable.filter(teacher => (set >> (joinable.find(teacher) else 0)) & 1 == 1)
    (cents, moved) = best_score_together(district, kept)
    if cents <= most {
      least = min(least, (joinable.size - kept.size, cents, moved))
    }
  }

  cost = plan.cost(district, found).total()
  expect (teachers.split_by(district, found).size, cost, plan.copies_moved(district, found))
    == least
}
