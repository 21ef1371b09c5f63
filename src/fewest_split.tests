import random
import ./checks { score_of }
import ./district { Class, Edition }
import ./planner { make_plan }
import ./samples {
  in_pairs, random_district, settled_district, two_schools, with_more_students, with_teachers,
  with_trip_charge, with_trip_charges,
}
import ./second_solver { best_score_together, joinable_teachers, subset }
import ./slow_solvers { least_cost }

fn find_within(district: District, cents: Int, effort: Effort) -> List<Delivery> {
  (leaders, start) = (teachers.leaders(district), outlines.of_plan(district, []))
  joined = bundled_search.run(district, leaders, start, 1).deliveries
  unshipped = alone.improve(district, start.editions)
  find(district, leaders, :cents(cents), joined, start, unshipped, effort)
}

type SchoolCount = Int where 1 <= it <= 3

test "a small district splits the fewest teachers, and then costs the least" (
  seed: u32,
  schools: SchoolCount,
  has_trips: Bool,
) {
  set_time_limit(120s)
  sample = random_district(seed, schools, 7)
  classes = sample.classes.map(class => Class { ..class, accepts: [0, 1] })
  plain = with_teachers(District { ..sample, classes }, seed)
  district = if has_trips { with_trip_charges(plain, seed) } else { plain }

  // From no room beyond the cheapest plan's cost to a little.
  most = best_score_together(district, []).0 + seed % 30
  found = find_within(district, most, 30)

  joinable = joinable_teachers(district)
  var least = (Int.max_value(), (0, 0))
  for set in 0..1 << joinable.size {
    kept = subset(joinable, set)
    (cents, moved) = best_score_together(district, kept)
    if cents <= most {
      least = min(least, (joinable.size - kept.size, (cents, moved)))
    }
  }

  expect (teachers.split_by(district, found).size, score_of(district, found)) == least
}

// Every school is a copy short for its second class, and gets it for $1 from the last. Keeping its
// teacher together takes as many more as that class has students, less one.
test "what room there is goes to the teachers who need the least" {
  set_time_limit(120s)
  sizes = [9, 4, 12, 2, 7, 3, 11, 5, 8, 6, 10]
  var classes = List<Class>()
  for school, size in sizes {
    for students in [20, size] {
      classes.push(Class { name: "class", school, students, accepts: [0, 1], teacher: "Evans" })
    }
  }

  var stock = List<List<Size>>()
  for size in sizes { stock.push([20, size - 1]) }
  stock.push([500, 500])
  plain = District {
    ..two_schools(),
    schools: List.filled(12, "school"),
    classes,
    owned: stock,
    usable: stock,
    transfer_prices: List.filled(12, List.filled(12, Size(100))),
  }

  (district, least) = each((plain, 1100), (with_trip_charge(plain, 500), 6600))
  found = find_within(district, least + 1500, 1)
  expect teachers.split_by(district, found).map(class => sizes[class / 2]) == [9, 12, 7, 11, 8, 10]
  expect plan.cost(district, found).total() == least + 1500
}

// The least that it costs for each class to have this edition, by the library's solver, and whether
// every school has the books already.
fn outcome_of(district: District, editions: [Size]) -> (Int, Bool) {
  var demand = List.filled(district.editions.size, List.filled(district.schools.size, 0))
  for at, class in district.classes { demand[editions[at]][class.school] += class.students }
  var cents = 0, is_at_hand = true
  for edition, wanted in demand {
    cents += least_cost(district, edition, wanted)
    for school, copies in wanted {
      if copies > district.usable[school][edition] { is_at_hand = false }
    }
  }

  (cents, is_at_hand)
}

type ManySchools = Int where 1 <= it <= 20
type ChoiceCount = Int where 2 <= it <= 15

test "no teacher is left split who could be joined by changing only their own classes" (
  seed: u32,
  schools: ManySchools,
  choices: ChoiceCount,
  is_short: Bool,
) {
  set_time_limit(120s)
  settled = settled_district(seed, if choices > 8 { 2 } else { schools }, 3, choices)
  district = in_pairs(if is_short { with_more_students(settled, seed) } else { settled })
  bill = alone.improve(district, outlines.editions_of(district, [])).bill

  deliveries = make_plan(district, [], 0).deliveries
  (editions, leaders) = (outlines.editions_of(district, deliveries), teachers.leaders(district))
  for teacher in teachers.split_leaders(leaders, editions) {
    own = List.filled_by(leaders.size, class => class).filter(class => leaders[class] == teacher)
    for edition in 0..3 {
      if not own.all(class => district.classes[class].accepts.has(edition)) { continue }
      var joined = copy editions
      for class in own { joined[class] = edition }
      (cents, is_at_hand) = outcome_of(district, joined)
      expect cents > bill.cents or (bill.copies == 0 and not is_at_hand)
    }
  }
}

type PairCount = Int where 1 <= it <= 10
type DearCount = Int where 1 <= it <= 3

// Each pair of schools can swap books for nothing, which joins both its teachers. Each dear teacher
// could only be joined by buying a few copies. The first school is a copy short, which sets the
// limit.
test "teachers who are too dear to keep together get nobody else split" (
  seed: u32,
  pairs: PairCount,
  dear: DearCount,
  has_trips: Bool,
) {
  set_time_limit(120s)
  var rng = random.new(seed), stock: List<List<Size>> = [[0, 0, 0]], places: List<Int> = [-1]
  var classes: List<Class> = [Class { name: "class", school: 0, students: 1, accepts: [2] }]
  var kinds = List.filled(pairs, false) + List.filled(dear, true), expected = List<Size>()
  rng.shuffle(edit kinds)
  for place, is_dear in kinds {
    (size, swapped) = (Size(21 + rng.below(9)), Size(10 + rng.below(11)))
    class = Class {
      name: "class",
      school: stock.size,
      students: size,
      accepts: [0, 1],
      teacher: "T",
    }

    if is_dear {
      expected.push(classes.size)
      classes.append([Class { ..class, accepts: [0, 2] }, Class { ..class, accepts: [1, 2] }])
      stock.push([size, 0, 2 * size - 3])
      places.push(place)
    } else {
      other = Class { ..class, school: class.school + 1, students: size + 2 }
      classes.append([class, Class { ..class, students: swapped }])
      classes.append([Class { ..other, students: swapped }, other])
      stock.append([[size, swapped, 0], [swapped, size + 2, 0]])
      places.append([place, place])
    }
  }

  // A parcel to another place costs more than its books.
  prices = places.map(one => places.map(other => Size(if one == other { 0 } else { 10_000 })))
  district = District {
    schools: List.filled(stock.size, "school"),
    editions: [3800, 6150, 9400].map(price => Edition { name: "edition", price }),
    classes,
    owned: stock,
    usable: stock,
    transfer_prices: prices,
    trip_charges: if has_trips { prices } else { none },
  }

  deliveries = make_plan(district, [], 2).deliveries
  expect teachers.split_by(district, deliveries) == expected
  expect plan.cost(district, deliveries).total() == 9400
}
