import random
import ./checks { score_of }
import ./district { Class, Edition }
import ./plan { Source }
import ./samples {
  among_settled, deliver, good_plan, random_district, random_valid_plan, settled_district,
  two_schools, with_more_students, with_trip_charge, with_trip_charges,
}
import ./second_solver { best_score, best_score_with_trips }
import ./slow_solvers { cheapest_by_brute_force, least_without_shipping, without_settled }

type SchoolCount = Int where 1 <= it <= 4
type ClassCount = Int where 0 <= it <= 5

test "even with no search, it costs no more than a valid old plan" (
  seed: u32,
  schools: SchoolCount,
) {
  district = random_district(seed, schools, 15)
  old_plan = random_valid_plan(district, seed)
  expect plan.faults(district, old_plan) == []
  answer = make_plan(district, old_plan, 0)
  expect plan.cost(district, answer.deliveries).total() <= plan.cost(district, old_plan).total()
}

// The sketch beats most random plans, but knows nothing of distances, so it seldom matches this
// one.
test "even with no search, it matches an old plan that's the cheapest" (seed: u32) {
  district = random_district(seed, 4, 10)
  best = make_plan(district, [], 1).deliveries
  answer = make_plan(district, best, 0)
  expect plan.cost(district, answer.deliveries).total() == plan.cost(district, best).total()
}

test "a small district gets the cheapest plan" (
  seed: u32,
  schools: SchoolCount,
  classes: ClassCount,
) {
  district = random_district(seed, schools, classes)
  answer = make_plan(district, [], 1)
  expect answer.is_cheapest
  expect plan.cost(district, answer.deliveries).total() == cheapest_by_brute_force(district)
}

test "a district of 25 classes gets a plan that's confirmed as the cheapest" {
  set_time_limit(120s)
  district = random_district(each(0..4), 4, 25)
  answer = make_plan(district, [], 5)
  expect answer.is_cheapest
  expect plan.cost(district, answer.deliveries).total() == best_score(district).0
}

type ManySchools = Int where 1 <= it <= 30

// The stock is what one hidden choice of editions needs, and a set to spare of each, but it's at
// the wrong schools. One book costs more than any amount of freight.
test "a district with enough books buys none, even at the lowest effort" (
  seed: u32,
  schools: ManySchools,
) {
  set_time_limit(120s)
  sample = random_district(seed, schools, 80)
  var rng = random.new(seed), stock = List.filled(schools, List.filled(3, Size(0)))
  for edition in 0..3 { stock[rng.below(schools)][edition] += 15 }
  for class in sample.classes {
    stock[rng.below(schools)][class.accepts[class.accepts.size - 1]] += class.students
  }

  editions =
    sample.editions.map(edition => Edition { ..edition, price: 10_000 + 1000 * edition.price })
  district = District { ..sample, editions, owned: stock, usable: stock }
  expect plan.cost(district, make_plan(district, [], 0).deliveries).purchases == 0
}

type EditionCount = Int where 1 <= it <= 6
type SomeSchools = Int where 1 <= it <= 12
type ChoiceCount = Int where 0 <= it <= 12

fn is_at_home(district: District, delivery: Delivery) -> Bool {
  delivery.source == :school(district.classes[delivery.class].school)
}

test "schools that can all supply themselves send and buy nothing" (
  seed: u32,
  schools: SomeSchools,
  editions: EditionCount,
  choices: ChoiceCount,
) {
  set_time_limit(120s)
  district = settled_district(seed, schools, editions, choices)
  deliveries = make_plan(district, [], seed % 2).deliveries
  expect deliveries.filter(delivery => not is_at_home(district, delivery)) == []
}

test "a school with too many classes to be sure of doesn't unsettle the others" {
  sample = settled_district(u32(each(0..5)), 20, 3, 6)
  added = List.filled_by(each(7, 60), at => Class {
    name: "added {at}",
    school: 0,
    students: 20 + at,
    accepts: [0, 1, 2],
  })

  var stock = sample.usable
  for edit copies in stock[0] { copies += added.sum(class => class.students) / 2 }
  district = District { ..sample, classes: sample.classes + added, owned: stock, usable: stock }
  expect make_plan(district, [], 0).deliveries.all(delivery => is_at_home(district, delivery))
}

test "a settled district sends a spare copy to a new student, if that's cheaper than buying" {
  sample = settled_district(u32(each(0..5)), 20, 3, 6)
  var classes = sample.classes, stock = sample.usable
  classes[0].students += 1
  for edit copies in stock[(classes[0].school + 1) % 20] { copies += 1 }
  district = District {
    ..sample,
    editions: sample.editions.map(edition => Edition { ..edition, price: 3800 }),
    classes,
    owned: stock,
    usable: stock,
    transfer_prices: List.filled(20, List.filled(20, Size(40))),
  }

  expect plan.cost(district, make_plan(district, [], 0).deliveries).total() <= 40
}

test "no plan costs more than going without shipping" (
  seed: u32,
  schools: SomeSchools,
  editions: EditionCount,
  choices: ClassCount,
) {
  set_time_limit(120s)
  district = with_more_students(settled_district(seed, schools, editions, choices), seed)
  deliveries = make_plan(district, [], seed % 2).deliveries
  expect plan.cost(district, deliveries).total() <= least_without_shipping(district).0
}

test "once a plan has been carried out, a second run moves nothing" (seed: u32) {
  set_time_limit(120s)
  district = with_more_students(settled_district(seed, 10, 3, 6), seed)
  var stock = district.usable
  for delivery in make_plan(district, [], 0).deliveries {
    if delivery.source is :school(sender) { stock[sender][delivery.edition] -= delivery.copies }
    stock[district.classes[delivery.class].school][delivery.edition] += delivery.copies
  }

  later = District { ..district, owned: stock, usable: stock }
  expect make_plan(later, [], 0).deliveries.all(delivery => is_at_home(later, delivery))
}

test "an old plan that's cheaper by breaking the rules isn't followed" {
  mixed = good_plan()[..3] + [deliver(1, 0, :school(0), 1)]
  expect plan.cost(two_schools(), mixed).total() == 600
  answer = make_plan(two_schools(), mixed, 1)
  expect plan.cost(two_schools(), answer.deliveries).total() == 9500
}

test "an old plan that's already the cheapest is matched" {
  answer = make_plan(two_schools(), good_plan(), each(0, 1))
  expect plan.cost(two_schools(), answer.deliveries).total() == 9500
}

test "an old plan's spare copies aren't kept, even if they're free" {
  generous = good_plan() + [deliver(0, 0, :school(0), 2)]
  expect plan.faults(two_schools(), generous) == []
  deliveries = make_plan(two_schools(), generous, each(0, 1)).deliveries
  expect plan.copies_for(deliveries, 0) == 10 and plan.copies_for(deliveries, 1) == 8
}

test "a plan isn't called the cheapest unless the search finished" {
  expect not make_plan(random_district(1, 6, 200), [], 0).is_cheapest
}

// The first two of these get the cheapest plan, but it takes a search to confirm the second.
test "with no search, only the cheapest plan is called so" {
  set_time_limit(120s)
  seed = each(1..=4)
  district = random_district(seed, 6, 40)
  answer = make_plan(district, [], 0)
  cost = plan.cost(district, answer.deliveries).total()
  expect (cost == best_score(district).0) == (seed <= 2)
  expect answer.is_cheapest == (seed == 1)
}

fn times(grid: [List<Size>], factor: Int) -> List<List<Size>> {
  grid.map(row => row.map(number => Size(number * factor)))
}

// district.survey refuses anything dearer than this. The sample's own prices are at most 19 cents.
test "no sum overflows at the highest prices that are allowed" {
  sample = random_district(each(0..5), 4, 12)
  crowd = each(1, 1000, 1_000_000)
  scale = sample.students() * crowd + 1
  markup = ((1 << 60) / scale / scale - 1) / 19
  district = District {
    ..sample,
    editions: sample.editions.map(edition => Edition { ..edition, price: edition.price * markup }),
    classes: sample.classes.map(class => Class { ..class, students: class.students * crowd }),
    owned: times(sample.owned, crowd),
    usable: times(sample.usable, crowd),
    transfer_prices: times(sample.transfer_prices, markup),
  }

  answer = make_plan(district, [], 1)
  expect answer.is_cheapest
  expect plan.cost(district, answer.deliveries).total() == best_score(sample).0 * crowd * markup
}

test "with trips, it costs no more than a valid old plan, or than ignoring them" (
  seed: u32,
  schools: SomeSchools,
) {
  set_time_limit(120s)
  sample = random_district(seed, schools, 10)
  (district, old_plan) = (with_trip_charges(sample, seed), random_valid_plan(sample, seed))
  deliveries = make_plan(district, old_plan, seed % 2).deliveries
  cost = plan.cost(district, deliveries).total()
  expect cost <= plan.cost(district, old_plan).total()
  expect cost <= plan.cost(district, make_plan(sample, old_plan, seed % 2).deliveries).total()
  expect trips.all_pay(district, deliveries)
}

test "with trips, no plan costs more than going without shipping" (
  seed: u32,
  schools: SomeSchools,
  editions: EditionCount,
) {
  set_time_limit(120s)
  settled = with_trip_charges(settled_district(seed, schools, editions, 3), seed)
  expect make_plan(settled, [], 0).deliveries.all(delivery => is_at_home(settled, delivery))

  district = with_more_students(settled, seed)
  deliveries = make_plan(district, [], 0).deliveries
  expect plan.cost(district, deliveries).total() <= least_without_shipping(district).0
}

type EightClasses = Int where 0 <= it <= 8

test "with trips, a small district gets the cheapest plan, and moves the fewest copies" (
  seed: u32,
  schools: SchoolCount,
  classes: EightClasses,
) {
  set_time_limit(120s)
  district = with_trip_charges(random_district(seed, schools, classes), seed)
  answer = make_plan(district, [], 5)
  expect answer.is_cheapest
  expect score_of(district, answer.deliveries) == best_score_with_trips(district)
}

test "it costs no more than the cheapest plan that leaves the settled schools alone" (
  seed: u32,
  schools: SchoolCount,
  classes: EightClasses,
  has_trips: Bool,
) {
  set_time_limit(120s)
  plain = random_district(seed, schools, classes)
  few = if has_trips { with_trip_charges(plain, seed) } else { plain }
  district = among_settled(few, seed, 10)
  expect plan.cost(district, make_plan(district, [], 1).deliveries).total()
    <= best_score_with_trips(without_settled(few)).0
}

type Neighbor = store | school_with_spares | school_that_can_switch
type PairCount = Int where 1 <= it <= 6

// Each of several schools has a new class, and a neighbor who can send it a set for 10 cents a
// copy. Any other parcel costs at least as much, and a book $38 or more. Where several neighbors
// would have to switch editions, the best plan isn't promised.
test "several short schools get their neighbors' books, and unsettle nobody else" (
  seed: u32,
  count: PairCount,
  neighbor: Neighbor,
  has_trips: Bool,
) {
  set_time_limit(120s)
  pairs = if neighbor is :school_that_can_switch { 1 } else { count }
  var rng = random.new(seed), classes = List<Class>(), stock = List<List<Size>>(), most = 0
  for pair in 0..pairs {
    (students, spare) = (18 + rng.below(17), 1 + rng.below(2))
    var shelves = List.filled(3, Size(0))
    shelves[spare] = students
    new = Class { name: "new", school: 2 * pair, students, accepts: [0, 1, 2] }
    theirs = Class { ..new, school: 2 * pair + 1 }
    if neighbor is not :store { shelves[0] = students }
    classes.append(match neighbor {
      :store => [new]
      :school_with_spares => [new, Class { ..theirs, accepts: [0] }]
      :school_that_can_switch => [Class { ..new, accepts: [0] }, theirs]
    })

    stock.append([[0, 0, 0], shelves])
    most += 10 * students + if has_trips { 100 } else { 0 }
  }

  sample = among_settled(
    District {
      schools: List.filled(2 * pairs, "school"),
      editions: [3800, 6150, 9400].map(price => Edition { name: "edition", price }),
      classes,
      owned: stock,
      usable: stock,
      transfer_prices: List.filled_by(2 * pairs, one => {
        List.filled_by(2 * pairs, other => Size(if one / 2 == other / 2 { 0 } else { 50 }))
      }),
    },
    seed,
    30,
  )

  transfer_prices = sample.transfer_prices.map(row => row.map(price => Size(price + 10)))
  plain = District { ..sample, transfer_prices }
  district = if has_trips { with_trip_charge(plain, 100) } else { plain }
  expect plan.cost(district, make_plan(district, [], 1).deliveries).total() <= most
}

// A trip costs up to the highest price too. Most of the larger districts' schools have no students.
test "no sum overflows at the highest charges that are allowed" {
  set_time_limit(120s)
  (schools, classes) = each((4, 8), (40, 1), (40, 2))
  sample = with_trip_charge(random_district(each(0..3), schools, classes), each(3, 19))
  scale = sample.students() + 1
  markup = min((1 << 60) / scale / scale - 1, 1 << 55) / 19
  district = with_trip_charge(
    District {
      ..sample,
      editions: sample.editions.map(edition => Edition {
        ..edition,
        price: edition.price * markup,
      }),
      transfer_prices: times(sample.transfer_prices, markup),
    },
    trips.charge(sample, 0, 1) * markup,
  )

  least = plan.cost(sample, make_plan(sample, [], 1).deliveries).total()
  expect plan.cost(district, make_plan(district, [], 1).deliveries).total() == least * markup
}
