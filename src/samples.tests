// Districts and plans for the other modules' tests.
import random
import ./district { Class, District, Edition }
import ./inventory { Condition, Dollars, Freight, Inventory, School, Stack }
import ./outlines { Outline }
import ./plan { Batch, Delivery, Source }

// North has spare copies of the old edition, and South is short of the new one.
pub fn two_schools() -> District {
  District {
    schools: ["North", "South"],
    editions: [Edition { name: "old", price: 3000 }, Edition { name: "new", price: 9000 }],
    classes: [
      Class { name: "Ames", school: 0, students: 10, accepts: [0, 1] },
      Class { name: "Bell", school: 1, students: 8, accepts: [1] },
    ],
    owned: [[14, 5], [0, 2]],
    usable: [[12, 5], [0, 2]],
    transfer_prices: [[0, 100], [150, 0]],
  }
}

pub fn deliver(class: Size, edition: Size, source: Source, copies: Batch) -> Delivery {
  Delivery { class, edition, source, copies }
}

// The cheapest plan for `two_schools`.
pub fn good_plan() -> List<Delivery> {
  [
    deliver(0, 0, :school(0), 10),
    deliver(1, 1, :school(1), 2),
    deliver(1, 1, :school(0), 5),
    deliver(1, 1, :bought, 1),
  ]
}

// A district with three editions. Its prices are small and arbitrary, so they often tie, a detour
// may beat the direct way, and buying may beat sending.
pub fn random_district(seed: Int, school_count: Size, class_count: Size) -> District {
  var rng = random.new(u64(seed))
  most_copies = 2 + 6 * class_count / school_count
  usable = List.filled_by(school_count, _ => List.filled_by(3, _ => Size(rng.below(most_copies))))
  District {
    schools: List.filled_by(school_count, school => "school {school}"),
    editions: List.filled_by(3, edition => Edition {
      name: "edition {edition}",
      price: rng.below(20),
    }),
    classes: List.filled_by(class_count, class => {
      var accepts: List<Size> = [0, 1, 2]
      rng.shuffle(edit accepts)
      accepts.truncate(1 + rng.below(3))
      Class {
        name: "class {class}",
        school: rng.below(school_count),
        students: 1 + rng.below(15),
        accepts,
      }
    }),
    owned: usable.map(row => row.map(copies => Size(copies + rng.below(3)))),
    usable,
    transfer_prices: List.filled_by(
      school_count,
      _ => List.filled_by(school_count, _ => Size(rng.below(9))),
    ),
  }
}

pub fn with_trip_charge(district: District, charge: Size) -> District {
  count = district.schools.size
  District { ..district, trip_charges: List.filled(count, List.filled(count, charge)) }
}

// Trips may cost next to nothing, or more than a class's books. A few are free.
pub fn with_trip_charges(district: District, seed: u32) -> District {
  var rng = random.stream(seed, 1)
  (count, most) = (district.schools.size, 3 << (2 * rng.below(5)))
  charges = List.filled_by(
    count,
    _ => List.filled_by(count, _ => Size(if rng.below(8) == 0 { 0 } else { rng.below(most) })),
  )
  District { ..district, trip_charges: charges }
}

// Each school has up to three teachers, whose names the other schools use too. Some classes have
// none.
pub fn with_teachers(district: District, seed: u32) -> District {
  var rng = random.stream(seed, 2), classes = district.classes
  count = 1 + rng.below(3)
  for edit class in classes {
    if rng.below(6) > 0 { class.teacher = "teacher {rng.below(count)}" }
  }

  District { ..district, classes }
}

// Each teacher has two classes.
pub fn in_pairs(district: District) -> District {
  var classes = district.classes, counts = List.filled(district.schools.size, 0)
  for edit class in classes {
    class.teacher = "{counts[class.school] / 2}"
    counts[class.school] += 1
  }

  District { ..district, classes }
}

// `two_schools`, with a class for each school and teacher. It has one student, and accepts
// anything.
pub fn one_each(teachers: List<(Size, Text?)>) -> District {
  classes = List.filled_by(teachers.size, at => Class {
    name: "class {at}",
    school: teachers[at].0,
    students: 1,
    accepts: [0, 1],
    teacher: teachers[at].1,
  })

  District { ..two_schools(), classes }
}

// A plan for `one_each`.
pub fn buying(editions: List<Size>) -> List<Delivery> {
  List.filled_by(editions.size, class => deliver(class, editions[class], :bought, 1))
}

// A valid plan that's made without the search: each class has a random edition, which it takes from
// the schools in a random order, and it buys the rest.
pub fn random_valid_plan(district: District, seed: u32) -> List<Delivery> {
  var rng = random.new(seed), stock = district.usable, deliveries = List<Delivery>()
  for class, wanted in district.classes {
    edition = wanted.accepts[rng.below(wanted.accepts.size)]
    var shortage: Int = wanted.students, schools = List.filled_by(stock.size, school => school)
    rng.shuffle(edit schools)
    for school in schools {
      copies = min(shortage, stock[school][edition])
      if copies > 0 {
        deliveries.push(deliver(class, edition, :school(school), copies))
      }

      stock[school][edition] -= copies
      shortage -= copies
    }

    if shortage > 0 { deliveries.push(deliver(class, edition, :bought, shortage)) }
  }

  deliveries
}

// Each school has the books for one hidden choice of editions, and now and then a few more. It has
// `choice_count` classes that accept several editions, if there are several, and up to three that
// accept one. The classes are in no order, and an edition or all the freight may be free.
pub fn settled_district(
  seed: u32,
  school_count: Size,
  edition_count: Size,
  choice_count: Size,
) -> District {
  var rng = random.new(seed), classes = List<Class>()
  var stock = List.filled(school_count, List.filled(edition_count, Size(0)))
  for school in 0..school_count {
    for at in 0..choice_count + rng.below(4) {
      var accepts = List.filled_by(edition_count, edition => Size(edition))
      rng.shuffle(edit accepts)
      accepts.truncate(if at < choice_count { 2 + rng.below(edition_count) } else { 1 })
      students = 1 + rng.below(35)
      stock[school][accepts[rng.below(accepts.size)]] += students
      classes.push(Class { name: "class {at}", school, students, accepts })
    }

    if rng.below(4) == 0 { stock[school][rng.below(edition_count)] += rng.below(10) }
  }

  rng.shuffle(edit classes)
  most_freight = 100 * rng.below(3)
  District {
    schools: List.filled_by(school_count, school => "school {school}"),
    editions: List.filled_by(edition_count, edition => Edition {
      name: "edition {edition}",
      price: 150 * rng.below(5),
    }),
    classes,
    owned: stock,
    usable: stock,
    transfer_prices: List.filled_by(
      school_count,
      _ => List.filled_by(school_count, _ => Size(rng.below(most_freight + 1))),
    ),
  }
}

// Scatters the schools of `few`, in order, among `count` more that have just the books for their
// six classes. `few` has three editions, and its prices and charges stay as they are.
pub fn among_settled(few: District, seed: u32, count: Size) -> District {
  var rng = random.stream(seed, 3), places = List<Size>()
  total = few.schools.size + count
  for _ in few.schools { places.push(rng.below(count + 1)) }
  places.sort()
  for at, edit place in places { place += at }

  var classes = few.classes.map(class => Class { ..class, school: places[class.school] })
  var stock = List.filled(total, List.filled(3, Size(0)))
  for school in 0..total {
    if places.find(school) is some(at) {
      stock[school] = few.usable[at]
      continue
    }

    for at in 0..6 {
      students = 18 + rng.below(17)
      stock[school][at % 3] += students
      classes.push(Class { name: "class {at}", school, students, accepts: [0, 1, 2] })
    }
  }

  District {
    schools: List.filled_by(total, school => "school {school}"),
    editions: few.editions,
    classes,
    owned: stock,
    usable: stock,
    transfer_prices: spread_out(few.transfer_prices, places, total, edit rng),
    trip_charges: few.trip_charges.map(charges => spread_out(charges, places, total, edit rng)),
  }
}

// Moves each row and column to its place, and makes up the rest, up to a little over the highest.
fn spread_out(
  prices: [List<Size>],
  places: [Size],
  total: Size,
  edit rng: random.Rng,
) -> List<List<Size>> {
  most = (prices.flat_map(row => copy row).max() else 0) + 2
  var all = List.filled_by(total, _ => List.filled_by(total, _ => Size(1 + rng.below(most))))
  for one, row in prices {
    for other, price in row { all[places[one]][places[other]] = price }
  }

  all
}

// Anything from no class to nearly every class grows a little.
pub fn with_more_students(district: District, seed: u32) -> District {
  var rng = random.new(seed), classes = district.classes
  if classes.is_empty() { return district }
  for _ in 0..rng.below(1 + rng.below(2 * classes.size)) {
    classes[rng.below(classes.size)].students += 1 + rng.below(5)
  }

  District { ..district, classes }
}

// A district's file, with names that don't sort in the file's order. Several stacks may be of one
// edition, and a teacher may name one twice. Schools often share a place, so that prices tie.
pub fn random_inventory(seed: u32) -> Inventory {
  var rng = random.new(seed)
  names = ["third", "first", "second"].first_items(1 + rng.below(3))
  most_copies = 2 + rng.below(20)
  Inventory {
    editions: names.map(name => inventory.Edition {
      name,
      price: Dollars.units(rng.below(10_000)),
    }),
    freight: Freight {
      per_copy: Dollars.units(rng.below(200)),
      per_copy_mile: Dollars.units(rng.below(3)),
    },
    schools: List.filled_by(1 + rng.below(5), school => School {
      name: "school {9 - school}",
      latitude: F64(rng.below(3)),
      longitude: F64(rng.below(2)),
      books: List.filled_by(rng.below(6), _ => Stack {
        edition: names[rng.below(names.size)],
        condition: Condition.all[rng.below(3)],
        copies: rng.below(most_copies),
      }),
      classes: List.filled_by(rng.below(4), class => inventory.Class {
        name: "class {9 - class}",
        students: 1 + rng.below(9),
        accepts: List.filled_by(1 + rng.below(3), _ => Text(names[rng.below(names.size)])),
      }),
    }),
  }
}

// Gives each class the first edition that its teacher accepts.
pub fn first_editions(district: District) -> List<Size> {
  district.classes.map(class => class.accepts[0])
}

// Those editions, with no trips. It's a poor start for a search.
pub fn first_outline(district: District) -> Outline {
  Outline { editions: first_editions(district), trips: [] }
}
