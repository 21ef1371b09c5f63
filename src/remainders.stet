// Cuts a district down to what's left to plan if most of its schools keep their editions. A school
// is *settled* if it has classes and can supply them itself. A search of the whole district seldom
// hits on an exact fit at all of those at once, but a search of the remainder can't disturb them.
import ./budgets { Effort }
import ./district { Class, District }
import ./outlines { Outline }
import ./stages { Fallback }

// How many settled schools near each short one may choose their editions again.
const neighbor_count = 2

// Where books are plentiful, the whole search has few exact fits to lose, and a remainder seldom
// beats it. So one is only searched if that takes next to no time.
const most_percent_if_plentiful = 5

// Elsewhere a remainder can save a lot. But one that has most of the classes is little easier than
// the whole district, and would take nearly as long again.
const most_percent_if_tight = 50

// A remainder is only made into a district once it's searched.
pub type Remainder {
  whole: read District,
  editions: [Size],  // for the whole district's classes, as the schools would choose alone

  // Their positions in the whole district.
  schools: List<Size>,
  classes: List<Size>,

  stock: List<List<Size>>,  // for each of `schools`, by edition
}

// Each remainder takes in more than the last. The first has just the schools that aren't settled.
// The second adds the settled schools' spare copies, and the third the classes of those that are
// near a short school. `editions` are the ones that the schools would choose alone.
pub fn worth_searching(district: District, editions: [Size]) -> List<Remainder> {
  from district, editions

  var spares = district.usable.map(row => row.map(copies => Int(copies)))
  var has_classes = List.filled(spares.size, false)
  for at, class in district.classes {
    spares[class.school][editions[at]] -= class.students
    has_classes[class.school] = true
  }

  schools = List.filled_by(spares.size, school => Size(school))
  is_short = spares.map(row => row.any(copies => copies < 0))
  short = schools.filter(school => is_short[school])
  settled = schools.filter(school => has_classes[school] and not is_short[school])
  if settled.is_empty() or short.is_empty() { return [] }

  no_spares = List.filled(spares.size, List.filled(district.editions.size, 0))
  var remainders: List<Remainder> = [
    Remainder(district, editions, settled, no_spares),
    Remainder(district, editions, settled, spares),
    Remainder(district, editions, without_neighbors(district, settled, short), spares),
  ]

  // One that takes in nothing more is the same as the last.
  remainders.dedup_by(each => (each.schools.size, each.classes.size))
  most_classes = district.classes.size * most_percent_of_classes(district, settled, spares) / 100
  remainders.retain(each => each.is_small() or each.classes.size <= most_classes)
  remainders
}

// The `settled` schools, but for those that are nearest to each `short` one.
fn without_neighbors(district: District, settled: [Size], short: [Size]) -> List<Size> {
  var neighbors = Set<Size>()
  for receiver in short {
    nearest = settled.sorted_by(sender => district.transfer_prices[sender][receiver])
    neighbors.extend(nearest.first_items(neighbor_count))
  }

  settled.filter(school => not neighbors.has(school))
}

// How many of the district's classes a remainder may have, unless it's small. Books are plentiful
// if most of the settled schools have over a quarter of theirs to spare.
fn most_percent_of_classes(district: District, settled: [Size], spares: [List<Int>]) -> Int {
  roomy = settled.count(school => 4 * spares[school].sum() > district.usable[school].sum())
  if 2 * roomy > settled.size { most_percent_if_plentiful } else { most_percent_if_tight }
}

// The `fixed` schools keep their editions, so their classes are left out. Each becomes a store that
// holds just its `spares`, or is left out too if it has none.
fn Remainder.new(
  whole: District,
  editions: [Size],
  fixed: [Size],
  spares: [List<Int>],
) -> Remainder {
  from whole, editions

  var is_fixed = List.filled(whole.schools.size, false)
  for school in fixed { is_fixed[school] = true }

  var schools = List<Size>(), stock = List<List<Size>>()
  for school, usable in whole.usable {
    if is_fixed[school] and spares[school].sum() == 0 { continue }
    schools.push(school)
    stock.push(if is_fixed[school] { spares[school].map(copies => Size(copies)) } else { usable })
  }

  classes = List
    .filled_by(whole.classes.size, class => Size(class))
    .filter(class => not is_fixed[whole.classes[class].school])
  Remainder { whole, editions, schools, classes, stock }
}

// With up to three editions, the usual effort is sure to find such a remainder's cheapest plan.
fn Remainder.is_small(self) -> Bool { @schools.size <= 4 and @classes.size <= 8 }

// Searches the remainder as a district of its own, and returns what that means for the whole one.
pub fn Remainder.search(self, effort: Effort) -> Fallback {
  district = @as_district()
  unshipped = stages.without_shipping(@classes.map(class => @editions[class]))
  share = if @is_small() { effort } else { budgets.reduced(effort) }
  found = stages.run(district, unshipped.with_trips, [unshipped], share)
  Fallback {
    by_copy: @put_back_editions(outlines.editions_of(district, found.by_copy)),
    with_trips: @put_back(outlines.of_plan(district, found.deliveries)),
  }
}

fn Remainder.as_district(self) -> District {
  var places = List.filled(@whole.schools.size, Size(0))
  for place, school in @schools { places[school] = place }
  District {
    schools: @schools.map(school => copy @whole.schools[school]),
    editions: @whole.editions,
    classes: @classes.map(at => Class {
      ..@whole.classes[at],
      school: places[@whole.classes[at].school],
    }),
    owned: @stock,
    usable: @stock,
    transfer_prices: between(@schools, @whole.transfer_prices),
    trip_charges: @whole.trip_charges.map(charges => between(@schools, charges)),
  }
}

fn between(schools: [Size], prices: [List<Size>]) -> List<List<Size>> {
  schools.map(one => schools.map(other => prices[one][other]))
}

// Turns an outline for the remainder into one for the whole district.
fn Remainder.put_back(self, outline: Outline) -> Outline {
  Outline {
    editions: @put_back_editions(outline.editions),
    trips: outline.trips.map(((one, other)) => (@schools[one], @schools[other])),
  }
}

fn Remainder.put_back_editions(self, chosen: [Size]) -> List<Size> {
  var editions = copy @editions
  for at, class in @classes { editions[class] = chosen[at] }
  editions
}
