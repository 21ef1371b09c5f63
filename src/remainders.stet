// Cuts a district down to what's left to plan if most of its schools keep their editions. A school
// is *settled* if it has classes and can supply them itself. A search of the whole district seldom
// hits on an exact fit at all of those at once, but a search of the remainder can't disturb them.
import ./budgets { Effort }
import ./district { Class, District }
import ./outlines { Outline }
import ./stages { Fallback }

// How many settled schools near each short one may choose their editions again.
const neighbor_count = 2

pub type Remainder {
  pub readonly district: District,
  editions: List<Size>,  // for the whole district's classes, as the schools would choose alone

  // Their positions in the whole district.
  schools: List<Size>,
  classes: List<Size>,
}

// Each remainder takes in more than the last. The first has just the schools that aren't settled.
// The second adds the settled schools' spare copies, and the third the classes of those that are
// near a short school. Those that aren't worth a search are left out. `editions` are the ones that
// the schools would choose alone.
pub fn all_of(district: District, editions: [Size]) -> List<Remainder> {
  var spares = district.usable.map(row => row.map(copies => Int(copies)))
  var has_classes = List.filled(spares.size, false)
  for at, class in district.classes {
    spares[class.school][editions[at]] -= class.students
    has_classes[class.school] = true
  }

  schools = List.filled_by(spares.size, school => Size(school))
  is_short = spares.map(row => row.any(copies => copies < 0))
  var is_settled = schools.map(school => has_classes[school] and not is_short[school])
  settled = schools.filter(school => is_settled[school])
  if settled.is_empty() or not is_short.has(true) { return [] }

  no_spares = List.filled(spares.size, List.filled(district.editions.size, 0))
  var remainders: List<Remainder> = [
    Remainder(district, editions, is_settled, no_spares),
    Remainder(district, editions, is_settled, spares),
  ]
  for short in schools.filter(school => is_short[school]) {
    nearest = settled.sorted_by(school => district.transfer_prices[school][short])
    for school in nearest.first_items(neighbor_count) { is_settled[school] = false }
  }

  remainders.push(Remainder(district, editions, is_settled, spares))
  remainders.dedup_by(each => (each.schools.size, each.classes.size))

  // Where most schools have over a quarter of their books to spare, there are few exact fits to
  // lose.
  tight = settled.count(school => 4 * spares[school].sum() <= district.usable[school].sum())
  most_classes = district.classes.size / if 2 * tight >= settled.size { 2 } else { 20 }
  remainders.retain(each => each.is_small() or each.classes.size <= most_classes)
  remainders
}

// With up to three editions, the usual effort is sure to find such a remainder's cheapest plan.
fn Remainder.is_small(self) -> Bool { @schools.size <= 4 and @classes.size <= 8 }

// A settled school is left out, unless it has `spares`. It's then a store that holds just those.
fn Remainder.new(
  whole: District,
  editions: [Size],
  is_settled: [Bool],
  spares: [List<Int>],
) -> Remainder {
  var schools = List<Size>(), stock = List<List<Size>>(), places = List<Size>()
  for school, usable in whole.usable {
    places.push(schools.size)
    if is_settled[school] and spares[school].sum() == 0 { continue }
    schools.push(school)
    stock.push(if is_settled[school] { spares[school].map(copies => Size(copies)) } else { usable })
  }

  classes = List
    .filled_by(whole.classes.size, class => Size(class))
    .filter(class => not is_settled[whole.classes[class].school])
  district = District {
    schools: schools.map(school => copy whole.schools[school]),
    editions: whole.editions,
    classes: classes.map(at => Class {
      ..whole.classes[at],
      school: places[whole.classes[at].school],
    }),
    owned: stock,
    usable: stock,
    transfer_prices: between(schools, whole.transfer_prices),
    trip_charges: whole.trip_charges.map(charges => between(schools, charges)),
  }

  Remainder { district, editions, schools, classes }
}

fn between(schools: [Size], prices: [List<Size>]) -> List<List<Size>> {
  schools.map(one => schools.map(other => prices[one][other]))
}

// Searches the remainder as a district of its own, and returns what that means for the whole one.
pub fn Remainder.search(self, effort: Effort) -> Fallback {
  own = stages.without_shipping(@classes.map(class => @editions[class]))
  share = if @is_small() { effort } else { budgets.reduced(effort) }
  found = stages.run(@district, own.with_trips, [own], share)
  Fallback {
    by_copy: @put_back(outlines.of_plan(@district, found.by_copy)).editions,
    with_trips: @put_back(outlines.of_plan(@district, found.deliveries)),
  }
}

// Turns an outline for the remainder into one for the whole district.
fn Remainder.put_back(self, outline: Outline) -> Outline {
  var editions = @editions
  for at, class in @classes { editions[class] = outline.editions[at] }
  Outline { editions, trips: outline.trips.map(((one, other)) => (@schools[one], @schools[other])) }
}
