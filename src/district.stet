// The facts that a plan is made from and judged by. Schools, editions and classes are known by
// their positions in the district's lists, and money is in cents.
import ./inventory { Dollars, Inventory, Mistake }
import ./old_module { OldModule, WrongAnswer }

// A bundle of classes can be larger than any in a file, but `survey` refuses a larger district.
pub type Students = Int where 1 <= it <= 1 << 30

pub data Edition { name: Text, price: Size }

pub data Class {
  name: Text,
  school: Size,
  students: Students,
  accepts: List<Size>,
  teacher: Text? = none,
}

pub data District {
  schools: List<Text>,
  editions: List<Edition>,
  classes: List<Class>,
  owned: List<List<Size>>,            // by school and then by edition, in any condition
  usable: List<List<Size>>,           // by school and then by edition
  transfer_prices: List<List<Size>>,  // for one copy, by sender and then by receiver

  // By the earlier school and then by the later. It's none if the district doesn't pay for trips.
  trip_charges: List<List<Size>>? = none,
}
  where is_grid(owned, schools.size, editions.size),
    is_grid(usable, schools.size, editions.size),
    is_grid(transfer_prices, schools.size, schools.size),
    if trip_charges is some(charges) { is_grid(charges, schools.size, schools.size) },
    is_within(usable, owned),
    classes.all(class => class.school < schools.size and not class.accepts.is_empty()),
    classes.all(class => class.accepts.all(edition => edition < editions.size))

fn is_grid(grid: [List<Size>], rows: Size, columns: Size) -> Bool {
  grid.size == rows and grid.all(row => row.size == columns)
}

fn is_within(parts: [List<Size>], wholes: [List<Size>]) -> Bool {
  parts.size == wholes.size and every row in 0..parts.size {
    parts[row].size == wholes[row].size
      and every column in 0..parts[row].size { parts[row][column] <= wholes[row][column] }
  }
}

// The district's schools, editions, prices, books and classes are the file's, in the file's order.
pub spec fn is_as_listed(district: District, listed: Inventory) -> Bool {
  district.schools.size == listed.schools.size
    and district.editions.size == listed.editions.size
    and every at, school in listed.schools { district.schools[at] == school.name }
    and every at, edition in listed.editions {
      district.editions[at].name == edition.name
        and Dollars.units(district.editions[at].price) == edition.price
    }
    and every row, school in listed.schools {
      every column, edition in listed.editions {
        district.owned[row][column]
          == school.books.filter(stack => stack.edition == edition.name).sum(stack => stack.copies)
      }
    }
    and are_classes_of(district.classes, listed, listed.schools.size)
}

// These are the classes of the file's first `count` schools, each once, and no others.
spec fn are_classes_of(classes: [Class], listed: Inventory, count: Int) -> Bool {
  decreases count

  if count <= 0 { return classes.is_empty() }
  school = listed.schools.get(count - 1) else return false
  start = classes.size - school.classes.size
  start >= 0
    and are_classes_of(classes[..start], listed, count - 1)
    and every at, class in school.classes {
      classes[start + at].school == count - 1 and is_same_class(classes[start + at], class, listed)
    }
}

spec fn is_same_class(class: Class, as_listed: inventory.Class, listed: Inventory) -> Bool {
  class.name == as_listed.name
    and class.students == as_listed.students
    and class.teacher == as_listed.teacher
    and every at, edition in listed.editions {
      class.accepts.has(at) == as_listed.accepts.has(edition.name)
    }
}

// Has the old module count the usable copies and price the transfers and the trips.
pub fn survey(listed: Inventory) -> District {
  proved require inventory.is_consistent(listed)
  claim if succeeds { is_as_listed(result, listed) }

  // The rest is what the old module answered.
  claim if succeeds {
    any OldModule.count_usable(asked) returned usable {
      identical(asked, listed) and result.usable == usable
    }
  }

  claim if succeeds {
    any OldModule.price_transfers(asked) returned prices {
      identical(asked, listed) and result.transfer_prices == prices
    }
  }

  claim if succeeds {
    (result.trip_charges is none)
      == (listed.freight.per_trip == 0 and listed.freight.per_trip_mile == 0)
  }

  claim if succeeds and result.trip_charges is some(charges) {
    any OldModule.price_trips(asked) returned prices {
      identical(asked, listed) and charges == prices
    }
  }

  schools = listed.schools.map(school => Text(school.name))
  editions =
    listed.editions.map(edition => Edition { name: edition.name, price: edition.price.units })
  owned = listed.schools.map(school => editions.map(edition => copies_owned(school, edition.name)))

  usable = old_module.contained(() => OldModule.count_usable(listed))
  if not is_within(usable, owned) {
    fail WrongAnswer { what: "its count of usable copies doesn't fit the books that are owned" }
  }

  transfer_prices = old_module.contained(() => OldModule.price_transfers(listed))
  check_pairs(transfer_prices, schools.size)

  var trip_charges: List<List<Size>>? = none
  if listed.freight.per_trip > 0 or listed.freight.per_trip_mile > 0 {
    charges = old_module.contained(() => OldModule.price_trips(listed))
    check_pairs(charges, schools.size)
    trip_charges = charges
  }

  classes = classes_of(listed)
  district = District { schools, editions, classes, owned, usable, transfer_prices, trip_charges }
  if not district.can_be_added_up() {
    fail Mistake { message: "the prices are too high to add up exactly for so many students" }
  }

  district
}

fn check_pairs(prices: [List<Size>], school_count: Size) {
  if not is_grid(prices, school_count, school_count) {
    fail WrongAnswer { what: "it didn't give one price for each pair of schools" }
  }
}

fn copies_owned(school: inventory.School, edition: Str) -> Size {
  school.books.sum(stack => if stack.edition == edition { stack.copies } else { 0 })
}

fn classes_of(listed: Inventory) -> List<Class> {
  proved require inventory.is_consistent(listed)
  claim are_classes_of(result, listed, listed.schools.size)

  var classes = List<Class>()
  for school, listed_school in listed.schools {
    classes.append(listed_school.classes.map(class => numbered(class, school, listed)))
  }

  classes
}

fn numbered(class: inventory.Class, school: Size, listed: Inventory) -> Class {
  proved require inventory.is_consistent(listed)
  claim result.school == school and is_same_class(result, class, listed)

  var accepts = List<Size>()
  for done, name in class.accepts {
    invariant every at, edition in listed.editions {
      accepts.has(at) == class.accepts[..done].has(edition.name)
    }

    edition = listed.editions.find_where(each => each.name == name)
      else panic("inventory.read only allows listed editions")
    accepts.push_unique(edition)
  }

  Class { name: class.name, school, students: class.students, accepts, teacher: class.teacher }
}

pub fn District.students(self) -> Int { @classes.sum(class => class.students) }

pub fn Class.has_a_choice(self) -> Bool { @accepts.size > 1 }

// A class is *open* if it has a choice of editions. These are in the district's order.
pub fn District.open_classes(self) -> List<Size> {
  List.filled_by(@classes.size, at => Size(at)).filter(at => @classes[at].has_a_choice())
}

// The same, listed by school.
pub fn District.open_by_school(self) -> List<List<Size>> {
  var by_school = List.filled(@schools.size, List<Size>())
  for at in @open_classes() { by_school[@classes[at].school].push(at) }
  by_school
}

// The most that a trip can cost, or one copy to buy or to send.
fn District.highest_price(self) -> Int {
  var highest = 0
  for edition in @editions { highest = max(highest, edition.price) }
  for row in @transfer_prices {
    for price in row { highest = max(highest, price) }
  }

  if @trip_charges is some(charges) {
    for row in charges {
      for charge in row { highest = max(highest, charge) }
    }
  }

  highest
}

// The search multiplies a plan's cost by the number of students to break ties, and adds a few such
// totals together.
fn District.can_be_added_up(self) -> Bool {
  scale = @students() + 1
  @highest_price() < (1 << 60) / scale / scale
}
