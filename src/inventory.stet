// Reads a district's file: its editions, its freight rates, and each school's books and classes.
import json { Json }

// The ranges only keep the arithmetic exact, and are far above what any district needs.
pub type Copies = Int where 0 <= it <= 1_000_000_000
pub type Students = Int where 1 <= it <= 1_000_000_000
pub type Dollars = Decimal(2)
pub type Price = Dollars where 0 <= it <= 1_000_000_000

pub type Latitude = F64 where -90.0 <= it <= 90.0, "must be from -90 to 90"
pub type Longitude = F64 where -180.0 <= it <= 180.0, "must be from -180 to 180"
pub type Name = Text where not it.is_blank(), "can't be blank"
pub type Accepted = List<Text> where not it.is_empty(), "must name at least one edition"

pub type Condition = good | worn | damaged

pub data Edition { name: Name, price: Price }

pub data Freight {
  per_copy: Price,
  per_copy_mile: Price,
  per_trip: Price = 0,
  per_trip_mile: Price = 0,
}

pub data Stack { edition: Text, condition: Condition = :good, copies: Copies }
pub data Class { name: Name, students: Students, accepts: Accepted, teacher: Name? = none }

pub data School {
  name: Name,
  latitude: Latitude,
  longitude: Longitude,
  books: List<Stack> = [],
  classes: List<Class> = [],
}

pub data Inventory { editions: List<Edition>, freight: Freight, schools: List<School> }

Inventory is Json

// A mistake in the file.
pub data Mistake { message: Text }

spec fn all_differ(names: [Name]) -> Bool {
  every later in 0..names.size {
    every earlier in 0..later { names[earlier] != names[later] }
  }
}

spec fn is_listed(inventory: Inventory, name: Str) -> Bool {
  any edition in inventory.editions { edition.name == name }
}

// No name is repeated, and every edition that's mentioned is listed.
pub spec fn is_consistent(inventory: Inventory) -> Bool {
  all_differ(inventory.editions.map(edition => edition.name))
    and all_differ(inventory.schools.map(school => school.name))
    and every school in inventory.schools { is_school_consistent(inventory, school) }
}

spec fn is_school_consistent(inventory: Inventory, school: School) -> Bool {
  all_differ(school.classes.map(class => class.name))
    and every stack in school.books { is_listed(inventory, stack.edition) }
    and every class in school.classes {
      every name in class.accepts { is_listed(inventory, name) }
    }
}

pub fn read(source: [u8]) -> Inventory {
  claim if succeeds {
    json.means_strictly(json.unmarked(source), result) and is_consistent(result)
  }

  // A file with no mistake is never refused.
  claim every meant: Inventory {
    text = json.unmarked(source)
    if is_utf8(text) and json.means_strictly(text, meant) and is_consistent(meant) { succeeds }
  }

  inventory = json.decode_strict<Inventory>(source) catch e { fail Mistake { message: "{e}" } }
  check_names(inventory)
  inventory
}

fn check_names(inventory: Inventory) {
  claim succeeds == is_consistent(inventory)

  editions = distinct(inventory.editions.map(edition => copy edition.name), "editions")
  _ = distinct(inventory.schools.map(school => copy school.name), "schools")
  prove every name: Text { editions.has(name) == is_listed(inventory, name) }
  for done, school in inventory.schools {
    invariant every earlier in inventory.schools[..done] {
      is_school_consistent(inventory, earlier)
    }

    _ = distinct(school.classes.map(class => copy class.name), "classes at {school.name}")
    for stack in school.books { check_listed(editions, stack.edition, "{school.name} has") }
    for class in school.classes {
      for edition in class.accepts {
        check_listed(editions, edition, "{class.name} at {school.name} accepts")
      }
    }
  }
}

fn distinct(names: [Name], kind: Str) -> Set<Text> {
  claim succeeds == all_differ(names)
  claim if succeeds {
    every name: Text {
      result.has(name) == any each in names { each == name }
    }
  }

  var seen = Set<Text>()
  for name in names {
    if seen.has(name) { fail Mistake { message: "two {kind} are named \"{name}\"" } }
    seen.add(name)
  }

  seen
}

fn check_listed(editions: Set<Text>, edition: Str, mention: Str) {
  if not editions.has(edition) {
    fail Mistake { message: "{mention} the edition \"{edition}\", which isn't listed" }
  }
}
