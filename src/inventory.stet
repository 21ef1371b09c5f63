// Reads a district's file: its editions, its freight rates, and each school's books and classes.
import json { Json }

// The ranges only keep the arithmetic exact, and are far above what any district needs.
pub type Copies = Int where 0 <= it <= 1_000_000_000
pub type Students = Int where 1 <= it <= 1_000_000_000
pub type Dollars = Decimal(2)
pub type Price = Dollars where 0 <= it <= 1_000_000_000

pub type Latitude = F64 where -90.0 <= it <= 90.0, "must be from -90 to 90"
pub type Longitude = F64 where -180.0 <= it <= 180.0, "must be from -180 to 180"
pub type Name = Text where not it.is_blank(), "can't be blank"
pub type Accepted = List<Text> where not it.is_empty(), "must name at least one edition"

pub type Condition = good | worn | damaged

pub data Edition { name: Name, price: Price }
pub data Freight { per_copy: Price, per_copy_mile: Price }
pub data Stack { edition: Text, condition: Condition = :good, copies: Copies }
pub data Class { name: Name, students: Students, accepts: Accepted }

pub data School {
  name: Name,
  latitude: Latitude,
  longitude: Longitude,
  books: List<Stack> = [],
  classes: List<Class> = [],
}

pub data Inventory { editions: List<Edition>, freight: Freight, schools: List<School> }

Inventory is Json

// A mistake in the file.
pub data Mistake { message: Text }

// In the result, no name is repeated, and every edition that's mentioned is listed.
pub fn read(source: [u8]) -> Inventory {
  inventory = json.decode_strict<Inventory>(source) catch e { fail Mistake { message: "{e}" } }
  editions = distinct(inventory.editions.map(edition => copy edition.name), "editions")
  _ = distinct(inventory.schools.map(school => copy school.name), "schools")
  for school in inventory.schools {
    _ = distinct(school.classes.map(class => copy class.name), "classes at {school.name}")
    for stack in school.books { check_listed(editions, stack.edition, "{school.name} has") }
    for class in school.classes {
      for edition in class.accepts {
        check_listed(editions, edition, "{class.name} at {school.name} accepts")
      }
    }
  }

  inventory
}

fn distinct(names: [Name], kind: Str) -> Set<Text> {
  var seen = Set<Text>()
  for name in names {
    if seen.has(name) { fail Mistake { message: "two {kind} are named \"{name}\"" } }
    seen.add(name)
  }

  seen
}

fn check_listed(editions: Set<Text>, edition: Str, mention: Str) {
  if not editions.has(edition) {
    fail Mistake { message: "{mention} the edition \"{edition}\", which isn't listed" }
  }
}
