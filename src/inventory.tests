const riverside: [u8] = embed "../examples/riverside.json"

// What's said to be wrong with the example, once `before` is replaced with `after`.
fn mistake_after(before: Str, after: Str) -> Text {
  _ = read(riverside.replace(before, after)) catch mistake { return mistake.message }
  "nothing"
}

test "the example is read" {
  inventory = read(riverside)
  expect inventory.editions[1] == Edition { name: "2016", price: 61.50 }
  expect inventory.schools[0].books[0] == Stack { edition: "2011", condition: :good, copies: 34 }
  expect inventory.schools[1].classes[0] == Class { name: "Fong", students: 30, accepts: ["2022"] }
}

test "a name can't be used twice" {
  expect mistake_after(`"name": "2016"`, `"name": "2011"`) == `two editions are named "2011"`
  expect mistake_after("Baker", "Adams") == `two schools are named "Adams"`
  expect mistake_after("Evans", "Diaz") == `two classes at Adams are named "Diaz"`
}

test "classes at different schools can share a name" {
  expect mistake_after("Fong", "Diaz") == "nothing"
}

test "an edition has to be listed" {
  expect mistake_after(`"2011", "copies": 34`, `"1999", "copies": 34`)
    == `Adams has the edition "1999", which isn't listed`
  expect mistake_after(`["2022"]`, `["2023"]`)
    == `Fong at Baker accepts the edition "2023", which isn't listed`
}

test "a bad value is reported with its place" {
  expect mistake_after(`["2022"]`, "[]")
    == `"schools[1].classes[0].accepts": must name at least one edition`
  expect mistake_after("41.60", "141.60") == `"schools[0].latitude": must be from -90 to 90`
  expect mistake_after("Hill", " ") == `"schools[2].classes[0].name": can't be blank`
  expect mistake_after(": 34", ": -34").contains("schools[0].books[0].copies")
  expect mistake_after(": 28", ": 0").contains("schools[0].classes[0].students")
  expect mistake_after("38.00", "-38.00").contains("editions[0].price")
  expect mistake_after("38.00", "38.001").contains("editions[0].price")
  expect mistake_after("worn", "soggy").contains("schools[1].books[0].condition")
}

test "a misspelled field is refused, so damaged books aren't counted as good" {
  expect mistake_after("condition", "conditon").contains("conditon")
}

test "a trip's rates are zero if they're left out, and are checked like other prices" {
  freight = read(riverside).freight
  expect freight.per_trip == 0 and freight.per_trip_mile == 0

  rate = each("per_trip", "per_trip_mile")
  expect mistake_after("0.12", "0.12, \"{rate}\": 1000000000") == "nothing"
  wrong = each("-25", "0.001", "1000000000.01", "null", "true")
  expect mistake_after("0.12", "0.12, \"{rate}\": {wrong}").contains("\"freight.{rate}\"")
}

test "a class may name a teacher, but not a blank one" {
  expect mistake_after(`"Hill"`, `"Hill", "teacher": ` + each(`"Evans"`, "null")) == "nothing"
  expect mistake_after(`"Hill"`, `"Hill", "teacher": ` + each(`""`, `" "`))
    == `"schools[2].classes[0].teacher": can't be blank`
}
