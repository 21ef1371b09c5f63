// These tests call the real Python, except where `answer_next` stands in for it.
import ./samples { random_inventory }

const riverside: [u8] = embed "../examples/riverside.json"

test "the old module counts worn copies, but not damaged ones" {
  district = survey(inventory.read(riverside))
  expect district.owned == [[34, 27, 0], [20, 18, 9], [6, 14, 19]]
  expect district.usable == [[34, 22, 0], [20, 18, 9], [6, 14, 19]]
}

test "the old module prices a transfer by the mile" {
  // Adams is 4.97 miles from Baker and 7.10 from Carver, and those two are 6.55 miles apart.
  expect survey(inventory.read(riverside)).transfer_prices
    == [[0, 100, 126], [100, 0, 119], [126, 119, 0]]
}

test "the usable copies are all but the damaged ones" (seed: u32) {
  listed = random_inventory(seed)
  expect survey(listed).usable == listed.schools.map(school => listed.editions.map(edition => {
    stacks = school.books.filter(
      stack => stack.edition == edition.name and stack.condition is not :damaged
    )
    Size(stacks.sum(stack => stack.copies))
  }))
}

// As floats, each of these would fall just short of its number of cents.
test "a freight rate loses no cent on its way to Python" {
  (rate, cents) = each(("0.29", 29), ("0.57", 57), ("1.13", 113), ("19.99", 1999))
  flat = riverside.replace("0.40", rate).replace("0.12", "0")
  expect survey(inventory.read(flat)).transfer_prices[0] == [0, cents, cents]
}

test "classes and editions are numbered in the file's order" {
  district = survey(inventory.read(riverside.replace(`["2022"]`, `["2022", "2011", "2022"]`)))
  expect district.editions[1] == Edition { name: "2016", price: 6150 }
  expect district.classes[2] == Class { name: "Fong", school: 1, students: 30, accepts: [2, 0] }
}

test "a class keeps its teacher's name, exactly as it's written" {
  source = riverside.replace(`"Fong"`, `"Fong", "teacher": " ms. Fong"`)
  classes = survey(inventory.read(source)).classes
  expect classes[2].teacher == " ms. Fong" and classes[1].teacher is none
}

test "a count of more books than a school owns is refused" {
  OldModule.count_usable.answer_next([[35, 22, 0], [20, 18, 9], [6, 14, 19]])
  expect survey(inventory.read(riverside)) fails WrongAnswer { .. }
}

test "a count that leaves out a school is refused" {
  OldModule.count_usable.answer_next([[34, 22, 0], [20, 18, 9]])
  expect survey(inventory.read(riverside)) fails WrongAnswer { .. }
}

test "a missing price is refused" {
  OldModule.price_transfers.answer_next([[0, 1, 1], [1, 0, 1], [1, 1]])
  expect survey(inventory.read(riverside)) fails WrongAnswer { .. }
}

test "a district whose totals could overflow is refused" {
  source = riverside.replace(": 28", ": 1000000000")
  expect survey(inventory.read(source)) fails Mistake { .. }
}

fn survey_with(rates: Str) -> District {
  survey(inventory.read(riverside.replace("0.12", "0.12, {rates}")))
}

test "a trip is charged by the mile one way, and rounded up to a cent" {
  expect survey_with(`"per_trip": 25, "per_trip_mile": 1.40`).trip_charges
    == [[0, 3196, 3494], [3196, 0, 3418], [3494, 3418, 0]]
  expect survey_with(`"per_trip": 0.29`).trip_charges == [[0, 29, 29], [29, 0, 29], [29, 29, 0]]
  expect survey_with(`"per_trip_mile": 0.01`).trip_charges == [[0, 5, 8], [5, 0, 7], [8, 7, 0]]
}

test "if both rates are zero, no time is spent on pricing trips" {
  expect survey_with(`"per_trip": 0, "per_trip_mile": 0`).trip_charges is none
  expect OldModule.price_trips never called
}

test "a missing charge is refused" {
  OldModule.price_trips.answer_next([[0, 1, 1], [1, 0, 1], [1, 1]])
  expect survey_with(`"per_trip": 25`) fails WrongAnswer { .. }
}

// The example's other classes have 107 students, and a billion is too much for over 3,394.
test "a trip's charge counts as a price in the limit on totals" {
  dear = riverside.replace("0.12", `0.12, "per_trip": 1000000000`)
  expect survey(inventory.read(dear.replace(": 28", ": 3287"))).students() == 3394
  expect survey(inventory.read(dear.replace(": 28", ": 3288"))) fails Mistake { .. }
}
