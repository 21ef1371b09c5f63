import ./samples { first_editions, settled_district, with_more_students }
import ./slow_solvers { least_without_shipping }

type EditionCount = Int where 1 <= it <= 5
type FewChoices = Int where 0 <= it <= 6
type ManyChoices = Int where 13 <= it <= 40

// What's bought if each class has to have just this edition.
fn bill_for(district: District, editions: [Size]) -> (Int, Int) {
  classes = List.filled_by(editions.size, at => {
    expect district.classes[at].accepts.has(editions[at])
    Class { ..district.classes[at], accepts: [editions[at]] }
  })

  least_without_shipping(District { ..district, classes })
}

fn expect_lowest_bill(district: District) {
  Unshipped { editions, bill } = improve(district, first_editions(district))
  (cents, copies) = least_without_shipping(district)
  expect bill == Bill { cents, copies }
  expect bill_for(district, editions) == (cents, copies)
}

test "it finds the lowest bill, and editions that come to it" (
  seed: u32,
  editions: EditionCount,
  choices: FewChoices,
) {
  expect_lowest_bill(with_more_students(settled_district(seed, 3, editions, choices), seed))
}

test "it does so for 12 classes with a choice, whatever other classes the school has" {
  seed = u32(each(0..10))
  expect_lowest_bill(with_more_students(settled_district(seed, 2, 3, 12), seed))
}

// There are about 10^15 choices for each school.
test "it finds an exact fit among 40 editions" {
  district = settled_district(1, 2, 40, 12)
  Unshipped { editions, bill } = improve(district, first_editions(district))
  expect bill == Bill {}
  expect bill_for(district, editions) == (0, 0)
}

test "a larger school gets editions that are no worse, and the bill that they come to" (
  seed: u32,
  choices: ManyChoices,
) {
  set_time_limit(120s)
  district = with_more_students(settled_district(seed, 1, 3, choices), seed)
  Unshipped { editions, bill } = improve(district, first_editions(district))
  expect bill_for(district, editions) == (bill.cents, bill.copies)
  expect bill_for(district, editions) <= bill_for(district, first_editions(district))
}
