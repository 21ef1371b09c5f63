import ./samples { one_each, with_trip_charge }

// Each class has one student. School 1 is short, and 3 has no classes. Only 4 has a copy to spare.
fn six_schools() -> District {
  stock: List<List<Size>> = [[1, 0], [0, 0], [1, 0], [0, 5], [1, 1], [2, 0]]
  District {
    ..one_each([]),
    schools: List.filled_by(6, school => "{school}"),
    classes: [0, 1, 2, 4, 5, 5].map(school => Class {
      name: "",
      school,
      students: 1,
      accepts: [0, 1],
    }),
    owned: stock,
    usable: stock,
    transfer_prices: List.filled_by(
      6,
      one => List.filled_by(6, other => Size((one - other).abs())),
    ),
  }
}

// The remainders that are worth searching, if each class has the first edition.
fn districts_from(whole: District) -> List<District> {
  editions = List.filled(whole.classes.size, Size(0))
  worth_searching(whole, editions).map(each => each.as_district())
}

test "the remainders take in the schools that aren't settled, then spare copies, then neighbors" {
  districts = districts_from(six_schools())
  expect districts.map(each => each.schools.join("")) == ["13", "134", "01234"]
  expect districts.map(each => each.classes.map(class => class.school)) == [[0], [0], [0, 1, 2]]
  expect districts[1].usable == [[0, 0], [0, 5], [0, 1]]
  expect districts[1].transfer_prices == [[0, 2, 3], [2, 0, 1], [3, 1, 0]]
}

test "a remainder's outline is put back among the settled schools' editions" {
  district = with_trip_charge(six_schools(), 100)
  editions: List<Size> = [0, 0, 0, 1, 0, 0]
  remainders = worth_searching(district, editions)
  expect remainders[0].put_back(Outline { editions: [1], trips: [(0, 1)] })
    == Outline { editions: [0, 1, 0, 1, 0, 0], trips: [(1, 3)] }
}

test "where books are plentiful, only a small remainder is worth a search" {
  stock = six_schools().usable.map(row => row.map(copies => Size(2 * copies)))
  district = District { ..six_schools(), owned: stock, usable: stock }
  expect districts_from(district).map(each => each.schools.join("")) == ["13"]
}
