import ./district { Edition }
import ./samples { buying, one_each, random_district, random_valid_plan, with_teachers }

test "teachers with more than one edition are listed by their first classes" {
  district =
    one_each([(0, "Ortiz"), (0, "Diaz"), (0, "Diaz"), (0, "Fong"), (0, "Ortiz"), (0, "Fong")])
  expect split_by(district, buying([0, 0, 1, 1, 1, 1])) == [0, 1]
  expect split_by(district, buying([0, 1, 1, 1, 0, 1])) == []
}

test "another spelling, another school or no name at all isn't the same teacher" {
  district =
    one_each([(0, "Evans"), (0, "evans"), (0, "Evans "), (1, "Evans"), (0, none), (0, none)])
  expect split_by(district, buying([0, 1, 1, 1, 0, 1])) == []
}

test "it agrees with a map of each teacher's editions" (seed: u32) {
  district = with_teachers(random_district(seed, 3, 14), seed)
  deliveries = random_valid_plan(district, seed)
  var editions = Map<(Size, Text), Set<Size>>()
  for delivery in deliveries {
    class = district.classes[delivery.class]
    if class.teacher is some(name) {
      editions.get_or_insert((class.school, Text(name)), Set()).add(delivery.edition)
    }
  }

  named = split_by(district, deliveries).map(at => {
    (district.classes[at].school, Text(district.classes[at].teacher else "nobody"))
  })

  expect named == editions.keys().filter(teacher => (editions.get(teacher)?.size else 0) > 1)
}

test "a teacher's classes follow the first, if there's an edition that all of them accept" {
  sample =
    one_each([(0, "Ortiz"), (0, "Diaz"), (0, "Ortiz"), (0, "Ortiz"), (0, "Diaz"), (1, "Diaz")])
  var classes = sample.classes
  classes[2].accepts = [1, 2]
  classes[3].accepts = [2, 0]
  classes[4].accepts = [1]
  stock = List.filled(2, List.filled(3, Size(0)))
  editions = sample.editions + [Edition { name: "newest", price: 9900 }]
  district = District { ..sample, editions, classes, owned: stock, usable: stock }
  expect leaders(district) == [0, 1, 2, 3, 1, 5] and joinable(leaders(district)) == [1]
}
