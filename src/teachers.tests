import ./samples { buying, one_each, random_district, random_valid_plan, with_teachers }

test "teachers with more than one edition are listed by their first classes" {
  district =
    one_each([(0, "Ortiz"), (0, "Diaz"), (0, "Diaz"), (0, "Fong"), (0, "Ortiz"), (0, "Fong")])
  expect split_by(district, buying([0, 0, 1, 1, 1, 1])) == [0, 1]
  expect split_by(district, buying([0, 1, 1, 1, 0, 1])) == []
}

test "another spelling, another school or no name at all isn't the same teacher" {
  district =
    one_each([(0, "Evans"), (0, "evans"), (0, "Evans "), (1, "Evans"), (0, none), (0, none)])
  expect split_by(district, buying([0, 1, 1, 1, 0, 1])) == []
}

test "it agrees with a map of each teacher's editions" (seed: u32) {
  district = with_teachers(random_district(seed, 3, 14), seed)
  deliveries = random_valid_plan(district, seed)
  var editions = Map<(Size, Text), Set<Size>>()
  for delivery in deliveries {
    class = district.classes[delivery.class]
    if class.teacher is some(name) {
      editions.get_or_insert((class.school, Text(name)), Set()).add(delivery.edition)
    }
  }

  named = split_by(district, deliveries).map(at => {
    (district.classes[at].school, Text(district.classes[at].teacher else "nobody"))
  })

  expect named == editions.keys().filter(teacher => (editions.get(teacher)?.size else 0) > 1)
}
