import ./samples { first_editions, good_plan, random_district, two_schools }

test "a draft becomes deliveries" {
  district = two_schools()
  var draft = Draft(district)
  draft.choose_all([1, 1])
  draft.choose(0, 0)
  expect draft.deliveries().size == 4
    and good_plan().all(delivery => draft.deliveries().has(delivery))
}

test "a complete draft is a valid plan, with no copy to spare in any class" (seed: u32) {
  district = random_district(seed, 4, 12)
  draft = of(district, first_editions(district))
  deliveries = draft.deliveries()
  expect plan.faults(district, deliveries) == []
  expect deliveries.sum(delivery => delivery.copies) == district.students()
  expect plan.cost(district, deliveries).total()
    == draft.weight() / supply.weight_of_a_cent(district)
}

type ClassOfTwelve = Int where 0 <= it < 12

test "a trade is the same as two changes" (seed: u32, one: ClassOfTwelve, other: ClassOfTwelve) {
  district = random_district(seed, 2, 12)
  var editions = first_editions(district), traded = of(district, editions)
  traded.trade(one, other)
  editions.swap(one, other)
  changed = of(district, editions)
  expect traded.editions == changed.editions and traded.weight() == changed.weight()
}
