import ./district { Class }
import ./samples { deliver, good_plan, two_schools }

// South has to buy six copies without shipping, and the good plan costs $95.
test "the limit is the cheapest of the rivals and going without shipping" {
  district = two_schools()
  unshipped = alone.improve(district, [0, 1])
  expect Limit(district, [], unshipped) == :cents(54_000)
  expect Limit(district, [good_plan()], unshipped) == :cents(9500)
  expect Limit.cents(9500).allows(district, good_plan())
  expect not Limit.cents(9499).allows(district, good_plan())
}

test "if every school can supply itself, not even a free parcel is allowed" {
  district = District {
    ..two_schools(),
    classes: [Class { name: "Bell", school: 1, students: 2, accepts: [1] }],
    transfer_prices: [[0, 0], [0, 0]],
  }

  limit = Limit(district, [], alone.improve(district, [1]))
  expect limit.allows(district, [deliver(0, 1, :school(1), 2)])
  expect not limit.allows(district, [deliver(0, 1, :school(0), 2)])
}
