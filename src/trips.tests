import ./samples {
  deliver, good_plan, random_district, random_valid_plan, two_schools, with_trip_charge,
  with_trip_charges,
}

test "one trip carries every edition, in both directions" {
  plan = [deliver(0, 1, :school(1), 2), deliver(1, 0, :school(0), 3), deliver(1, 1, :school(0), 4)]
  load = Load { out: 7, back: 2, freight: 7 * 100 + 2 * 150, worth: 3 * 3000 + 6 * 9000 }
  expect needed(with_trip_charge(two_schools(), 2500), plan)
    == [Trip { from: 0, to: 1, charge: 2500, load }]
}

test "purchases and a school's own copies need no trip" {
  plan = [deliver(0, 0, :school(0), 10), deliver(1, 1, :bought, 8)]
  expect needed(with_trip_charge(two_schools(), 2500), plan) == []
}

// The good plan sends five copies that are worth $90 each, for $1 each.
test "a trip pays if it costs no more than its books, with their freight" {
  expect all_pay(with_trip_charge(two_schools(), 44_500), good_plan())
  expect not all_pay(with_trip_charge(two_schools(), 44_501), good_plan())
}

test "every parcel is on exactly one trip, and no trip is empty" (seed: u32) {
  district = with_trip_charges(random_district(seed, 6, 12), seed)
  plan = random_valid_plan(district, seed)
  var trips = needed(district, plan)
  expect trips.all(trip => trip.load.out + trip.load.back > 0)
  expect trips.map(trip => (trip.from, trip.to)).is_sorted()

  for delivery in plan {
    :school(sender) = delivery.source else continue
    receiver = district.classes[delivery.class].school
    if sender == receiver { continue }
    ends = (min(sender, receiver), max(sender, receiver))
    expect trips.count(trip => (trip.from, trip.to) == ends) == 1
    for edit trip in trips {
      if (trip.from, trip.to) == (sender, receiver) { trip.load.out -= delivery.copies }
      if (trip.to, trip.from) == (sender, receiver) { trip.load.back -= delivery.copies }
    }
  }

  expect trips.all(trip => trip.load.out == 0 and trip.load.back == 0)
}
