import ./district { Class }
import ./samples { deliver, good_plan, two_schools }

expect class_sets(two_schools(), good_plan())
  == [ClassSet { edition: 0, copies: 10 }, ClassSet { edition: 1, copies: 8 }]

test "copies for two classes at one school are packed together" {
  var classes = two_schools().classes
  classes.push(Class { name: "Cole", school: 1, students: 1, accepts: [1] })
  deliveries = [
    deliver(1, 1, :school(0), 4),
    deliver(0, 0, :school(0), 10),
    deliver(2, 1, :school(0), 1),
  ]
  expect parcels_from(District { ..two_schools(), classes }, deliveries, :school(0))
    == [Parcel { receiver: 1, edition: 1, copies: 5 }]
}
