import ./samples { one_each, random_district, random_valid_plan, with_teachers, with_trip_charges }
import ./teachers

test "a bundle has all its classes' students, and accepts what they all do" {
  var classes = one_each([(0, "Evans"), (0, none), (0, "Evans")]).classes
  classes[2].accepts = [1]
  classes[2].students = 20
  district = District { ..one_each([]), classes }
  merger = Merger(district, [0, 1, 0])
  expect merger.merged.classes.map(bundle => bundle.students) == [21, 1]
  expect merger.merged.classes.map(bundle => copy bundle.accepts) == [[1], [0, 1]]
  expect merger.by_class(merger.by_bundle([0, 0, 1])) == [1, 0, 1]
}

test "a plan for the bundles becomes a valid one for the classes, at the same cost" (seed: u32) {
  district = with_teachers(with_trip_charges(random_district(seed, 3, 12), seed), seed)
  leaders = teachers.leaders(district)
  merger = Merger(district, leaders)
  bundled = random_valid_plan(merger.merged, seed)
  deliveries = merger.share_out(bundled)
  expect plan.faults(district, deliveries) == []
  expect plan.has_one_copy_per_student(district, deliveries)
  expect plan.cost(district, deliveries) == plan.cost(merger.merged, bundled)
  expect not teachers.split_by(district, deliveries)
    .any(first => teachers.joinable(leaders).has(first))
}
