import ./checks { score_of }
import ./samples { first_editions, first_outline, random_district, with_trip_charges }
import ./second_solver { Score, best_score_with_trips }

fn lightest_draft(district: District) -> Draft {
  var lightest = draft.of(district, first_editions(district))
  expect exhaustive.improve(edit lightest, 1_000_000_000)
  lightest
}

fn outline_score(district: District, outline: Outline) -> Score {
  score_of(district, routing.without_losses(district, outline).deliveries())
}

type SchoolCount = Int where 1 <= it <= 4
type ClassCount = Int where 0 <= it <= 8

// It starts from a poor plan, since a good one would hide a wrong bound.
test "it finds the cheapest plan, and of those the one that moves the fewest copies" (
  seed: u32,
  schools: SchoolCount,
  classes: ClassCount,
) {
  set_time_limit(120s)
  district = with_trip_charges(random_district(seed, schools, classes), seed)
  var best = first_outline(district)
  expect improve(lightest_draft(district), edit best, 1_000_000_000) is not none
  expect outline_score(district, best) == best_score_with_trips(district)
}

test "when it runs out of work it says so, and leaves a plan that's no worse" {
  district = samples.with_trip_charge(random_district(1, 8, 16), 20)
  var best = first_outline(district)
  expect improve(lightest_draft(district), edit best, each(0, 100_000, 1_000_000)) is none
  expect outline_score(district, best) <= outline_score(district, first_outline(district))
}
