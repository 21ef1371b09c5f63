import ./district { Class, Edition }
import ./plan
import ./samples { first_outline, random_district, with_trip_charge, with_trip_charges }
import ./second_solver { best_score_with_trips }

fn cost_after(district: District, budget: Int) -> Int {
  outline = improve(district, first_outline(district), budget)
  deliveries = routing.without_losses(district, outline).deliveries()
  expect plan.faults(district, deliveries) == []
  plan.cost(district, deliveries).total()
}

type SchoolCount = Int where 1 <= it <= 8
type ClassCount = Int where 0 <= it <= 20

test "a short run leaves a valid plan that's no worse" (
  seed: u32,
  schools: SchoolCount,
  classes: ClassCount,
  budget: u16,
) {
  district = with_trip_charges(random_district(seed, schools, classes), seed)
  expect cost_after(district, 10 * Int(budget)) <= cost_after(district, 0)
}

// Annealing doesn't promise the very best plan, and now and then settles on one that's near it.
test "it gets 90% of the way to the best plan for these small districts" {
  set_time_limit(120s)
  district = with_trip_charge(random_district(each(0..10), 4, 10), 20)
  (least, _) = best_score_with_trips(district)
  expect (cost_after(district, 10_000_000) - least) * 10 <= cost_after(district, 0) - least
}

// School 0 has every book, and is the farthest school from all the others.
test "a distant warehouse is found" {
  var stock = List.filled(60, List.filled(1, Size(0)))
  stock[0][0] = 59 * 20
  district = District {
    schools: List.filled_by(60, school => "school {school}"),
    editions: [Edition { name: "only", price: 5000 }],
    classes: List.filled_by(59, at => Class {
      name: "class",
      school: at + 1,
      students: 20,
      accepts: [0],
    }),
    owned: stock,
    usable: stock,
    transfer_prices: List.filled_by(
      60,
      sender => List.filled(60, Size(if sender == 0 { 300 } else { 50 })),
    ),
  }

  expect cost_after(with_trip_charge(district, 2500), 20_000_000) == 59 * (2500 + 20 * 300)
}
