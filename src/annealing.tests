import ./draft { Draft }
import ./exhaustive
import ./plan
import ./samples { first_editions, random_district }

fn annealed(district: District, budget: Int) -> Draft {
  var drafted = draft.of(district, first_editions(district))
  improve(district, edit drafted, budget)
  drafted
}

type ClassCount = Int where 0 <= it <= 20

test "a short run leaves a valid plan that's no worse" (
  seed: u32,
  classes: ClassCount,
  budget: u16,
) {
  district = random_district(seed, 4, classes)
  drafted = annealed(district, budget)
  expect plan.faults(district, drafted.deliveries()) == []
  expect drafted.weight() <= annealed(district, 0).weight()
}

test "it finds the best plan for these small districts" {
  district = random_district(each(0..20), 4, 14)
  var drafted = annealed(district, 3_000_000)
  found = drafted.weight()
  expect exhaustive.improve(edit drafted, 1_000_000_000)
  expect found == drafted.weight()
}

// The stock is exactly what one hidden choice needs, so the best plan weighs nothing. A district of
// this size is beyond the exhaustive search, and annealing doesn't promise to find that very plan.
test "it gets 95% of the way to a hidden plan, with no copy to spare" {
  set_time_limit(120s)
  var district = random_district(each(0..3), 20, 80)
  var stock = List.filled(20, List.filled(3, Size(0)))
  for class in district.classes {
    stock[class.school][class.accepts[class.accepts.size - 1]] += class.students
  }

  district = District { ..district, owned: stock, usable: stock }
  expect annealed(district, 100_000_000).weight() * 20 < annealed(district, 0).weight()
}
