import random
import ./draft
import ./samples { first_editions, random_district }

type SchoolCount = Int where 1 <= it <= 5

// Makes the same random changes and trades to a sketch and a draft. Returns their weights.
fn weights_after_changes(district: District, seed: u32) -> (Int, Int) {
  var rng = random.new(seed), exact = draft.of(district, first_editions(district))
  var rough = Sketch(district, exact.all())
  for _ in 0..10 {
    (class, other) = (rng.below(district.classes.size), rng.below(district.classes.size))
    edition = rng.below(3)
    lower_bound = rough.weight()
      + rough.marginal_weight(class, edition)
      - rough.marginal_weight(class, rough.edition_of(class))
    rough.change(class, edition)
    expect rough.weight() >= lower_bound

    rough.trade(class, other)
    exact.choose(class, edition)
    exact.trade(class, other)
  }

  expect rough.all() == exact.all()
  (rough.weight(), exact.weight())
}

test "a sketch never weighs more than the draft" (seed: u32, schools: SchoolCount) {
  (rough, exact) = weights_after_changes(random_district(seed, schools, 12), seed)
  expect rough <= exact
}

type FlatPrice = Int where 0 <= it <= 25

test "it weighs the same if all transfers have one price" (
  seed: u32,
  schools: SchoolCount,
  price: FlatPrice,
) {
  transfer_prices = List.filled(schools, List.filled(schools, Size(price)))
  district = District { ..random_district(seed, schools, 12), transfer_prices }
  (rough, exact) = weights_after_changes(district, seed)
  expect rough == exact
}
