// What the searches need to know of a choice of editions, and how they change one.
import ./district { District }

// An edition for each class, and what that weighs. The lighter of two choices costs less, or else
// costs the same and moves fewer books. Three types keep such a weight up to date:
// - A Sketch's is rough but quick, and leaves out trips.
// - A Draft's is exact, if trips are free.
// - A Routing's is exact for the trips that it has, and includes their charges.
pub trait Choices {
  all(self) -> List<Size>  // by class
  edition_of(self, class: Size) -> Size
  weight(self) -> Int

  // Stands in for the time spent, so that a district gets the same plan on every machine.
  work(self) -> Int

  // Giving a class this edition adds at least this weight, and taking it away saves at most this.
  // The bounds for several changes can be added together.
  marginal_weight(self, class: Size, edition: Size) -> Int

  change(edit self, class: Size, edition: Size)

  // Two classes trade editions.
  trade(edit self, one: Size, other: Size)
}

// If class `one` has the edition `first`, and trades it for class `other`'s `second`, some schools
// want more or fewer copies. This passes each edition, school and change to `change_demand`.
pub fn trade_demand(
  district: District,
  one: Size,
  first: Size,
  other: Size,
  second: Size,
  change_demand: fn(Size, Size, Int),
) {
  (here, there) = (district.classes[one], district.classes[other])
  if here.school != there.school {
    change_demand(first, here.school, -here.students)
    change_demand(second, here.school, here.students)
    change_demand(second, there.school, -there.students)
    return change_demand(first, there.school, there.students)
  }

  // Within a school, only the difference in their sizes has to be shipped.
  difference = here.students - there.students
  (shrinking, growing) = if difference > 0 { (first, second) } else { (second, first) }
  change_demand(shrinking, here.school, -difference.abs())
  change_demand(growing, here.school, difference.abs())
}
