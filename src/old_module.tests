// These tests call the real Python, except where `answer_next` stands in for it.
import ./district { survey }
import ./samples { deliver }

const riverside: [u8] = embed "../examples/riverside.json"

fn old_plan_for(source: [u8]) -> List<Delivery> {
  listed = inventory.read(source)
  old_plan(listed, survey(listed))
}

test "the largest shortage is filled first, from whatever is spare" {
  expect old_plan_for(riverside) == [
    // Each class first takes what its own school has.
    deliver(0, 0, :school(0), 28),
    deliver(1, 1, :school(0), 22),
    deliver(2, 2, :school(1), 9),
    deliver(3, 0, :school(1), 20),
    deliver(4, 2, :school(2), 19),
    // Fong is 21 short, and no 2022 is spare.
    deliver(2, 1, :school(1), 18),
    deliver(2, 0, :school(0), 3),
    // Hill is 8 short, Gupta 6 and Evans 2.
    deliver(4, 0, :school(2), 6),
    deliver(4, 1, :school(2), 2),
    deliver(3, 0, :school(0), 3),
    deliver(3, 1, :school(2), 3),
    deliver(1, 1, :school(2), 2),
  ]
}

test "the old module buys once nothing is spare" {
  // The district has 142 usable copies, and now 200 students.
  deliveries = old_plan_for(riverside.replace(`"students": 30`, `"students": 95`))
  expect deliveries.filter(delivery => delivery.source is :bought).sum(delivery => delivery.copies)
    == 58
}

test "a plan for a class that doesn't exist is refused" {
  OldModule.fill_shortages.answer_next([deliver(5, 0, :bought, 1)])
  expect old_plan_for(riverside) fails WrongAnswer { .. }
}
