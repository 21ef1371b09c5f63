// These tests call the real Python, except where `answer_next` stands in for it.
import ./district { survey }
import ./plan { Source }
import ./samples { deliver, random_inventory }

const riverside: [u8] = embed "../examples/riverside.json"

fn old_plan_for(source: [u8]) -> List<Delivery> {
  listed = inventory.read(source)
  old_plan(listed, survey(listed))
}

test "the largest shortage is filled first, from whatever is spare" {
  expect old_plan_for(riverside) == [
    // Each class first takes what its own school has.
    deliver(0, 0, :school(0), 28),
    deliver(1, 1, :school(0), 22),
    deliver(2, 2, :school(1), 9),
    deliver(3, 0, :school(1), 20),
    deliver(4, 2, :school(2), 19),
    // Fong is 21 short, and no 2022 is spare.
    deliver(2, 1, :school(1), 18),
    deliver(2, 0, :school(0), 3),
    // Hill is 8 short, Gupta 6 and Evans 2.
    deliver(4, 0, :school(2), 6),
    deliver(4, 1, :school(2), 2),
    deliver(3, 0, :school(0), 3),
    deliver(3, 1, :school(2), 3),
    deliver(1, 1, :school(2), 2),
  ]
}

test "the old module buys once nothing is spare" {
  // The district has 142 usable copies, and now 200 students.
  deliveries = old_plan_for(riverside.replace(`"students": 30`, `"students": 95`))
  expect deliveries.filter(delivery => delivery.source is :bought).sum(delivery => delivery.copies)
    == 58
}

test "a plan for a class that doesn't exist is refused" {
  OldModule.fill_shortages.answer_next([deliver(5, 0, :bought, 1)])
  expect old_plan_for(riverside) fails WrongAnswer { .. }
}

data Shelf { school: Size, edition: Size }

// The old stage, one copy at a time and by position. Its ties go to what comes first in the file.
fn plain_old_plan(listed: Inventory, district: District) -> List<Delivery> {
  var shelves = List<Shelf>()
  var spares = List.filled(listed.schools.size, List.filled(listed.editions.size, 0))
  for school, listed_school in listed.schools {
    for stack in listed_school.books {
      if stack.condition is :damaged { continue }
      edition =
        listed.editions.find_where(each => each.name == stack.edition) else panic("it's listed")
      shelves.push_unique(Shelf { school, edition })
      spares[school][edition] += stack.copies
    }
  }

  var deliveries = List<Delivery>(), wanted = List<Size>()
  var shortages = district.classes.map(class => Int(class.students))
  for at, class in district.classes {
    edition = class.accepts.min_by(each => -spares[class.school][each]) else panic("it accepts one")
    wanted.push(edition)
    while shortages[at] > 0 and spares[class.school][edition] > 0 {
      add_copy(edit deliveries, at, edition, :school(class.school))
      spares[class.school][edition] -= 1
      shortages[at] -= 1
    }
  }

  while shortages.find_min_by(shortage => -shortage) is some(at) and shortages[at] > 0 {
    receiver = district.classes[at].school
    for _ in 0..replace(edit shortages[at], 0) {
      stocked = shelves.filter(shelf => spares[shelf.school][shelf.edition] > 0)
      nearest = stocked.min_by(shelf => {
        (shelf.edition != wanted[at], district.transfer_prices[shelf.school][receiver])
      }) else {
        add_copy(edit deliveries, at, wanted[at], :bought)
        continue
      }

      add_copy(edit deliveries, at, nearest.edition, :school(nearest.school))
      spares[nearest.school][nearest.edition] -= 1
    }
  }

  deliveries
}

fn add_copy(edit deliveries: List<Delivery>, class: Size, edition: Size, source: Source) {
  if edit deliveries.last() is some(last) and last == deliver(class, edition, source, last.copies) {
    last.copies += 1
  } else {
    deliveries.push(deliver(class, edition, source, 1))
  }
}

test "the old module's plan is the plain version's" (seed: u32) {
  listed = random_inventory(seed)
  district = survey(listed)
  expect old_plan(listed, district) == plain_old_plan(listed, district)
}
