import ./district { Class }
import ./samples { two_schools, with_trip_charge }

// Each teacher has two classes at North, which has just the books for those of 20 to have the old
// edition and the others the new. South has plenty of the old, for $1.50 a copy.
fn beside_a_store(sizes: List<Size>) -> District {
  classes = sizes.flat_map(size => {
    class = Class { name: "class", school: 0, students: 20, accepts: [0], teacher: "{size}" }
    [class, Class { ..class, students: size, accepts: [0, 1] }].map(each => copy each)
  })

  stock: List<List<Size>> = [[20 * sizes.size, sizes.sum()], [500, 0]]
  District { ..two_schools(), classes, owned: stock, usable: stock }
}

test "joining takes the cheapest teachers first, and splitting the dearest" {
  sizes: List<Size> = [4, 9, 2, 7]
  plain = beside_a_store(sizes)
  (district, charge) = each((plain, 0), (with_trip_charge(plain, 500), 500))
  (aim, second_edition) = each((Aim.join, Size(1)), (Aim.split, Size(0)))
  (room, expected) = each((900, (900, [9, 7])), (899, (300, [4, 9, 7])), (3300, (3300, [])))

  editions = List.filled_by(8, class => if class % 2 == 0 { Size(0) } else { second_edition })
  start = Outline { editions, trips: if charge > 0 { [(0, 1)] } else { [] } }
  found = run(district, teachers.leaders(district), :cents(charge + room), start, aim)
  split = teachers.split_by(district, found).map(class => sizes[class / 2])
  expect (plan.cost(district, found).total() - charge, split) == expected
}
