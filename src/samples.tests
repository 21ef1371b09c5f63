// Districts for the other modules' tests.
import ./district { Class, District, Edition }
import ./plan { Batch, Delivery, Source }

// North has spare copies of the old edition, and South is short of the new one.
pub fn two_schools() -> District {
  District {
    schools: ["North", "South"],
    editions: [Edition { name: "old", price: 3000 }, Edition { name: "new", price: 9000 }],
    classes: [
      Class { name: "Ames", school: 0, students: 10, accepts: [0, 1] },
      Class { name: "Bell", school: 1, students: 8, accepts: [1] },
    ],
    owned: [[14, 5], [0, 2]],
    usable: [[12, 5], [0, 2]],
    transfer_prices: [[0, 100], [150, 0]],
  }
}

pub fn deliver(class: Size, edition: Size, source: Source, copies: Batch) -> Delivery {
  Delivery { class, edition, source, copies }
}

// The cheapest plan for `two_schools`.
pub fn good_plan() -> List<Delivery> {
  [
    deliver(0, 0, :school(0), 10),
    deliver(1, 1, :school(1), 2),
    deliver(1, 1, :school(0), 5),
    deliver(1, 1, :bought, 1),
  ]
}
