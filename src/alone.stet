// Chooses the editions on which each school spends the least if it goes it alone, and buys all that
// it lacks. Unlike the annealing, it can't miss an exact fit.
import ./district { Class, District }

// The time triples with each class that's chosen for at once.
const most_in_group = 12

// What has to be bought. Of two bills that cost the same, the one for fewer copies is lower.
pub data Bill { cents: Int = 0, copies: Int = 0 }

fn Bill.plus(self, other: Bill) -> Bill {
  Bill { cents: @cents + other.cents, copies: @copies + other.copies }
}

fn Bill.is_below(self, other: Bill) -> Bool {
  @cents < other.cents or (@cents == other.cents and @copies < other.copies)
}

// Improves an accepted edition for each class. Returns the district's lowest bill, or none if a
// school has too many classes to be sure of it.
pub fn improve(district: District, edit editions: [Size]) -> Bill? {
  var total: Bill? = Bill {}
  for school in 0..district.schools.size {
    (open, stock) = open_classes_and_stock(district, school)
    if open.size <= most_in_group {
      bill = improve_group(district, open, stock, edit editions)
      total = total.map(sum => sum.plus(bill))
    } else {
      improve_large_school(district, open, stock, edit editions)
      total = none
    }
  }

  total
}

// A school's classes that have a choice, and the copies of each edition that its other classes
// leave for them. That's negative if the others are short themselves.
fn open_classes_and_stock(district: District, school: Size) -> (List<Size>, List<Int>) {
  var open = List<Size>(), stock = district.usable[school].map(copies => Int(copies))
  for at, class in district.classes {
    if class.school != school { continue }
    if class.accepts.size > 1 { open.push(at) } else { stock[class.accepts[0]] -= class.students }
  }

  (open, stock)
}

// Takes one group of classes at a time, while the rest keep their editions. The groups overlap, so
// that each class is tried in two. This often finds the lowest bill, but may not.
fn improve_large_school(district: District, open: [Size], stock: [Int], edit editions: [Size]) {
  for start in 0..open.size by most_in_group / 2 {
    turned = open[start..] + open[..start]
    left = left_after(district, turned[most_in_group..], stock, editions)
    _ = improve_group(district, turned[..most_in_group], left, edit editions)
  }
}

fn left_after(district: District, classes: [Size], stock: [Int], editions: [Size]) -> List<Int> {
  var left = copy stock
  for class in classes { left[editions[class]] -= district.classes[class].students }
  left
}

// Gives a group of classes the editions with the lowest bill, and returns that.
//
// It hands out one edition after another, and keeps the lowest bill for each set of classes that
// have been served so far. So the time only grows in step with the number of editions.
fn improve_group(district: District, group: [Size], stock: [Int], edit editions: [Size]) -> Bill {
  if left_after(district, group, stock, editions).all(copies => copies >= 0) { return Bill {} }

  var stages = List<Stage>(), latest: Stage = List.filled(1 << group.size, none)
  latest[0] = Way { bill: Bill {}, served_before: 0 }
  for edition, listed in district.editions {
    round = Round {
      price: listed.price,
      stock: stock[edition],
      classes: group.map(class => Taker(district.classes[class], edition)),
    }

    var next: Stage = List.filled(latest.size, none)
    round.hand_out(0, 0, 0, 0, latest, edit next)
    stages.push(next)
    latest = next
  }

  var served = latest.size - 1
  bill = way_to(latest, served).bill
  for edition, stage in reverse stages {
    before = way_to(stage, served).served_before
    for at, class in reverse group {
      if ((served - before) >> (group.size - 1 - at)) & 1 == 1 { editions[class] = edition }
    }

    served = before
  }

  bill
}

// The best way that's known to serve each set of classes with the editions so far. A set is a
// number with one bit for each class of the group, and the first class has the highest.
type Stage = List<Way?>

data Way { bill: Bill, served_before: Int }

fn way_to(stage: Stage, served: Int) -> Way {
  stage[served] else panic("every class accepts some edition")
}

// The handing out of one edition.
data Round { price: Size, stock: Int, classes: List<Taker> }

// Whether a class accepts an edition that comes before this one, this one, and one after it.
data Taker { students: Int, earlier: Bool, now: Bool, later: Bool }

fn Taker.new(class: Class, edition: Size) -> Taker {
  Taker {
    students: class.students,
    earlier: class.accepts.any(other => other < edition),
    now: class.accepts.has(edition),
    later: class.accepts.any(other => other > edition),
  }
}

// Tries each class from `at` on as served earlier, now or later. Of the classes ahead of it, one
// set was served `before` this round and another is `after` it, which takes `wanted` copies.
fn Round.hand_out(
  self,
  at: Size,
  before: Int,
  after: Int,
  wanted: Int,
  last: Stage,
  edit next: Stage,
) {
  class = @classes.get(at) else {
    lacking = max(wanted - @stock, 0)
    bill = way_to(last, before).bill.plus(Bill { cents: lacking * @price, copies: lacking })
    if next[after] is some(known) and not bill.is_below(known.bill) { return }
    next[after] = Way { bill, served_before: before }
    return
  }

  if class.earlier {
    @hand_out(at + 1, 2 * before + 1, 2 * after + 1, wanted, last, edit next)
  }

  if class.now {
    @hand_out(at + 1, 2 * before, 2 * after + 1, wanted + class.students, last, edit next)
  }

  if class.later {
    @hand_out(at + 1, 2 * before, 2 * after, wanted, last, edit next)
  }
}
