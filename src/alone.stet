// Chooses the editions on which each school spends the least if it goes it alone, and buys all that
// it lacks. Unlike the annealing, it can't miss an exact fit.
part proofs/alone

import ./bundles { Merger }
import ./district { Class, District }
import ./rules

// The time triples with each class that's chosen for at once.
const most_in_group = 12

// What has to be bought. Of two bills that cost the same, the one for fewer copies is lower.
pub data Bill { cents: Size = 0, copies: Size = 0 }

fn Bill.plus(self, other: Bill) -> Bill {
  Bill { cents: @cents + other.cents, copies: @copies + other.copies }
}

fn Bill.is_below(self, other: Bill) -> Bool {
  @cents < other.cents or (@cents == other.cents and @copies < other.copies)
}

// A way for the district to go without shipping: an edition for each class, and what the schools
// then have to buy.
pub data Unshipped { editions: List<Size>, bill: Bill }

// Whether every school can supply itself. If it's true of the whole district, no book may move.
pub fn Unshipped.lacks_nothing(self) -> Bool { @bill.copies == 0 }

// Improves an accepted edition for each class. No school could then have a lower bill, unless it
// has too many classes to be sure of.
pub fn improve(district: District, take editions: List<Size>) -> Unshipped {
  claim every choice: List<Size> {
    if rules.is_counted(district, choice, result.editions) {
      result.bill.cents <= rules.cost_without_shipping(district, choice)
        and if rules.supplies_every_school(district, choice) { result.lacks_nothing() }
    }
  }

  var total = Bill {}
  for school in 0..district.schools.size {
    invariant every choice: List<Size> {
      if rules.is_accepted(district, choice)
          and agrees_at_large_schools(district, choice, editions, 0, school) {
        total.cents <= range_list(0, school).sum(done => rules.cost_alone(district, choice, done))
          and if every done in 0..school { rules.lacks_nothing(district, choice, done) } {
            total.copies == 0
          }
      }
    }

    total = total.plus(improve_school(district, school, edit editions))
  }

  Unshipped { editions, bill: total }
}

// The same, if the classes that have one leader have to share an edition.
pub fn improve_together(district: District, leaders: [Size], editions: [Size]) -> Unshipped {
  claim bundles.editions_follow(result.editions, leaders)

  merger = Merger(district, leaders)
  bundled = improve(merger.merged, merger.by_bundle(editions))
  Unshipped { editions: merger.by_class(bundled.editions), bill: bundled.bill }
}

pub fn is_accepted(district: District, editions: [Size]) -> Bool {
  claim result == rules.is_accepted(district, editions)

  editions.size == district.classes.size
    and every at, class in district.classes { class.accepts.has(editions[at]) }
}

fn improve_school(district: District, school: Size, edit editions: [Size]) -> Bill {
  claim every at, class in district.classes {
    if class.school != school { editions.get(at) == (old editions).get(at) }
  }

  claim every choice: List<Size> {
    if rules.is_accepted(district, choice)
        and agrees_at_large_schools(district, choice, editions, school, school + 1) {
      result.cents <= rules.cost_alone(district, choice, school)
        and if rules.lacks_nothing(district, choice, school) { result.copies == 0 }
    }
  }

  (open, stock) = open_classes_and_stock(district, school)
  if open.size <= most_in_group { return improve_group(district, open, stock, edit editions) }

  // Once its editions are found, it's billed as though none of its classes had a choice.
  improve_large_school(district, open, stock, edit editions)
  left = left_after(district, open, stock, editions)
  spec found = editions
  prove every choice: List<Size> {
    if agrees_at_large_schools(district, choice, found, school, school + 1) {
      every edition in 0..district.editions.size {
        lacking(district, [], left, choice, edition)
          == lacking(district, open, stock, choice, edition)
      }
    }
  }

  improve_group(district, [], left, edit editions)
}

// A school's classes that have a choice, and the copies of each edition that its other classes
// leave for them. That's negative if the others are short themselves.
fn open_classes_and_stock(district: District, school: Size) -> (List<Size>, List<Int>) {
  claim result.0.size == rules.classes_with_a_choice(district, school)
  claim result.1.size == district.editions.size
  claim every class in result.0 { district.classes.get(class)?.school == school }
  claim every choice: List<Size> {
    every edition in 0..district.editions.size {
      if rules.is_accepted(district, choice) {
        lacking(district, result.0, result.1, choice, edition)
          == rules.copies_lacking(district, choice, school, edition)
      }
    }
  }

  var open = List<Size>(), stock = district.usable[school].map(copies => Int(copies))
  for at, class in district.classes {
    invariant every choice: List<Size> {
      every edition in 0..district.editions.size {
        if rules.is_accepted(district, choice) {
          taken(district, open, choice, edition) - stock[edition] + district.usable[school][edition]
            == range_list(0, at)
              .sum(done => rules.copies_chosen(district, choice, done, school, edition))
        }
      }
    }

    if class.school != school { continue }
    if class.has_a_choice() { open.push(at) } else { stock[class.accepts[0]] -= class.students }
  }

  (open, stock)
}

// Takes one group of classes at a time, while the rest keep their editions. The groups overlap, so
// that each class is tried in two. This often finds the lowest bill, but may not.
fn improve_large_school(district: District, open: [Size], stock: [Int], edit editions: [Size]) {
  claim differ_only_in(open, editions, old editions)

  for start in 0..open.size by most_in_group / 2 {
    turned = open[start..] + open[..start]
    left = left_after(district, turned[most_in_group..], stock, editions)
    _ = improve_group(district, turned[..most_in_group], left, edit editions)
  }
}

fn left_after(district: District, classes: [Size], stock: [Int], editions: [Size]) -> List<Int> {
  claim result.size == stock.size and every edition, copies in result {
    copies == stock[edition] - taken(district, classes, editions, edition)
  }

  var left = copy stock
  for class in classes { left[editions[class]] -= district.classes[class].students }
  left
}

// Gives a group of classes the editions with the lowest bill, and returns that.
//
// It hands out one edition after another, and keeps the lowest bill for each set of classes that
// have been served so far. So the time only grows in step with the number of editions.
fn improve_group(district: District, group: [Size], stock: [Int], edit editions: [Size]) -> Bill {
  require group.all(class => class < district.classes.size)
  claim differ_only_in(group, editions, old editions)
  claim every choice: List<Size> {
    if rules.is_accepted(district, choice) {
      is_as_low(result, district, group, stock, choice, district.editions.size)
    }
  }

  if left_after(district, group, stock, editions).all(copies => copies >= 0) { return Bill {} }

  var stages = List<Stage>(), latest: Stage = List.filled(1 << group.size, none)
  latest[0] = Way { bill: Bill {}, served_before: 0 }
  for edition in 0..district.editions.size {
    // Whatever a choice does with the earlier editions, the latest stage does as well.
    invariant every choice: List<Size> {
      if rules.is_accepted(district, choice) {
        matches(latest, district, group, stock, choice, edition)
      }
    }

    takers = group.map(class => Taker(district.classes[class], edition))
    round = Round { district, group, stock, edition, takers }
    var next: Stage = List.filled(latest.size, none)
    round.hand_out(0, 0, 0, 0, latest, edit next)
    stages.push(next)
    latest = next
  }

  // Every choice ends with the whole group served, which is the last set.
  prove every choice: List<Size> {
    if rules.is_accepted(district, choice) {
      served_by(group, group.size, choice, district.editions.size) == latest.size - 1
    }
  } by {
    all_are_served(district, group, group.size, choice)
  }

  var served = latest.size - 1
  bill = way_to(latest, served).bill
  for edition, stage in reverse stages {
    before = way_to(stage, served).served_before
    for at, class in reverse group {
      if ((served - before) >> (group.size - 1 - at)) & 1 == 1 { editions[class] = edition }
    }

    served = before
  }

  bill
}

// The best way that's known to serve each set of classes with the editions so far. A set is a
// number with one bit for each class of the group, and the first class has the highest.
type Stage = List<Way?>

data Way { bill: Bill, served_before: Int }

fn way_to(stage: Stage, served: Int) -> Way {
  stage[served] else panic("every class accepts some edition")
}

// The handing out of one edition.
type Round {
  district: read District,
  group: [Size],
  stock: [Int],
  edition: Size,
  takers: List<Taker>,
}
  claim @takers.size == @group.size
    and every at, class in @group { is_taker(@takers[at], @district, class, @edition) }

// Whether a class accepts an edition that comes before this one, this one, and one after it.
data Taker { earlier: Bool, now: Bool, later: Bool }

fn Taker.new(class: Class, edition: Size) -> Taker {
  Taker {
    earlier: class.accepts.any(other => other < edition),
    now: class.accepts.has(edition),
    later: class.accepts.any(other => other > edition),
  }
}

// Tries each class from `at` on as served earlier, now or later. Of the classes ahead of it, one
// set was served `before` this round and another is `after` it, which takes `wanted` copies.
fn Round.hand_out(
  self,
  at: Size,
  before: Int,
  after: Int,
  wanted: Int,
  last: Stage,
  edit next: Stage,
) {
  require at <= @group.size
  claim next.size == (old next).size

  // No way is lost, and one is found for every choice that begins like this.
  claim every choice: List<Size> {
    if matches(old next, @district, @group, @stock, choice, @edition + 1) {
      matches(next, @district, @group, @stock, choice, @edition + 1)
    }
  }

  claim every choice: List<Size> {
    if rules.is_accepted(@district, choice)
        and matches(last, @district, @group, @stock, choice, @edition)
        and before == served_by(@group, at, choice, @edition)
        and after == served_by(@group, at, choice, @edition + 1)
        and wanted == taken(@district, @group[..at], choice, @edition) {
      matches(next, @district, @group, @stock, choice, @edition + 1)
    }
  }

  taker = @takers.get(at) else {
    copies = max(wanted - @stock[@edition], 0)
    cents = copies * @district.editions[@edition].price
    bill = way_to(last, before).bill.plus(Bill { cents, copies })
    if next[after] is some(known) and not bill.is_below(known.bill) { return }
    next[after] = Way { bill, served_before: before }
    return
  }

  if taker.earlier {
    @hand_out(at + 1, 2 * before + 1, 2 * after + 1, wanted, last, edit next)
  }

  if taker.now {
    students = @district.classes[@group[at]].students
    @hand_out(at + 1, 2 * before, 2 * after + 1, wanted + students, last, edit next)
  }

  if taker.later {
    @hand_out(at + 1, 2 * before, 2 * after, wanted, last, edit next)
  }
}
