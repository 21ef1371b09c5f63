// The terms and lemmas behind alone.improve's claims. A choice has an edition for each class of the
// district, as in rules.stet.
part of alone

// At each large school in `from..to`, the choice has the editions that were found.
spec fn agrees_at_large_schools(
  district: District,
  choice: [Size],
  found: [Size],
  from: Int,
  to: Int,
) -> Bool {
  every at, class in district.classes {
    if from <= class.school < to and rules.is_large(district, class.school) {
      found.get(at) == choice.get(at)
    }
  }
}

spec fn differ_only_in(group: [Size], one: [Size], other: [Size]) -> Bool {
  every class: Size { group.has(class) or one.get(class) == other.get(class) }
}

spec fn students_with(district: District, choice: [Size], class: Int, edition: Int) -> Int {
  wanted = district.classes.get(class) else return 0
  chosen = choice.get(class) else return 0
  if chosen == edition { wanted.students } else { 0 }
}

// The copies of an edition that these classes take.
spec fn taken(district: District, classes: [Size], choice: [Size], edition: Int) -> Int {
  classes.sum(class => students_with(district, choice, class, edition))
}

spec fn lacking(
  district: District,
  group: [Size],
  stock: [Int],
  choice: [Size],
  edition: Int,
) -> Int {
  max(taken(district, group, choice, edition) - (stock.get(edition) else 0), 0)
}

// What a group spends on the first `count` editions.
spec fn spent(district: District, group: [Size], stock: [Int], choice: [Size], count: Int) -> Int {
  claim result >= 0

  if count <= 0 { return 0 }
  price = district.editions.get(count - 1)?.price else 0
  spent(district, group, stock, choice, count - 1)
    + lacking(district, group, stock, choice, count - 1) * price
}

// The bill is no higher than the group's for the first `count` editions of this choice.
spec fn is_as_low(
  bill: Bill,
  district: District,
  group: [Size],
  stock: [Int],
  choice: [Size],
  count: Int,
) -> Bool {
  bill.cents <= spent(district, group, stock, choice, count)
    and if every edition in 0..count { lacking(district, group, stock, choice, edition) == 0 } {
      bill.cents == 0 and bill.copies == 0
    }
}

// Of the group's first `size` classes, the set that has one of the first `count` editions.
spec fn served_by(group: [Size], size: Int, choice: [Size], count: Int) -> Int {
  claim if count <= 0 { result == 0 }

  class = group.get(size - 1) else return 0
  is_served = choice.get(class) is some(edition) and edition < count
  2 * served_by(group, size - 1, choice, count) + if is_served { 1 } else { 0 }
}

// The stage has a way to serve the same set as the first `count` editions of this choice do, with a
// bill that's as low.
spec fn matches(
  stage: [Way?],
  district: District,
  group: [Size],
  stock: [Int],
  choice: [Size],
  count: Int,
) -> Bool {
  stage.get(served_by(group, group.size, choice, count)) is some(some(way))
    and is_as_low(way.bill, district, group, stock, choice, count)
}

spec fn is_taker(taker: Taker, district: District, class: Int, edition: Int) -> Bool {
  district.classes.get(class) is some(wanted) and every accepted in wanted.accepts {
    if accepted < edition {
      taker.earlier
    } else if accepted == edition {
      taker.now
    } else {
      taker.later
    }
  }
}

proof fn all_are_served(district: District, group: [Size], size: Size, choice: [Size]) {
  require rules.is_accepted(district, choice), size <= group.size
  require every class in group { class < district.classes.size }
  claim served_by(group, size, choice, district.editions.size) == (1 << size) - 1

  if size > 0 { all_are_served(district, group, size - 1, choice) }
}
