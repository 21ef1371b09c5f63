// What makes a plan valid, and what it costs, in the words that the claims use. None of this runs.
import ./district { District }
import ./plan { Delivery, Source }

// The plan only mentions classes, editions and schools that the district has.
pub spec fn fits(district: District, plan: [Delivery]) -> Bool {
  every delivery in plan {
    delivery.class < district.classes.size
      and delivery.edition < district.editions.size
      and if delivery.source is :school(school) { school < district.schools.size }
  }
}

pub spec fn copies_for(plan: [Delivery], class: Int) -> Int {
  plan.sum(delivery => if delivery.class == class { delivery.copies } else { 0 })
}

// Counts the copies that go to the school's own classes as well as those that it sends away.
pub spec fn copies_from(plan: [Delivery], school: Int, edition: Int) -> Int {
  plan.sum(delivery => {
    if delivery.source is :school(giver) and giver == school and delivery.edition == edition {
      delivery.copies
    } else {
      0
    }
  })
}

pub spec fn every_class_has_enough(district: District, plan: [Delivery]) -> Bool {
  every class in 0..district.classes.size {
    copies_for(plan, class) >= district.classes[class].students
  }
}

// This is asked of the new plan, but isn't part of being valid. An old plan that hands out spares
// still limits the cost.
pub spec fn has_one_copy_per_student(district: District, plan: [Delivery]) -> Bool {
  every class in 0..district.classes.size {
    copies_for(plan, class) == district.classes[class].students
  }
}

pub spec fn no_class_mixes_editions(plan: [Delivery]) -> Bool {
  every one in plan {
    every other in plan {
      if one.class == other.class { one.edition == other.edition }
    }
  }
}

pub spec fn every_teacher_accepts(district: District, plan: [Delivery]) -> Bool {
  every delivery in plan {
    district.classes.get(delivery.class) is some(class) and class.accepts.has(delivery.edition)
  }
}

pub spec fn no_school_is_overdrawn(district: District, plan: [Delivery]) -> Bool {
  every school in 0..district.schools.size {
    every edition in 0..district.editions.size {
      copies_from(plan, school, edition) <= district.usable[school][edition]
    }
  }
}

pub spec fn is_valid(district: District, plan: [Delivery]) -> Bool {
  fits(district, plan)
    and every_class_has_enough(district, plan)
    and no_class_mixes_editions(plan)
    and every_teacher_accepts(district, plan)
    and no_school_is_overdrawn(district, plan)
}

// A copy that stays at its school is free. So is one that doesn't fit the district, which no valid
// plan has.
pub spec fn price(district: District, edition: Int, source: Source, school: Int) -> Int {
  match source {
    :bought => district.editions.get(edition)?.price else 0
    :school(sender) => {
      if sender == school { return 0 }
      prices = district.transfer_prices.get(sender) else return 0
      prices.get(school) else 0
    }
  }
}

pub spec fn price_of(district: District, delivery: Delivery) -> Int {
  class = district.classes.get(delivery.class) else return 0
  price(district, delivery.edition, delivery.source, class.school)
}

pub spec fn cost(district: District, plan: [Delivery]) -> Int {
  cost_by_copy(district, plan) + cost_of_trips(district, plan)
}

pub spec fn cost_by_copy(district: District, plan: [Delivery]) -> Int {
  plan.sum(delivery => delivery.copies * price_of(district, delivery))
}

pub spec fn no_plan_costs_less(district: District, amount: Int) -> Bool {
  every plan: List<Delivery> {
    if is_valid(district, plan) { cost(district, plan) >= amount }
  }
}

// A *trip* joins two schools, and `from` is the one that comes first in the district.
pub spec fn trip_charge(district: District, from: Int, to: Int) -> Int {
  charges = district.trip_charges else return 0
  row = charges.get(from) else return 0
  row.get(to) else 0
}

pub spec fn is_sent(district: District, delivery: Delivery, sender: Int, receiver: Int) -> Bool {
  delivery.source is :school(giver)
    and district.classes.get(delivery.class) is some(class)
    and giver == sender
    and class.school == receiver
}

pub spec fn is_between(district: District, delivery: Delivery, from: Int, to: Int) -> Bool {
  is_sent(district, delivery, from, to) or is_sent(district, delivery, to, from)
}

pub spec fn needs_trip(district: District, plan: [Delivery], from: Int, to: Int) -> Bool {
  any delivery in plan { is_between(district, delivery, from, to) }
}

// Each pair of schools is charged once, however much travels between them.
pub spec fn cost_of_trips(district: District, plan: [Delivery]) -> Int {
  range_list(0, district.schools.size).sum(from => cost_of_trips_from(district, plan, from))
}

pub spec fn cost_of_trips_from(district: District, plan: [Delivery], from: Int) -> Int {
  range_list(from + 1, district.schools.size).sum(to => charge_paid(district, plan, from, to))
}

pub spec fn charge_paid(district: District, plan: [Delivery], from: Int, to: Int) -> Int {
  if needs_trip(district, plan, from, to) { trip_charge(district, from, to) } else { 0 }
}

// The copies of all editions that one school sends to another.
pub spec fn copies_carried(
  district: District,
  plan: [Delivery],
  sender: Int,
  receiver: Int,
) -> Int {
  plan.sum(delivery => if is_sent(district, delivery, sender, receiver) {
    delivery.copies
  } else {
    0
  })
}

pub spec fn freight_between(district: District, plan: [Delivery], from: Int, to: Int) -> Int {
  plan.sum(delivery => {
    if not is_between(district, delivery, from, to) { return 0 }
    delivery.copies * price_of(district, delivery)
  })
}

// What it would cost to buy the copies that a trip carries.
pub spec fn worth_between(district: District, plan: [Delivery], from: Int, to: Int) -> Int {
  plan.sum(delivery => {
    if not is_between(district, delivery, from, to) { return 0 }
    delivery.copies * (district.editions.get(delivery.edition)?.price else 0)
  })
}

pub spec fn every_trip_pays(district: District, plan: [Delivery]) -> Bool {
  every from in 0..district.schools.size {
    every to in from + 1..district.schools.size {
      charge_paid(district, plan, from, to) + freight_between(district, plan, from, to)
        <= worth_between(district, plan, from, to)
    }
  }
}

// The rest of the cost by the copy is for shipping.
pub spec fn cost_of_purchases(district: District, plan: [Delivery]) -> Int {
  plan.sum(delivery => {
    if delivery.source is :bought { delivery.copies * price_of(district, delivery) } else { 0 }
  })
}

// The copies of an edition that end up in one school's classes, wherever they came from.
pub spec fn copies_at(district: District, plan: [Delivery], school: Int, edition: Int) -> Int {
  plan.sum(delivery => {
    is_here = district.classes.get(delivery.class) is some(class) and class.school == school
    if is_here and delivery.edition == edition { delivery.copies } else { 0 }
  })
}

pub spec fn copies_bought(plan: [Delivery], edition: Int) -> Int {
  plan.sum(delivery => {
    if delivery.source is :bought and delivery.edition == edition { delivery.copies } else { 0 }
  })
}

// The copies of an edition that travel from a source to a school. A school's own copies don't.
pub spec fn copies_in_parcel(
  district: District,
  plan: [Delivery],
  source: Source,
  school: Int,
  edition: Int,
) -> Int {
  plan.sum(delivery => {
    is_to_school = district.classes.get(delivery.class) is some(class) and class.school == school
    if is_to_school and travels_from(district, delivery, source) and delivery.edition == edition {
      delivery.copies
    } else {
      0
    }
  })
}

// The same, to all schools.
pub spec fn copies_sent(district: District, plan: [Delivery], source: Source, edition: Int) -> Int {
  plan.sum(delivery => {
    if travels_from(district, delivery, source) and delivery.edition == edition {
      delivery.copies
    } else {
      0
    }
  })
}

spec fn travels_from(district: District, delivery: Delivery, source: Source) -> Bool {
  delivery.source == source
    and district.classes.get(delivery.class) is some(class)
    and source != :school(class.school)
}

// The district can also *go without shipping*. It chooses an edition for each class, and each
// school buys what it then lacks. Two rules compare a plan with that. They count every choice for
// most schools, but for a large one, only the editions that were `found` for it.
pub spec fn is_no_worse_than_without_shipping(
  district: District,
  plan: [Delivery],
  found: [Size],
) -> Bool {
  is_accepted(district, found) and every choice: List<Size> {
    if is_counted(district, choice, found) {
      cost(district, plan) <= cost_without_shipping(district, choice)
        and if supplies_every_school(district, choice) { sends_and_buys_nothing(district, plan) }
    }
  }
}

pub spec fn is_counted(district: District, choice: [Size], found: [Size]) -> Bool {
  is_accepted(district, choice) and every at, class in district.classes {
    if is_large(district, class.school) { found.get(at) == choice[at] }
  }
}

pub spec fn is_large(district: District, school: Int) -> Bool {
  classes_with_a_choice(district, school) > 12
}

pub spec fn classes_with_a_choice(district: District, school: Int) -> Int {
  district.classes.count(class => class.school == school and class.accepts.size > 1)
}

// A choice has an edition for each class.
pub spec fn is_accepted(district: District, choice: [Size]) -> Bool {
  choice.size == district.classes.size
    and every at, class in district.classes { class.accepts.has(choice[at]) }
}

// How many copies of an edition a choice gives to one class, if that class is at this school.
pub spec fn copies_chosen(
  district: District,
  choice: [Size],
  at: Int,
  school: Int,
  edition: Int,
) -> Int {
  class = district.classes.get(at) else return 0
  chosen = choice.get(at) else return 0
  if class.school == school and chosen == edition { class.students } else { 0 }
}

pub spec fn copies_lacking(district: District, choice: [Size], school: Int, edition: Int) -> Int {
  wanted = range_list(0, district.classes.size)
    .sum(class => copies_chosen(district, choice, class, school, edition))
  shelves = district.usable.get(school) else return wanted
  max(wanted - (shelves.get(edition) else 0), 0)
}

pub spec fn cost_alone(district: District, choice: [Size], school: Int) -> Int {
  range_list(0, district.editions.size).sum(edition => {
    copies_lacking(district, choice, school, edition) * price(district, edition, :bought, school)
  })
}

pub spec fn cost_without_shipping(district: District, choice: [Size]) -> Int {
  range_list(0, district.schools.size).sum(school => cost_alone(district, choice, school))
}

pub spec fn lacks_nothing(district: District, choice: [Size], school: Int) -> Bool {
  every edition in 0..district.editions.size {
    copies_lacking(district, choice, school, edition) == 0
  }
}

pub spec fn supplies_every_school(district: District, choice: [Size]) -> Bool {
  every school in 0..district.schools.size { lacks_nothing(district, choice, school) }
}

pub spec fn sends_and_buys_nothing(district: District, plan: [Delivery]) -> Bool {
  every delivery in plan {
    district.classes.get(delivery.class) is some(class) and delivery.source == :school(class.school)
  }
}

// A class with no teacher doesn't have the same one as any class, even itself.
pub spec fn have_same_teacher(district: District, one: Int, other: Int) -> Bool {
  district.classes.get(one) is some(first)
    and district.classes.get(other) is some(second)
    and first.teacher is not none
    and first.teacher == second.teacher
    and first.school == second.school
}

pub spec fn is_first_class(district: District, class: Int) -> Bool {
  have_same_teacher(district, class, class)
    and every earlier in 0..class { not have_same_teacher(district, earlier, class) }
}

// The teacher of this class gets more than one edition.
pub spec fn is_split(district: District, plan: [Delivery], class: Int) -> Bool {
  any one in plan {
    any other in plan {
      have_same_teacher(district, class, one.class)
        and have_same_teacher(district, class, other.class)
        and one.edition != other.edition
    }
  }
}

// All the classes of this class's teacher accept some one edition.
pub spec fn has_common_edition(district: District, class: Int) -> Bool {
  any edition: Size {
    every at, other in district.classes {
      if have_same_teacher(district, class, at) { other.accepts.has(edition) }
    }
  }
}

// A plan that keeps teachers' classes together gives these two the same edition.
pub spec fn belong_together(district: District, one: Int, other: Int) -> Bool {
  have_same_teacher(district, one, other) and has_common_edition(district, one)
}

pub spec fn has_joinable_teacher(district: District) -> Bool {
  any one in 0..district.classes.size {
    any other in 0..one { belong_together(district, one, other) }
  }
}

pub spec fn keeps_together(district: District, plan: [Delivery]) -> Bool {
  every one in plan {
    every other in plan {
      if belong_together(district, one.class, other.class) { one.edition == other.edition }
    }
  }
}

pub spec fn no_plan_together_costs_less(district: District, amount: Int) -> Bool {
  every plan: List<Delivery> {
    if is_valid(district, plan) and keeps_together(district, plan) {
      cost(district, plan) >= amount
    }
  }
}

// What the report says of a plan that's confirmed.
pub spec fn is_least_cost(district: District, amount: Int) -> Bool {
  if has_joinable_teacher(district) {
    no_plan_together_costs_less(district, amount)
  } else {
    no_plan_costs_less(district, amount)
  }
}
