// A plan is a list of deliveries to classes. This module checks and prices one, whoever made it.
import ./district { District }
import ./rules
import ./trips

pub type Source = school(Size) | bought
pub type Batch = Int where 1 <= it <= 1 << 30  // as for district.Students

// If the source is the class's own school, the copies don't travel.
pub data Delivery { class: Size, edition: Size, source: Source, copies: Batch }

pub type Fault =
  | short(class: Size)
  | mixed(class: Size)
  | not_accepted(class: Size)
  | overdrawn(school: Size, edition: Size)

// Whether the plan only mentions classes, editions and schools that the district has.
pub fn fits(district: District, plan: [Delivery]) -> Bool {
  claim result == rules.fits(district, plan)

  plan.all(delivery => {
    if delivery.source is :school(school) and school >= district.schools.size { return false }
    delivery.class < district.classes.size and delivery.edition < district.editions.size
  })
}

// Every way in which the plan breaks the rules.
pub fn faults(district: District, plan: [Delivery]) -> List<Fault> {
  proved require rules.fits(district, plan)
  claim result.is_empty() == rules.is_valid(district, plan)

  short_classes(district, plan)
    + mixed_classes(district, plan)
    + refusing_classes(district, plan)
    + overdrawn_schools(district, plan)
}

fn short_classes(district: District, plan: [Delivery]) -> List<Fault> {
  claim result.is_empty() == rules.every_class_has_enough(district, plan)

  var found = List<Fault>()
  for class in 0..district.classes.size {
    if copies_for(plan, class) < district.classes[class].students { found.push(:short(class)) }
  }

  found
}

fn mixed_classes(district: District, plan: [Delivery]) -> List<Fault> {
  proved require rules.fits(district, plan)
  claim result.is_empty() == rules.no_class_mixes_editions(plan)

  var found = List<Fault>()
  for class in 0..district.classes.size {
    invariant found.is_empty() == every one in plan {
      every other in plan {
        if one.class == other.class and one.class < class { one.edition == other.edition }
      }
    }

    if is_mixed(plan, class) { found.push(:mixed(class)) }
  }

  found
}

fn is_mixed(plan: [Delivery], class: Size) -> Bool {
  claim result == any one in plan {
    any other in plan {
      one.class == class and other.class == class and one.edition != other.edition
    }
  }

  first = plan.first_where(delivery => delivery.class == class) else return false
  plan.any(delivery => delivery.class == class and delivery.edition != first.edition)
}

fn refusing_classes(district: District, plan: [Delivery]) -> List<Fault> {
  proved require rules.fits(district, plan)
  claim result.is_empty() == rules.every_teacher_accepts(district, plan)

  var found = List<Fault>()
  for delivery in plan {
    if not district.classes[delivery.class].accepts.has(delivery.edition) {
      found.push_unique(:not_accepted(delivery.class))
    }
  }

  found
}

fn overdrawn_schools(district: District, plan: [Delivery]) -> List<Fault> {
  claim result.is_empty() == rules.no_school_is_overdrawn(district, plan)

  var found = List<Fault>()
  for school in 0..district.schools.size {
    for edition in 0..district.editions.size {
      if copies_from(plan, school, edition) > district.usable[school][edition] {
        found.push(:overdrawn(school, edition))
      }
    }
  }

  found
}

pub fn has_one_copy_per_student(district: District, plan: [Delivery]) -> Bool {
  claim result == rules.has_one_copy_per_student(district, plan)

  for at, class in district.classes {
    if copies_for(plan, at) != class.students { return false }
  }

  true
}

pub fn sends_and_buys_nothing(district: District, plan: [Delivery]) -> Bool {
  proved require rules.fits(district, plan)
  claim result == rules.sends_and_buys_nothing(district, plan)

  plan.all(delivery => delivery.source == :school(district.classes[delivery.class].school))
}

// Those that are sent or bought.
pub fn copies_moved(district: District, plan: [Delivery]) -> Int {
  claim if rules.sends_and_buys_nothing(district, plan) { result == 0 }

  plan.sum(delivery => {
    if delivery.source == :school(district.classes[delivery.class].school) {
      0
    } else {
      delivery.copies
    }
  })
}

pub fn copies_for(plan: [Delivery], class: Size) -> Int {
  claim result == rules.copies_for(plan, class)

  var copies = 0
  for delivery in plan {
    if delivery.class == class { copies += delivery.copies }
  }

  copies
}

pub fn copies_from(plan: [Delivery], school: Size, edition: Size) -> Int {
  claim result == rules.copies_from(plan, school, edition)

  var copies = 0
  for delivery in plan {
    if delivery.source == :school(school) and delivery.edition == edition {
      copies += delivery.copies
    }
  }

  copies
}

// What it costs to get one copy of an edition from a source to a school.
pub fn price(district: District, edition: Size, source: Source, school: Size) -> Size {
  claim result == rules.price(district, edition, source, school)

  match source {
    :bought => district.editions[edition].price
    :school(sender) if sender == school => 0
    :school(sender) => district.transfer_prices[sender][school]
  }
}

pub data Cost { shipping: Int = 0, trips: Int = 0, purchases: Int = 0 }

pub fn Cost.total(self) -> Int { @shipping + @trips + @purchases }

pub fn cost(district: District, plan: [Delivery]) -> Cost {
  claim result.shipping + result.purchases == rules.cost_by_copy(district, plan)
  claim result.trips == rules.cost_of_trips(district, plan)
  claim result.purchases == rules.cost_of_purchases(district, plan)
  claim result.shipping + result.trips + result.purchases >= 0

  var bill = Cost {}
  for delivery in plan {
    school = district.classes[delivery.class].school
    amount = delivery.copies * price(district, delivery.edition, delivery.source, school)
    match delivery.source {
      :bought => bill.purchases += amount
      :school(_) => bill.shipping += amount
    }
  }

  if district.trip_charges is not none {
    bill.trips = trips.needed(district, plan).sum(trip => trip.charge)
  }

  bill
}
