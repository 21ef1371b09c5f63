// The terms and lemmas behind floor.height's claim.
part of floor

spec fn cell<T: Exact>(grid: [List<T>], row: Int, column: Int) -> T? {
  (try grid.get(row)).get(column)
}

spec fn rent_at(rents: Rents, school: Int, edition: Int) -> Int {
  claim result >= 0

  row = rents.by_school.get(school) else return 0
  row.get(edition) else 0
}

spec fn rent_of(rents: Rents, source: Source, edition: Int) -> Int {
  if source is :school(school) { rent_at(rents, school, edition) } else { 0 }
}

// What a source asks of a school for one copy.
spec fn offer(district: District, rents: Rents, edition: Int, source: Source, school: Int) -> Int {
  rents.scale * rules.price(district, edition, source, school) + rent_of(rents, source, edition)
}

spec fn offer_taken(district: District, rents: Rents, delivery: Delivery) -> Int {
  rents.scale * rules.price_of(district, delivery)
    + rent_of(rents, delivery.source, delivery.edition)
}

// Neither the seller nor any of the first `senders` schools makes a cheaper offer than these.
spec fn are_least(
  offers: [Int],
  district: District,
  rents: Rents,
  school: Int,
  senders: Size,
) -> Bool {
  offers.size == district.editions.size and every edition, least in offers {
    0 <= least <= offer(district, rents, edition, :bought, school) and every sender in 0..senders {
      least <= offer(district, rents, edition, :school(sender), school)
    }
  }
}

// What the plan pays for the first `count` classes, rent included.
spec fn paid(district: District, plan: [Delivery], rents: Rents, count: Int) -> Int {
  plan.sum(delivery => {
    if delivery.class < count {
      delivery.copies * offer_taken(district, rents, delivery)
    } else {
      0
    }
  })
}

// What a school's usable copies of the first `count` editions would earn.
spec fn school_rent(district: District, rents: Rents, school: Int, count: Int) -> Int {
  if count <= 0 { return 0 }
  copies = cell(district.usable, school, count - 1) else 0
  school_rent(district, rents, school, count - 1) + copies * rent_at(rents, school, count - 1)
}

// What the first `count` schools' usable copies would earn.
spec fn all_rent(district: District, rents: Rents, count: Int) -> Int {
  if count <= 0 { return 0 }
  all_rent(district, rents, count - 1)
    + school_rent(district, rents, count - 1, district.editions.size)
}

// The rent that the plan pays to the schools before this one, and to this one for earlier editions.
spec fn rent_before(plan: [Delivery], rents: Rents, school: Int, edition: Int) -> Int {
  plan.sum(delivery => {
    if delivery.source is :school(giver)
        and (giver < school or (giver == school and delivery.edition < edition)) {
      delivery.copies * rent_at(rents, giver, delivery.edition)
    } else {
      0
    }
  })
}

proof fn class_pays_at_least(
  district: District,
  plan: [Delivery],
  rents: Rents,
  class: Int,
  least: Int,
) {
  require every delivery in plan {
    if delivery.class == class { least <= offer_taken(district, rents, delivery) }
  }

  claim paid(district, plan, rents, class) + rules.copies_for(plan, class) * least
    <= paid(district, plan, rents, class + 1)

  if not plan.is_empty() {
    class_pays_at_least(district, plan[..plan.size - 1], rents, class, least)
  }
}

proof fn rent_for_one_stock(plan: [Delivery], rents: Rents, school: Int, edition: Int) {
  claim rent_before(plan, rents, school, edition + 1)
    == rent_before(plan, rents, school, edition)
      + rules.copies_from(plan, school, edition) * rent_at(rents, school, edition)

  if not plan.is_empty() {
    rent_for_one_stock(plan[..plan.size - 1], rents, school, edition)
  }
}

proof fn rent_to_one_school(
  district: District,
  plan: [Delivery],
  rents: Rents,
  school: Int,
  count: Int,
) {
  require rules.no_school_is_overdrawn(district, plan)
  require 0 <= school < district.schools.size, 0 <= count <= district.editions.size
  claim rent_before(plan, rents, school, count)
    <= rent_before(plan, rents, school, 0) + school_rent(district, rents, school, count)

  if count > 0 {
    rent_to_one_school(district, plan, rents, school, count - 1)
    rent_for_one_stock(plan, rents, school, count - 1)
  }
}

proof fn rent_to_schools(district: District, plan: [Delivery], rents: Rents, count: Int) {
  require rules.fits(district, plan), rules.no_school_is_overdrawn(district, plan)
  require 0 <= count <= district.schools.size
  claim rent_before(plan, rents, count, 0) <= all_rent(district, rents, count)

  if count > 0 {
    rent_to_schools(district, plan, rents, count - 1)
    rent_to_one_school(district, plan, rents, count - 1, district.editions.size)
  }
}

proof fn paid_is_cost_and_rent(district: District, plan: [Delivery], rents: Rents) {
  require rules.fits(district, plan)
  claim paid(district, plan, rents, district.classes.size)
    == rents.scale * rules.cost_by_copy(district, plan)
      + rent_before(plan, rents, district.schools.size, 0)

  if not plan.is_empty() {
    paid_is_cost_and_rent(district, plan[..plan.size - 1], rents)
  }
}

proof fn pays_cost_and_rent(district: District, plan: [Delivery], rents: Rents) {
  require rules.is_valid(district, plan)
  claim paid(district, plan, rents, district.classes.size)
    <= rents.scale * rules.cost_by_copy(district, plan)
      + all_rent(district, rents, district.schools.size)

  paid_is_cost_and_rent(district, plan, rents)
  rent_to_schools(district, plan, rents, district.schools.size)
}
