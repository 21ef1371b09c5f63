// The terms and lemmas behind Merger.new's claim.
part of bundles

// The students in one bundle, of the first `count` classes.
spec fn students_in(district: District, bundle_of: [Size], bundle: Int, count: Int) -> Int {
  if count <= 0 { return 0 }
  students = district.classes.get(count - 1)?.students else 0
  students_in(district, bundle_of, bundle, count - 1)
    + if bundle_of.get(count - 1) is some(own) and own == bundle { students } else { 0 }
}

// These are the bundles of the classes that `bundle_of` covers.
spec fn are_bundles(bundles: [Class], district: District, bundle_of: [Size]) -> Bool {
  bundle_of.size <= district.classes.size
    and every class, bundle in bundle_of {
      bundle < bundles.size and bundles[bundle].school == district.classes[class].school
    }
    and every at, bundle in bundles {
      bundle.students == students_in(district, bundle_of, at, bundle_of.size)
    }
    and every at, bundle in bundles {
      every edition: Size {
        bundle.accepts.has(edition) or any class, own in bundle_of {
          own == at and not district.classes[class].accepts.has(edition)
        }
      }
    }
}

spec fn is_merger(
  merged: District,
  district: District,
  leaders: [Size],
  bundle_of: [Size],
) -> Bool {
  merged.schools == district.schools
    and merged.editions == district.editions
    and merged.usable == district.usable
    and merged.transfer_prices == district.transfer_prices
    and merged.trip_charges == district.trip_charges
    and bundle_of.size == district.classes.size
    and are_bundles(merged.classes, district, bundle_of)
    and groups_alike(bundle_of, leaders)
}

spec fn groups_alike(bundle_of: [Size], leaders: [Size]) -> Bool {
  bundle_of.size <= leaders.size and every one in 0..bundle_of.size {
    every other in 0..bundle_of.size {
      (bundle_of[one] == bundle_of[other]) == (leaders[one] == leaders[other])
    }
  }
}

// The same deliveries, each made to its class's bundle.
spec fn bundled(plan: [Delivery], bundle_of: [Size]) -> [Delivery] {
  plan.map(delivery => Delivery { ..delivery, class: bundle_of.get(delivery.class) else 0 })
}

// The copies for one bundle, of the first `count` classes.
spec fn copies_in(plan: [Delivery], bundle_of: [Size], bundle: Int, count: Int) -> Int {
  plan.sum(delivery => {
    is_in = delivery.class < count and bundle_of.get(delivery.class) is some(own) and own == bundle
    if is_in { delivery.copies } else { 0 }
  })
}

proof fn bundle_has_enough(
  district: District,
  plan: [Delivery],
  bundle_of: [Size],
  bundle: Int,
  count: Int,
) {
  require rules.every_class_has_enough(district, plan)
  require 0 <= count <= bundle_of.size, bundle_of.size == district.classes.size
  claim copies_in(plan, bundle_of, bundle, count) >= students_in(district, bundle_of, bundle, count)

  if count > 0 {
    bundle_has_enough(district, plan, bundle_of, bundle, count - 1)
  }
}

proof fn stays_valid(
  merged: District,
  district: District,
  leaders: [Size],
  bundle_of: [Size],
  plan: [Delivery],
) {
  require is_merger(merged, district, leaders, bundle_of)
  require rules.is_valid(district, plan), follows(plan, leaders)
  claim rules.is_valid(merged, bundled(plan, bundle_of))

  prove every at, bundle in merged.classes {
    rules.copies_for(bundled(plan, bundle_of), at) >= bundle.students
  } by {
    bundle_has_enough(district, plan, bundle_of, at, bundle_of.size)
  }

  prove rules.no_class_mixes_editions(bundled(plan, bundle_of))
  prove rules.every_teacher_accepts(merged, bundled(plan, bundle_of))
}

proof fn costs_the_same(
  merged: District,
  district: District,
  leaders: [Size],
  bundle_of: [Size],
  plan: [Delivery],
) {
  require is_merger(merged, district, leaders, bundle_of), rules.fits(district, plan)
  claim rules.cost(merged, bundled(plan, bundle_of)) == rules.cost(district, plan)

  prove rules.cost_by_copy(merged, bundled(plan, bundle_of)) == rules.cost_by_copy(district, plan)
  prove every from: Int {
    every to: Int {
      rules.charge_paid(merged, bundled(plan, bundle_of), from, to)
        == rules.charge_paid(district, plan, from, to)
    }
  }

  prove every from: Int {
    rules.cost_of_trips_from(merged, bundled(plan, bundle_of), from)
      == rules.cost_of_trips_from(district, plan, from)
  }
}

proof fn loses_no_plan(
  merged: District,
  district: District,
  leaders: [Size],
  bundle_of: [Size],
  amount: Int,
) {
  require is_merger(merged, district, leaders, bundle_of), rules.no_plan_costs_less(merged, amount)
  claim none_following_costs_less(district, leaders, amount)

  prove every plan: List<Delivery> {
    if rules.is_valid(district, plan) and follows(plan, leaders) {
      rules.cost(district, plan) >= amount
    }
  } by {
    stays_valid(merged, district, leaders, bundle_of, plan)
    costs_the_same(merged, district, leaders, bundle_of, plan)
  }
}
