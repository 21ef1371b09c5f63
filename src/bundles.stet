// Merges classes that are to share an edition into one large class, called a *bundle*. A search of
// the merged district then keeps them together, without knowing of teachers.
part proofs/bundles

import ./district { Class, District }
import ./draft
import ./plan { Delivery, Source }
import ./rules

// Classes that have the same leader get the same edition.
pub spec fn follows(plan: [Delivery], leaders: [Size]) -> Bool {
  every one in plan {
    every other in plan {
      if leaders.get(one.class) == leaders.get(other.class) { one.edition == other.edition }
    }
  }
}

// The same, of an edition for each class.
pub spec fn editions_follow(editions: [Size], leaders: [Size]) -> Bool {
  editions.size == leaders.size and every one, leader in leaders {
    every other in 0..leaders.size {
      if leaders[other] == leader { editions[one] == editions[other] }
    }
  }
}

pub spec fn none_following_costs_less(district: District, leaders: [Size], amount: Int) -> Bool {
  every plan: List<Delivery> {
    if rules.is_valid(district, plan) and follows(plan, leaders) {
      rules.cost(district, plan) >= amount
    }
  }
}

pub type Merger {
  original: read District,
  pub readonly merged: District,
  bundle_of: List<Size>,  // by class
}

pub spec fn Merger.is_led_by(self, leaders: [Size]) -> Bool {
  @bundle_of.size == leaders.size and groups_alike(@bundle_of, leaders)
}

// Each class joins its *leader*, which is itself or an earlier class at its school. Those with one
// leader have to accept an edition in common.
pub fn Merger.new(district: District, leaders: [Size]) -> Merger {
  from district
  require leaders.size == district.classes.size,
    leaders.all(leader => leaders.get(leader) == leader)
  require every class, leader in leaders {
    district.classes[leader].school == district.classes[class].school
  }

  claim result.is_led_by(leaders)

  // Merging loses no plan that follows the leaders.
  claim every amount: Int {
    if rules.no_plan_costs_less(result.merged, amount) {
      none_following_costs_less(district, leaders, amount)
    }
  } by {
    loses_no_plan(result.merged, district, leaders, result.bundle_of, amount)
  }

  var classes = List<Class>(), bundle_of = List<Size>()
  for at, class in district.classes {
    invariant bundle_of.size == at and are_bundles(classes, district, bundle_of)
    invariant groups_alike(bundle_of, leaders)
    invariant every done in 0..at { leaders[done] <= done }

    if leaders[at] == at {
      bundle_of.push(classes.size)
      classes.push(class)
    } else {
      bundle_of.push(bundle_of[leaders[at]])
      edit bundle = classes[bundle_of[at]]
      bundle.students += class.students
      bundle.accepts.retain(edition => class.accepts.has(edition))
    }
  }

  Merger { original: district, merged: District { ..district, classes }, bundle_of }
}

// Gives each bundle the edition of one of its classes, if it accepts any of them.
pub fn Merger.by_bundle(self, editions: [Size]) -> List<Size> {
  var chosen = @merged.classes.map(bundle => bundle.accepts[0])
  for class, bundle in @bundle_of {
    if @merged.classes[bundle].accepts.has(editions[class]) { chosen[bundle] = editions[class] }
  }

  chosen
}

pub fn Merger.by_class(self, editions: [Size]) -> List<Size> {
  @bundle_of.map(bundle => editions[bundle])
}

// Turns a plan for the bundles into one for their classes, which moves the same books.
pub fn Merger.share_out(self, deliveries: [Delivery]) -> List<Delivery> {
  claim every leaders: List<Size> {
    if @is_led_by(leaders) { follows(result, leaders) }
  }

  var editions = List.filled(@merged.classes.size, Size(0))
  var lots =
    List.filled(@merged.editions.size, List.filled(@merged.schools.size, List<(Source, Int)>()))
  for delivery in deliveries {
    editions[delivery.class] = delivery.edition
    school = @merged.classes[delivery.class].school
    lots[delivery.edition][school].push((delivery.source, delivery.copies))
  }

  draft.share_out(@original, @by_class(editions), lots)
}
