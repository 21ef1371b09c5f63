// Joins or splits one teacher at a time. Every other class keeps its edition, and no trip is added,
// but the shipments and purchases are worked out again. Unlike the annealing, it misses no such
// change.
import ./annealing
import ./choices { Choices }
import ./district { District }
import ./draft
import ./limit { Limit }
import ./outlines { Outline }
import ./plan { Delivery }
import ./routing { Routing }
import ./teachers

pub type Aim =
  | join   // the cheapest first, until no other fits within the limit
  | split  // the dearest first, until the plan is within the limit or splitting saves nothing

pub fn run(
  district: District,
  leaders: [Size],
  limit: Limit,
  start: Outline,
  aim: Aim,
) -> List<Delivery> {
  var classes_of = List.filled(leaders.size, List<Size>())
  for class, leader in leaders { classes_of[leader].push(class) }
  adjuster = Adjuster {
    district,
    teachers: teachers.joinable(leaders).map(teacher => copy classes_of[teacher]),
    most_weight: limit.most_weight(district),
    aim,
  }

  if district.trip_charges is none {
    var drafted = draft.of(district, start.editions)
    adjuster.take_offers(edit drafted)
    drafted.deliveries()
  } else {
    var routed = Routing(district, start)
    adjuster.take_offers(edit routed)
    routing.without_losses(district, routed.outline()).deliveries()
  }
}

type Adjuster {
  district: read District,
  teachers: List<List<Size>>,  // each one's classes
  most_weight: Int,
  aim: Aim,
}

// New editions for a teacher's classes, and the weight that they'd add.
data Offer { teacher: Size, editions: List<Size>, rise: Int }

fn is_lower(one: Offer, other: Offer) -> Bool {
  (one.rise, one.teacher) < (other.rise, other.teacher)
}

// Taking one offer changes the others, so each is made again when its turn comes. It only stops
// when no teacher has one.
fn Adjuster.take_offers(self, edit choices: any Choices) {
  loop {
    var queue = Heap<Offer>()
    for teacher in 0..@teachers.size {
      if @offer_for(teacher, edit choices) is some(offer) { queue.push(offer, is_lower) }
    }

    if queue.is_empty() { return }
    while queue.pop(is_lower) is some(earlier) {
      offer = @offer_for(earlier.teacher, edit choices) else continue
      if queue.peek() is some(next) and is_lower(next, offer) {
        queue.push(offer, is_lower)
      } else {
        give(edit choices, @teachers[offer.teacher], offer.editions)
      }
    }
  }
}

// The choices are left as they were.
fn Adjuster.offer_for(self, teacher: Size, edit choices: any Choices) -> Offer? {
  classes = @teachers[teacher]
  (before, weight) = (classes.map(class => choices.edition_of(class)), choices.weight())
  is_together = before.all(edition => edition == before[0])
  match @aim {
    :join if not is_together => if not @give_best(edit choices, classes, @most_weight) {
      return none
    }
    :split if is_together and weight > @most_weight => {
      for class in classes { _ = @give_best(edit choices, [class], choices.weight() - 1) }
      if choices.weight() == weight { return none }
    }
    else => return none
  }

  editions = classes.map(class => choices.edition_of(class))
  rise = choices.weight() - weight
  give(edit choices, classes, before)
  Offer { teacher, editions, rise }
}

// Gives these classes the one edition that weighs the least, and returns true, unless the weight
// would then be above `most`.
fn Adjuster.give_best(self, edit choices: any Choices, classes: [Size], most: Int) -> Bool {
  var best = classes.map(class => choices.edition_of(class)), bound = most
  for edition in @district.classes[classes[0]].accepts {
    if not classes.all(class => @district.classes[class].accepts.has(edition)) { continue }

    // Most editions are ruled out here, with no shipments to repair.
    least_rise = classes.sum(class => annealing.least_rise(choices, :change(class, edition)))
    if choices.weight() + least_rise > bound { continue }

    editions = List.filled(classes.size, edition)
    give(edit choices, classes, editions)
    if choices.weight() <= bound { (best, bound) = (editions, choices.weight() - 1) }
  }

  give(edit choices, classes, best)
  bound < most
}

fn give(edit choices: any Choices, classes: [Size], editions: [Size]) {
  for at, class in classes {
    if choices.edition_of(class) != editions[at] { choices.change(class, editions[at]) }
  }
}
