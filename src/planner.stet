// Makes the new plan. Nothing is proved about the search, so its answer is checked here.
import ./alone
import ./annealing
import ./cases { Cases }
import ./cheapest
import ./district { District }
import ./draft { Draft }
import ./exhaustive
import ./plan { Delivery }
import ./rerouting
import ./routing { Outline }
import ./rules
import ./sketch { Sketch }
import ./trips

// How long to search for, as a percentage of the usual.
pub type Effort = Int where 0 <= it <= 1_000_000

pub data Answer { deliveries: List<Delivery>, is_cheapest: Bool }

// It can't reach the clock or fresh random numbers, so the same input gives the same plan.
pub fn make_plan(district: District, old_plan: [Delivery], effort: Effort) -> Answer uses nothing {
  proved require rules.fits(district, old_plan)
  claim rules.is_valid(district, result.deliveries)
  claim rules.has_one_copy_per_student(district, result.deliveries)
  claim if rules.is_valid(district, old_plan) {
    rules.cost(district, result.deliveries) <= rules.cost(district, old_plan)
  }

  claim if rules.has_no_large_school(district) {
    rules.costs_no_more_than_without_shipping(district, result.deliveries)
  }

  claim if rules.has_no_large_school(district) and rules.every_school_can_supply_itself(district) {
    rules.sends_and_buys_nothing(district, result.deliveries)
  }

  claim if district.trip_charges is not none { rules.every_trip_pays(district, result.deliveries) }

  // Planning for trips never loses to ignoring them.
  claim any plan_by_copy(_, _) returned by_copy {
    rules.cost(district, result.deliveries) <= rules.cost(district, by_copy.deliveries)
      and if district.trip_charges is none { result.deliveries == by_copy.deliveries }
  }

  claim if result.is_cheapest {
    rules.no_plan_costs_less(district, rules.cost(district, result.deliveries))
  }

  claim result.is_cheapest or rules.cost(district, result.deliveries) > 0

  old_editions = starting_editions(district, old_plan)
  var alone_editions = copy old_editions
  alone_bill = alone.improve(district, edit alone_editions)
  var drafted = best_draft(district, old_editions, alone_editions, effort)
  by_copy = plan_by_copy(edit drafted, effort)
  var answer = by_copy, searched: Cases? = none
  if district.trip_charges is not none {
    starts = [
      routing.outline_of(drafted.all(), trips.needed(district, by_copy.deliveries)),
      routing.outline_of(old_editions, trips.needed(district, old_plan)),
      routing.outline_of(alone_editions, []),
    ]
    (answer, searched) = plan_with_trips(drafted, by_copy.is_cheapest, starts, effort)
  }

  if not plan.fits(district, answer.deliveries)
      or not plan.faults(district, answer.deliveries).is_empty() {
    panic("the search made an invalid plan")
  }

  if not plan.has_one_copy_per_student(district, answer.deliveries) {
    panic("the search gave a class more copies than it has students")
  }

  cost = plan.cost(district, answer.deliveries).total()
  if plan.faults(district, old_plan).is_empty() and cost > plan.cost(district, old_plan).total() {
    panic("the search lost the old plan that it started from")
  }

  if district.trip_charges is not none {
    if not trips.all_pay(district, answer.deliveries) {
      panic("the search made a trip that costs more than its books")
    }

    if cost > plan.cost(district, by_copy.deliveries).total() {
      panic("the search lost the plan that it made without trip charges")
    }
  }

  if alone_bill is some(bill) {
    if cost > bill.cents {
      panic("the search's plan costs more than going without shipping")
    }

    if bill.copies == 0 and not plan.sends_and_buys_nothing(district, answer.deliveries) {
      panic("the search moved books, though every school can supply itself")
    }
  }

  // No price is negative, so it doesn't matter whether the search finished.
  if cost == 0 { return Answer { ..answer, is_cheapest: true } }

  if answer.is_cheapest {
    is_confirmed = match searched {
      some(suggested) => cheapest.confirm_cases(district, suggested, cost)
      none => cheapest.confirm(district, drafted, cost)
    }

    if not is_confirmed {
      panic("the search's plan couldn't be confirmed as the cheapest")
    }
  }

  answer
}

// The plan that's made without trip charges, which a draft knows nothing of.
fn plan_by_copy(edit draft: Draft, effort: Effort) -> Answer {
  is_cheapest = exhaustive.improve(edit draft, exhaustive_budget / 100 * effort)
  Answer { deliveries: draft.deliveries(), is_cheapest }
}

// It's no worse than any of the `starts`, which is why the plan can't cost more than theirs do.
// Also returns the cases that show it to be the cheapest, if the search finished. That takes a
// draft that's known to be the lightest.
fn plan_with_trips(
  drafted: Draft,
  is_lightest: Bool,
  starts: [Outline],
  effort: Effort,
) -> (Answer, Cases?) {
  district = drafted.district
  quick_budget = district.schools.size * rerouting_per_school
  var outline = rerouting.improve(district, lightest_of(district, starts), quick_budget)
  var searched: Cases? = none
  if is_lightest {
    searched = cases.improve(drafted, edit outline, exhaustive_budget / 100 * effort)
  }

  if searched is none {
    outline = rerouting.improve(district, outline, rerouting_budget(district) / 100 * effort)
  }

  deliveries = routing.without_losses(district, outline).deliveries()
  (Answer { deliveries, is_cheapest: searched is not none }, searched)
}

fn lightest_of(district: District, outlines: [Outline]) -> Outline {
  routings = outlines.map(outline => routing.without_losses(district, outline))
  (routings.min_by(each => each.weight()) else panic("there's an outline")).outline()
}

// It's no worse than the editions that the schools would choose alone, with the cheapest shipments
// for them, which is why the plan can't cost more than going without shipping. The annealing
// doesn't start from those, since it starts too hot to keep an exact fit.
fn best_draft(
  district: District,
  old_editions: [Size],
  alone_editions: [Size],
  effort: Effort,
) -> Draft {
  least_alone_weight = Sketch(district, alone_editions).weight()
  if least_alone_weight == 0 { return draft.of(district, alone_editions) }

  var annealed = first_draft(district, old_editions)
  annealing.improve(district, edit annealed, annealing_budget(district) / 100 * effort)
  if annealed.weight() <= least_alone_weight { return annealed }

  // Solving a large draft afresh is far quicker than changing most of its editions.
  settled = draft.of(district, alone_editions)
  if settled.weight() < annealed.weight() { settled } else { annealed }
}

// It's no worse than the old plan's editions with the cheapest shipments for them, which is why the
// search can't end up costing more than a valid old plan.
//
// In a large district, a draft changes too slowly for the search to match the editions to the
// stock. So a sketch does that first, and gets the same number of moves at any effort.
fn first_draft(district: District, old_editions: [Size]) -> Draft {
  var rough = Sketch(district, old_editions)
  least_old_weight = rough.weight()
  annealing.improve(district, edit rough, open_class_count(district) * sketching_per_class)
  sketched = draft.of(district, rough.all())

  // A large draft takes many seconds to solve, and never weighs less than its sketch.
  if rough.all() == old_editions or sketched.weight() <= least_old_weight { return sketched }
  kept = draft.of(district, old_editions)
  if sketched.weight() < kept.weight() { sketched } else { kept }
}

// For each class, the accepted edition that the old plan gives it most of.
fn starting_editions(district: District, old_plan: [Delivery]) -> List<Size> {
  var copies = List.filled(district.classes.size, List.filled(district.editions.size, 0))
  for delivery in old_plan { copies[delivery.class][delivery.edition] += delivery.copies }
  List.filled_by(district.classes.size, class => {
    district.classes[class].accepts.max_by(edition => copies[class][edition])
      else panic("a class accepts at least one edition")
  })
}

// Budgets are in the units of Draft.work, of which a processor does about a billion a second.
const exhaustive_budget = 1_000_000_000
const most_annealing = 60_000_000_000
const sketching_per_class = 1000 * annealing.work_per_move
const rerouting_per_school = 1_000_000  // for a quick pass, at any effort

// Each class that has a choice needs its share of the moves, and a move takes longer when there are
// more schools.
fn annealing_budget(district: District) -> Int {
  min(open_class_count(district) * (district.schools.size + 50) * 100_000, most_annealing)
}

// It's tied to the annealing's, so that trips can't multiply a large district's time. A small one
// gets up to two seconds more.
fn rerouting_budget(district: District) -> Int {
  annealing_budget(district)
    + min((open_class_count(district) + district.schools.size) * 25_000_000, 2_000_000_000)
}

fn open_class_count(district: District) -> Size { exhaustive.open_classes(district).size }
