// Searches for the cheapest plan. Nothing is proved about the plan, so the planner checks it.
import ./alone { Unshipped }
import ./annealing
import ./bundles { Merger }
import ./cases { Cases }
import ./cheapest
import ./district { District }
import ./draft { Draft }
import ./exhaustive
import ./plan { Delivery }
import ./remainders
import ./rerouting
import ./routing { Outline }
import ./rules
import ./sketch { Sketch }
import ./trips { Trip }

// How long to search for, as a percentage of the usual.
pub type Effort = Int where 0 <= it <= 1_000_000

pub data Found {
  deliveries: List<Delivery>,
  by_copy: List<Delivery>,  // the plan that's made without trip charges
  least_cost: Int? = none,  // if it's confirmed, of the plans that were searched
}

pub fn start_from(district: District, deliveries: [Delivery]) -> Outline {
  needed = if district.trip_charges is none {
    List<Trip>()
  } else {
    trips.needed(district, deliveries)
  }

  routing.outline_of(editions_of(district, deliveries), needed)
}

// For each class, the accepted edition that a plan gives it most of. The plan needn't be valid.
pub fn editions_of(district: District, deliveries: [Delivery]) -> List<Size> {
  var copies = List.filled(district.classes.size, List.filled(district.editions.size, 0))
  for delivery in deliveries { copies[delivery.class][delivery.edition] += delivery.copies }
  List.filled_by(district.classes.size, class => {
    district.classes[class].accepts.max_by(edition => copies[class][edition])
      else panic("a class accepts at least one edition")
  })
}

// The plan is no worse than `start`, than going without shipping, or than the best
// that's found for leaving the settled schools alone.
pub fn run(
  district: District,
  start: Outline,
  unshipped: Unshipped,
  effort: Effort,
  should_confirm: Bool = true,
) -> Found {
  claim if result.least_cost is some(least) { rules.no_plan_costs_less(district, least) }
  claim if district.trip_charges is none { result.deliveries == result.by_copy }

  run_with(
    district,
    start,
    find_fallbacks(district, unshipped.editions, effort),
    effort,
    should_confirm,
  )
}

// Plans that the search has to match. The annealing doesn't start from them, since it starts too
// hot to keep an exact fit.
data Fallbacks { by_copy: List<List<Size>>, with_trips: List<Outline> }

// At first there's just going without shipping.
fn Fallbacks.new(alone_editions: [Size]) -> Fallbacks {
  Fallbacks { by_copy: [alone_editions], with_trips: [routing.outline_of(alone_editions, [])] }
}

// Adds a plan for each remainder. Unless that's small, it only gets a tenth of the effort.
fn find_fallbacks(district: District, alone_editions: [Size], effort: Effort) -> Fallbacks {
  var fallbacks = Fallbacks(alone_editions)
  for remainder in remainders.all_of(district, alone_editions) {
    (rest, start) = (remainder.district, remainder.start())
    share = if remainder.is_small() { effort } else { effort.ceil_div(10) }
    found = run_with(rest, start, Fallbacks(start.editions), share, should_confirm: false)
    fallbacks.by_copy.push(remainder.put_back(start_from(rest, found.by_copy)).editions)
    fallbacks.with_trips.push(remainder.put_back(start_from(rest, found.deliveries)))
  }

  fallbacks
}

fn run_with(
  district: District,
  start: Outline,
  fallbacks: Fallbacks,
  effort: Effort,
  should_confirm: Bool,
) -> Found {
  claim if result.least_cost is some(least) { rules.no_plan_costs_less(district, least) }
  claim if district.trip_charges is none { result.deliveries == result.by_copy }

  // A draft knows nothing of trips.
  var drafted = best_draft(district, start.editions, fallbacks.by_copy, effort)
  var is_finished = exhaustive.improve(edit drafted, exhaustive_budget / 100 * effort)
  by_copy = drafted.deliveries()
  var deliveries = by_copy, searched: Cases? = none
  if district.trip_charges is not none {
    ignoring_trips = routing.outline_of(drafted.all(), trips.needed(district, by_copy))
    starts = [ignoring_trips, start] + fallbacks.with_trips
    (deliveries, searched) = plan_with_trips(drafted, is_finished, starts, effort)
    is_finished = searched is not none
  }

  if not (is_finished and should_confirm) { return Found { deliveries, by_copy } }

  cost = plan.cost(district, deliveries).total()
  is_confirmed = cost == 0 or match searched {
    some(suggested) => cheapest.confirm_cases(district, suggested, cost)
    none => cheapest.confirm(district, drafted, cost)
  }

  if not is_confirmed {
    panic("the search's plan couldn't be confirmed as the cheapest")
  }

  Found { deliveries, by_copy, least_cost: cost }
}

// The same, among the plans in which each class has the same edition as its leader. It's no worse
// than `start` if that's one of them.
pub fn run_merged(
  district: District,
  leaders: [Size],
  start: Outline,
  effort: Effort,
  should_confirm: Bool = true,
) -> Found {
  claim bundles.follows(result.deliveries, leaders)
  claim if result.least_cost is some(least) {
    bundles.none_following_costs_less(district, leaders, least)
  }

  merger = Merger(district, leaders)
  editions = merger.by_bundle(start.editions)
  unshipped = alone.improve(merger.merged, editions)
  found = run(merger.merged, Outline { ..start, editions }, unshipped, effort, should_confirm)
  Found {
    deliveries: merger.share_out(found.deliveries),
    by_copy: merger.share_out(found.by_copy),
    least_cost: found.least_cost,
  }
}

// It's no worse than any of the `starts`, which is why the plan can't cost more than theirs do.
// Also returns the cases that show it to be the cheapest, if the search finished. That takes a
// draft that's known to be the lightest.
fn plan_with_trips(
  drafted: Draft,
  is_lightest: Bool,
  starts: [Outline],
  effort: Effort,
) -> (List<Delivery>, Cases?) {
  district = drafted.district
  quick_budget = district.schools.size * rerouting_per_school
  var outline = rerouting.improve(district, lightest_of(district, starts), quick_budget)
  var searched: Cases? = none
  if is_lightest {
    searched = cases.improve(drafted, edit outline, exhaustive_budget / 100 * effort)
  }

  if searched is none {
    outline = rerouting.improve(district, outline, rerouting_budget(district) / 100 * effort)
  }

  (routing.without_losses(district, outline).deliveries(), searched)
}

fn lightest_of(district: District, outlines: [Outline]) -> Outline {
  routings = outlines.map(outline => routing.without_losses(district, outline))
  (routings.min_by(each => each.weight()) else panic("there's an outline")).outline()
}

// It's no worse than any of the `fallbacks`, with the cheapest shipments for its editions, which is
// why the plan can't cost more than going without shipping.
fn best_draft(
  district: District,
  old_editions: [Size],
  fallbacks: [List<Size>],
  effort: Effort,
) -> Draft {
  least_weights = fallbacks.map(editions => Sketch(district, editions).weight())
  if least_weights.find(0) is some(at) { return draft.of(district, fallbacks[at]) }

  var best = first_draft(district, old_editions)
  annealing.improve(district, edit best, annealing_budget(district) / 100 * effort)
  for at, editions in fallbacks {
    if best.weight() <= least_weights[at] { continue }

    // Solving a large draft afresh is far quicker than changing most of its editions.
    fallback = draft.of(district, editions)
    if fallback.weight() < best.weight() { best = fallback }
  }

  best
}

// It's no worse than the old plan's editions with the cheapest shipments for them, which is why the
// search can't end up costing more than a valid old plan.
//
// In a large district, a draft changes too slowly for the search to match the editions to the
// stock. So a sketch does that first, and gets the same number of moves at any effort.
fn first_draft(district: District, old_editions: [Size]) -> Draft {
  var rough = Sketch(district, old_editions)
  least_old_weight = rough.weight()
  annealing.improve(district, edit rough, open_class_count(district) * sketching_per_class)
  sketched = draft.of(district, rough.all())

  // A large draft takes many seconds to solve, and never weighs less than its sketch.
  if rough.all() == old_editions or sketched.weight() <= least_old_weight { return sketched }
  kept = draft.of(district, old_editions)
  if sketched.weight() < kept.weight() { sketched } else { kept }
}

// Budgets are in the units of Draft.work, of which a processor does about a billion a second.
const exhaustive_budget = 1_000_000_000
const most_annealing = 60_000_000_000
const sketching_per_class = 1000 * annealing.work_per_move
const rerouting_per_school = 1_000_000  // for a quick pass, at any effort

// Each class that has a choice needs its share of the moves, and a move takes longer when there are
// more schools.
fn annealing_budget(district: District) -> Int {
  min(open_class_count(district) * (district.schools.size + 50) * 100_000, most_annealing)
}

// It's tied to the annealing's, so that trips can't multiply a large district's time. A small one
// gets up to two seconds more.
fn rerouting_budget(district: District) -> Int {
  annealing_budget(district)
    + min((open_class_count(district) + district.schools.size) * 25_000_000, 2_000_000_000)
}

fn open_class_count(district: District) -> Size { exhaustive.open_classes(district).size }
