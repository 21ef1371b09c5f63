// Searches for the cheapest plan. Nothing is proved about the plan, so the planner checks it.
import ./alone { Unshipped }
import ./annealing
import ./budgets { Effort }
import ./bundles { Merger }
import ./cases { Cases }
import ./cheapest
import ./district { District }
import ./draft { Draft }
import ./exhaustive
import ./outlines { Outline }
import ./plan { Delivery }
import ./remainders
import ./rerouting
import ./routing
import ./rules
import ./sketch { Sketch }
import ./trips

pub data Found {
  deliveries: List<Delivery>,
  by_copy: List<Delivery>,  // the plan that's made without trip charges
  least_cost: Int? = none,  // if it's confirmed, of the plans that were searched
}

// The plan is no worse than `start`, than going without shipping, or than the best
// that's found for leaving the settled schools alone.
pub fn run(
  district: District,
  start: Outline,
  unshipped: Unshipped,
  effort: Effort,
  should_confirm: Bool = true,
) -> Found {
  claim if result.least_cost is some(least) { rules.no_plan_costs_less(district, least) }
  claim if district.trip_charges is none { result.deliveries == result.by_copy }

  run_with(
    district,
    start,
    find_fallbacks(district, unshipped.editions, effort),
    effort,
    should_confirm,
  )
}

// Plans that the search has to match. The annealing doesn't start from them, since it starts too
// hot to keep an exact fit.
data Fallbacks { by_copy: List<List<Size>>, with_trips: List<Outline> }

// At first there's just going without shipping.
fn Fallbacks.new(alone_editions: [Size]) -> Fallbacks {
  Fallbacks { by_copy: [alone_editions], with_trips: [outlines.of(alone_editions, [])] }
}

// Adds a plan for each remainder. Unless that's small, it only gets a tenth of the effort.
fn find_fallbacks(district: District, alone_editions: [Size], effort: Effort) -> Fallbacks {
  var fallbacks = Fallbacks(alone_editions)
  for remainder in remainders.all_of(district, alone_editions) {
    (rest, start) = (remainder.district, remainder.start())
    share = if remainder.is_small() { effort } else { budgets.reduced(effort) }
    found = run_with(rest, start, Fallbacks(start.editions), share, should_confirm: false)
    fallbacks.by_copy.push(remainder.put_back(outlines.of_plan(rest, found.by_copy)).editions)
    fallbacks.with_trips.push(remainder.put_back(outlines.of_plan(rest, found.deliveries)))
  }

  fallbacks
}

fn run_with(
  district: District,
  start: Outline,
  fallbacks: Fallbacks,
  effort: Effort,
  should_confirm: Bool,
) -> Found {
  claim if result.least_cost is some(least) { rules.no_plan_costs_less(district, least) }
  claim if district.trip_charges is none { result.deliveries == result.by_copy }

  // A draft knows nothing of trips.
  var drafted = best_draft(district, start.editions, fallbacks.by_copy, effort)
  var is_finished = exhaustive.improve(edit drafted, budgets.for_exhausting(effort))
  by_copy = drafted.deliveries()
  var deliveries = by_copy, searched: Cases? = none
  if district.trip_charges is not none {
    ignoring_trips = outlines.of(drafted.all(), trips.needed(district, by_copy))
    starts = [ignoring_trips, start] + fallbacks.with_trips
    (deliveries, searched) = plan_with_trips(drafted, is_finished, starts, effort)
    is_finished = searched is not none
  }

  if not (is_finished and should_confirm) { return Found { deliveries, by_copy } }

  cost = plan.cost(district, deliveries).total()
  is_confirmed = cost == 0 or match searched {
    some(suggested) => cheapest.confirm_cases(district, suggested, cost)
    none => cheapest.confirm(district, drafted, cost)
  }

  if not is_confirmed {
    panic("the search's plan couldn't be confirmed as the cheapest")
  }

  Found { deliveries, by_copy, least_cost: cost }
}

// The same, among the plans in which each class has the same edition as its leader. It's no worse
// than `start` if that's one of them.
pub fn run_merged(
  district: District,
  leaders: [Size],
  start: Outline,
  effort: Effort,
  should_confirm: Bool = true,
) -> Found {
  claim bundles.follows(result.deliveries, leaders)
  claim if result.least_cost is some(least) {
    bundles.none_following_costs_less(district, leaders, least)
  }

  merger = Merger(district, leaders)
  editions = merger.by_bundle(start.editions)
  unshipped = alone.improve(merger.merged, editions)
  found = run(merger.merged, Outline { ..start, editions }, unshipped, effort, should_confirm)
  Found {
    deliveries: merger.share_out(found.deliveries),
    by_copy: merger.share_out(found.by_copy),
    least_cost: found.least_cost,
  }
}

// It's no worse than any of the `starts`, which is why the plan can't cost more than theirs do.
// Also returns the cases that show it to be the cheapest, if the search finished. That takes a
// draft that's known to be the lightest.
fn plan_with_trips(
  drafted: Draft,
  is_lightest: Bool,
  starts: [Outline],
  effort: Effort,
) -> (List<Delivery>, Cases?) {
  district = drafted.district
  quick_budget = budgets.for_quick_rerouting(district)
  var outline = rerouting.improve(district, lightest_of(district, starts), quick_budget)
  var searched: Cases? = none
  if is_lightest {
    searched = cases.improve(drafted, edit outline, budgets.for_exhausting(effort))
  }

  if searched is none {
    outline = rerouting.improve(district, outline, budgets.for_rerouting(district, effort))
  }

  (routing.without_losses(district, outline).deliveries(), searched)
}

fn lightest_of(district: District, starts: [Outline]) -> Outline {
  routings = starts.map(outline => routing.without_losses(district, outline))
  (routings.min_by(each => each.weight()) else panic("there's an outline")).outline()
}

// It's no worse than any of the `fallbacks`, with the cheapest shipments for its editions, which is
// why the plan can't cost more than going without shipping.
fn best_draft(
  district: District,
  old_editions: [Size],
  fallbacks: [List<Size>],
  effort: Effort,
) -> Draft {
  least_weights = fallbacks.map(editions => Sketch(district, editions).weight())
  if least_weights.find(0) is some(at) { return draft.of(district, fallbacks[at]) }

  var best = first_draft(district, old_editions)
  annealing.improve(district, edit best, budgets.for_annealing(district, effort))
  for at, editions in fallbacks {
    if best.weight() <= least_weights[at] { continue }

    // Solving a large draft afresh is far quicker than changing most of its editions.
    fallback = draft.of(district, editions)
    if fallback.weight() < best.weight() { best = fallback }
  }

  best
}

// It's no worse than the old plan's editions with the cheapest shipments for them, which is why the
// search can't end up costing more than a valid old plan.
//
// In a large district, a draft changes too slowly for the search to match the editions to the
// stock. So a sketch does that first, and gets the same number of moves at any effort.
fn first_draft(district: District, old_editions: [Size]) -> Draft {
  var rough = Sketch(district, old_editions)
  least_old_weight = rough.weight()
  annealing.improve(district, edit rough, budgets.for_sketching(district))
  sketched = draft.of(district, rough.all())

  // A large draft takes many seconds to solve, and never weighs less than its sketch.
  if rough.all() == old_editions or sketched.weight() <= least_old_weight { return sketched }
  kept = draft.of(district, old_editions)
  if sketched.weight() < kept.weight() { sketched } else { kept }
}
