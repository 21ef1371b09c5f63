// The stages that search one district, from the roughest to the most exact. The editions are chosen
// as though trips were free. Where they aren't, the editions and trips are then chosen together.
import ./annealing
import ./budgets { Effort }
import ./cases { Cases }
import ./district { District }
import ./draft { Draft }
import ./exhaustive
import ./outlines { Outline }
import ./plan { Delivery }
import ./rerouting
import ./routing
import ./sketch { Sketch }

// A way to plan the district that's known already, and that the search has to match.
pub data Fallback {
  by_copy: List<Size>,  // each class's edition, if trips are free
  with_trips: Outline,
}

pub fn without_shipping(editions: [Size]) -> Fallback {
  Fallback { by_copy: editions, with_trips: Outline { editions, trips: [] } }
}

pub data Outcome {
  deliveries: List<Delivery>,
  by_copy: List<Delivery>,  // the plan that's made without trip charges
  evidence: Evidence?,      // if every choice was tried
}

// What it takes to confirm that a plan is the cheapest.
pub type Evidence = lightest_draft(Draft) | cases_of_trips(Cases)

// The plan is no worse than `start`, or than any of the `fallbacks`.
pub fn run(district: District, start: Outline, fallbacks: [Fallback], effort: Effort) -> Outcome {
  from district
  claim if district.trip_charges is none { result.deliveries == result.by_copy }

  var drafted = best_draft(district, start.editions, fallbacks, effort)
  is_lightest = exhaustive.improve(edit drafted, budgets.for_exhausting(effort))
  by_copy = drafted.deliveries()
  if district.trip_charges is none {
    evidence: Evidence? = if is_lightest { :lightest_draft(drafted) } else { none }
    return Outcome { deliveries: by_copy, by_copy, evidence }
  }

  starts =
    [outlines.of_plan(district, by_copy), start] + fallbacks.map(each => copy each.with_trips)
  (deliveries, searched) = plan_with_trips(drafted, is_lightest, starts, effort)
  Outcome { deliveries, by_copy, evidence: searched.map(each => Evidence.cases_of_trips(each)) }
}

// It's no worse than any of the `fallbacks`, with the cheapest shipments for its editions, which is
// why the plan can't cost more than going without shipping. The annealing doesn't start from them,
// since it starts too hot to keep an exact fit.
fn best_draft(
  district: District,
  old_editions: [Size],
  fallbacks: [Fallback],
  effort: Effort,
) -> Draft {
  from district

  least_weights = fallbacks.map(fallback => Sketch(district, fallback.by_copy).weight())
  if least_weights.find(0) is some(at) { return draft.of(district, fallbacks[at].by_copy) }

  var best = first_draft(district, old_editions)
  annealing.improve(district, edit best, budgets.for_annealing(district, effort))
  for at, fallback in fallbacks {
    if best.weight() <= least_weights[at] { continue }

    // Solving a large draft afresh is far quicker than changing most of its editions.
    solved = draft.of(district, fallback.by_copy)
    if solved.weight() < best.weight() { best = solved }
  }

  best
}

// It's no worse than the old plan's editions with the cheapest shipments for them, which is why the
// search can't end up costing more than a valid old plan.
//
// In a large district, a draft changes too slowly for the search to match the editions to the
// stock. So a sketch does that first.
fn first_draft(district: District, old_editions: [Size]) -> Draft {
  from district

  var rough = Sketch(district, old_editions)
  least_old_weight = rough.weight()
  annealing.improve(district, edit rough, budgets.for_sketching(district))
  sketched = draft.of(district, rough.all())

  // A large draft takes many seconds to solve, and never weighs less than its sketch.
  if rough.all() == old_editions or sketched.weight() <= least_old_weight { return sketched }
  kept = draft.of(district, old_editions)
  if sketched.weight() < kept.weight() { sketched } else { kept }
}

// It's no worse than any of the `starts`, which is why the plan can't cost more than theirs do.
// Also returns the cases that show it to be the cheapest, if the search finished. That takes a
// draft that's known to be the lightest.
fn plan_with_trips(
  drafted: Draft,
  is_lightest: Bool,
  starts: [Outline],
  effort: Effort,
) -> (List<Delivery>, Cases?) {
  district = drafted.district
  quick_budget = budgets.for_quick_rerouting(district)
  var outline = rerouting.improve(district, lightest_of(district, starts), quick_budget)
  var searched: Cases? = none
  if is_lightest {
    searched = cases.improve(drafted, edit outline, budgets.for_exhausting(effort))
  }

  if searched is none {
    outline = rerouting.improve(district, outline, budgets.for_rerouting(district, effort))
  }

  (routing.without_losses(district, outline).deliveries(), searched)
}

fn lightest_of(district: District, starts: [Outline]) -> Outline {
  routings = starts.map(outline => routing.without_losses(district, outline))
  (routings.min_by(each => each.weight()) else panic("there's an outline")).outline()
}
