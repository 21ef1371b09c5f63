// Searches among the plans in which each class has the same edition as its leader. It merges those
// classes into bundles, so the search itself needn't know of teachers.
import ./alone
import ./budgets { Effort }
import ./bundles { Merger }
import ./district { District }
import ./outlines { Outline }
import ./search { Found }

// The plan is no worse than `start`, if that follows the leaders too.
pub fn run(
  district: District,
  leaders: [Size],
  start: Outline,
  effort: Effort,
  should_confirm: Bool = true,
) -> Found {
  claim bundles.follows(result.deliveries, leaders)
  claim if result.least_cost is some(least) {
    bundles.none_following_costs_less(district, leaders, least)
  }

  merger = Merger(district, leaders)
  bundled_start = Outline { ..start, editions: merger.by_bundle(start.editions) }
  unshipped = alone.improve(merger.merged, bundled_start.editions)
  found = search.run(merger.merged, bundled_start, unshipped, effort, should_confirm)
  Found {
    deliveries: merger.share_out(found.deliveries),
    by_copy: merger.share_out(found.by_copy),
    least_cost: found.least_cost,
  }
}
