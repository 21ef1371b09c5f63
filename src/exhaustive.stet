// Tries every choice of editions, by branch and bound. Only a small district can be finished.
import ./district { District }
import ./draft { Draft }

// With more classes to choose for than this, there's no hope of finishing, so it doesn't start.
const most_open_classes = 48

type Best { editions: List<Size?>, weight: Int }

// Replaces a complete draft with the lightest one that's found within `budget` work. Returns
// whether the search finished, in which case there is no lighter one. It only looks for drafts that
// weigh less than `below`.
pub fn improve(edit draft: Draft, budget: Int, below: Int = Int.max_value()) -> Bool {
  open = branching_order(draft.district)
  if open.size > most_open_classes { return false }

  var best = Best { editions: draft.editions, weight: min(draft.weight(), below) }
  for class in open { draft.choose(class, none) }
  is_finished = branch(edit draft, open, draft.work() + budget, edit best)
  draft.choose_all(best.editions)
  is_finished
}

// The open classes. Large ones go first, since a bad choice for one shows soonest.
pub fn branching_order(district: District) -> List<Size> {
  district.open_classes().sorted_by(class => -district.classes[class].students)
}

// Tries the choices for the `open` classes, and returns false if the work passed `limit` first.
fn branch(edit draft: Draft, open: [Size], limit: Int, edit best: Best) -> Bool {
  if lower_bound(draft, open) >= best.weight { return true }
  if draft.work() > limit { return false }
  class = open.first() else {
    best = Best { editions: draft.editions, weight: draft.weight() }
    return true
  }

  for edition in copy draft.district.classes[class].accepts {
    draft.choose(class, edition)
    if not branch(edit draft, open[1..], limit, edit best) { return false }
  }

  draft.choose(class, none)
  true
}

// No way of completing the draft weighs less than this.
fn lower_bound(draft: Draft, open: [Size]) -> Int {
  var bound = draft.weight()
  for class in open {
    var least = Int.max_value()
    for edition in draft.district.classes[class].accepts {
      least = min(least, draft.marginal_weight(class, edition))
    }

    bound += least
  }

  bound
}
