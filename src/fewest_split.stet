// Chooses which teachers' classes to keep together, where the rules leave no room for all of them.
import ./alone { Unshipped }
import ./budgets { Effort }
import ./bundled_search
import ./district { District }
import ./limit { Limit }
import ./outlines { Outline }
import ./plan { Delivery }
import ./school_by_school
import ./search
import ./teacher_by_teacher { Aim }
import ./teachers

// A *trial* searches for a plan that keeps one set of teachers together. There are enough of them
// to try every set of a few teachers.
const most_trials = 1 << teachers.few

type Compromise {
  district: read District,
  leaders: [Size],
  limit: read Limit,
  effort: Effort,        // for most trials
  best: List<Delivery>,  // always within the limit
}

// `joined` keeps every teacher together, but breaks the limit. The limit has to allow any plan
// that's no worse than both `start` and going without shipping.
pub fn find(
  district: District,
  leaders: [Size],
  limit: Limit,
  joined: [Delivery],
  start: Outline,
  unshipped: Unshipped,
  effort: Effort,
) -> List<Delivery> {
  joinable = teachers.joinable(leaders)
  (are_few, trial_effort) = (joinable.size <= teachers.few, budgets.reduced(effort))

  // With many teachers, this plan is only a start, so the full effort is saved for a later one.
  first_effort = if are_few { effort } else { trial_effort }
  apart = search.run(district, start, unshipped, first_effort, should_confirm: false)
  var compromise = Compromise {
    district,
    leaders,
    limit,
    effort: trial_effort,
    best: apart.deliveries,
  }

  if are_few {
    compromise.try_every_set(joinable)
  } else {
    compromise.try_easiest_first()
    compromise.join_one_by_one(compromise.best)

    // With trips, this is usually the plan that ignored them, which has joined many already.
    _ = compromise.consider(teacher_by_teacher.run(district, leaders, limit, start, :join))
    compromise.try_dearest_out(joined, effort)
    compromise.try_all_but_one(joinable)
  }

  // This has to come last, so that nobody's left split who could be joined by it.
  compromise.join_one_by_one(compromise.best)
  compromise.best
}

fn Compromise.try_every_set(edit self, joinable: [Size]) {
  for set in teachers.every_set(joinable)[1..] {
    _ = @consider(@trial(set, outlines.of_plan(@district, @best), @effort))
  }
}

// Begins with the teachers who cost nothing to keep together. Of the rest, it tries to add ever
// smaller batches, and at last one at a time.
fn Compromise.try_easiest_first(edit self) {
  var start = outlines.of_plan(@district, @best)
  misfits = school_by_school.improve(@district, @best, edit start.editions)
  _ = @consider(@trial(teachers.unsplit_leaders(@leaders, start.editions), start, @effort))

  var waiting = misfits.sorted_by(misfit => misfit.lacking).map(misfit => misfit.teacher)
  var batch_size = waiting.size
  for _ in 1..most_trials {
    start = outlines.of_plan(@district, @best)
    kept = Set.of(teachers.unsplit_leaders(@leaders, start.editions))
    waiting.retain(teacher => not kept.has(teacher))
    if waiting.is_empty() { return }

    // A teacher who lacks few copies can still be too dear, and mustn't spoil the whole batch.
    batch_size = batch_size.ceil_div(2)
    found = @trial(kept.keys() + waiting.first_items(batch_size), start, @effort)
    is_added = @consider(found) or @consider(@adjusted(found, :split))
    if not is_added and batch_size == 1 { _ = waiting.remove(0) }
  }
}

// Comes from the other end, which is nearer if just a few teachers are too dear.
fn Compromise.try_dearest_out(edit self, joined: [Delivery], effort: Effort) {
  start = outlines.of_plan(@district, @adjusted(joined, :split))
  @join_one_by_one(@trial(teachers.unsplit_leaders(@leaders, start.editions), start, effort))
}

// Where two are split, one might do, and it may be neither of them.
fn Compromise.try_all_but_one(edit self, joinable: [Size]) {
  if @score(@best).0 != 2 or joinable.size > most_trials { return }
  for left_out in joinable {
    kept = joinable.filter(teacher => teacher != left_out)
    _ = @consider(@trial(kept, outlines.of_plan(@district, @best), @effort))
  }
}

fn Compromise.join_one_by_one(edit self, deliveries: [Delivery]) {
  _ = @consider(@adjusted(deliveries, :join))
}

fn Compromise.adjusted(self, deliveries: [Delivery], aim: Aim) -> List<Delivery> {
  start = outlines.of_plan(@district, deliveries)
  teacher_by_teacher.run(@district, @leaders, @limit, start, aim)
}

// Searches for a plan that keeps these teachers together. It may break the limit.
fn Compromise.trial(self, kept: [Size], start: Outline, effort: Effort) -> List<Delivery> {
  leaders = teachers.only(@leaders, kept)
  bundled_search.run(@district, leaders, start, effort, should_confirm: false).deliveries
}

// Returns whether the plan is the new best.
fn Compromise.consider(edit self, found: [Delivery]) -> Bool {
  is_better = @limit.allows(@district, found) and @score(found) < @score(@best)
  if is_better { @best = found }
  is_better
}

// A lower score is better.
fn Compromise.score(self, deliveries: [Delivery]) -> (Int, Int, Int) {
  split = teachers.split_leaders(@leaders, outlines.editions_of(@district, deliveries))
  (split.size, plan.cost(@district, deliveries).total(), plan.copies_moved(@district, deliveries))
}
