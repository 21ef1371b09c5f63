// Chooses which teachers to split, where the limit leaves no room for keeping them all together.
//
// It has three ways to join teachers. A *trial* searches the whole district for a plan that keeps
// one set of them together, and is the slowest. school_by_school.stet only uses the books that a
// plan leaves at each school, and teacher_by_teacher.stet only changes one teacher's classes.
import ./alone { Unshipped }
import ./budgets { Effort }
import ./bundled_search
import ./district { District }
import ./limit { Limit }
import ./outlines { Outline }
import ./plan { Delivery }
import ./school_by_school
import ./search
import ./teacher_by_teacher
import ./teachers

// Each of these bounds the number of trials that one step makes.
const most_batches = 15
const most_teachers_to_leave_out_in_turn = 16

type Attempts {
  district: read District,
  leaders: [Size],
  limit: read Limit,
  best: List<Delivery>,  // always within the limit
}

// A lower score is better, and each field only breaks a tie in those before it.
data Score { teachers_split: Size, cents: Int, copies_moved: Int }

Score is Ordered

// `joined` keeps every teacher together, but breaks the limit. The limit has to allow any plan
// that's no worse than both `start` and going without shipping.
pub fn find(
  district: District,
  leaders: [Size],
  limit: Limit,
  joined: [Delivery],
  start: Outline,
  unshipped: Unshipped,
  effort: Effort,
) -> List<Delivery> {
  are_few = teachers.joinable(leaders).size <= teachers.few

  // The first plan ignores teachers, so it's sure to be within the limit. Only one search gets the
  // full effort, and with many teachers that's a later one.
  first_effort = if are_few { effort } else { budgets.reduced(effort) }
  apart = search.run(district, start, unshipped, first_effort, should_confirm: false)
  var attempts = Attempts { district, leaders, limit, best: apart.deliveries }
  if are_few {
    attempts.try_every_set(budgets.reduced(effort))
  } else {
    attempts.try_likely_sets(start, joined, effort)
  }

  // This has to come last, so that nobody's left split who could be joined by it.
  attempts.try_joining_more(attempts.best_outline())
  attempts.best
}

// The first plan has done for the empty set.
fn Attempts.try_every_set(edit self, effort: Effort) {
  for set in teachers.every_set(teachers.joinable(@leaders))[1..] {
    _ = @consider(@trial(set, @best_outline(), effort))
  }
}

// With too many sets to try, it comes at the answer from three plans, and then mends a near miss.
fn Attempts.try_likely_sets(edit self, start: Outline, joined: [Delivery], effort: Effort) {
  // Up from the plan that ignores teachers. The batches go first, since they can move other classes
  // to make room, and then single teachers use up what's left.
  @try_easiest_first(budgets.reduced(effort))
  @try_joining_more(@best_outline())

  // Up from `start`. With trips, that's usually the plan that ignored them, which has joined many.
  @try_joining_more(start)

  // Down from keeping everyone together, which is nearer if just a few teachers are too dear.
  @try_splitting_dearest(joined, effort)

  // Where two are still split, one might do, and it may be neither of them.
  if @score(@best).teachers_split == 2 { @try_all_but_one(budgets.reduced(effort)) }
}

// Begins with the teachers who fit among their school's books. Of the rest, it tries to add ever
// smaller batches of those who lack the fewest copies, and at last one at a time.
fn Attempts.try_easiest_first(edit self, effort: Effort) {
  var start = @best_outline()
  misfits = school_by_school.join_after(@district, @best, edit start.editions)
  _ = @consider(@trial(teachers.unsplit_leaders(@leaders, start.editions), start, effort))

  var waiting = misfits.sorted_by(misfit => misfit.lacking).map(misfit => misfit.teacher)
  var batch_size = waiting.size
  for _ in 0..most_batches {
    start = @best_outline()
    kept = Set.of(teachers.unsplit_leaders(@leaders, start.editions))
    waiting.retain(teacher => not kept.has(teacher))
    if waiting.is_empty() { return }

    // A teacher who lacks few copies can still be too dear, and mustn't spoil the whole batch.
    batch_size = batch_size.ceil_div(2)
    found = @trial(kept.keys() + waiting.first_items(batch_size), start, effort)
    is_added = @consider(found) or @consider(@with_dearest_split(found))
    if not is_added and batch_size == 1 { _ = waiting.remove(0) }
  }
}

// A trial for the teachers who are left may save enough to join some of the others again.
fn Attempts.try_splitting_dearest(edit self, joined: [Delivery], effort: Effort) {
  start = outlines.of_plan(@district, @with_dearest_split(joined))
  found = @trial(teachers.unsplit_leaders(@leaders, start.editions), start, effort)
  @try_joining_more(outlines.of_plan(@district, found))
}

fn Attempts.try_all_but_one(edit self, effort: Effort) {
  joinable = teachers.joinable(@leaders)
  if joinable.size > most_teachers_to_leave_out_in_turn { return }
  for left_out in joinable {
    kept = joinable.filter(teacher => teacher != left_out)
    _ = @consider(@trial(kept, @best_outline(), effort))
  }
}

fn Attempts.try_joining_more(edit self, start: Outline) {
  _ = @consider(teacher_by_teacher.run(@district, @leaders, @limit, start, :join))
}

fn Attempts.with_dearest_split(self, deliveries: [Delivery]) -> List<Delivery> {
  start = outlines.of_plan(@district, deliveries)
  teacher_by_teacher.run(@district, @leaders, @limit, start, :split)
}

// Searches for a plan that keeps these teachers together. It may break the limit.
fn Attempts.trial(self, kept: [Size], start: Outline, effort: Effort) -> List<Delivery> {
  leaders = teachers.only(@leaders, kept)
  bundled_search.run(@district, leaders, start, effort, should_confirm: false).deliveries
}

fn Attempts.best_outline(self) -> Outline { outlines.of_plan(@district, @best) }

// Returns whether the plan is the new best.
fn Attempts.consider(edit self, found: [Delivery]) -> Bool {
  is_better = @limit.allows(@district, found) and @score(found) < @score(@best)
  if is_better { @best = found }
  is_better
}

fn Attempts.score(self, deliveries: [Delivery]) -> Score {
  editions = outlines.editions_of(@district, deliveries)
  Score {
    teachers_split: teachers.split_leaders(@leaders, editions).size,
    cents: plan.cost(@district, deliveries).total(),
    copies_moved: plan.copies_moved(@district, deliveries),
  }
}
