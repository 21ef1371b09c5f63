// Chooses which teachers' classes to keep together, where the rules leave no room for all of them.
import ./district { District }
import ./limit { Limit }
import ./plan { Delivery }
import ./rearranging
import ./routing { Outline }
import ./search { Effort }
import ./teachers

// A *trial* searches for a plan that keeps one set of teachers together. There are enough of them
// to try every set of a few teachers.
const few_teachers = 4
const most_trials = 1 << few_teachers

type Compromise {
  district: read District,
  leaders: [Size],
  joinable: List<Size>,
  limit: read Limit,
  effort: Effort,        // for each trial
  best: List<Delivery>,  // always within the limit
}

// The limit has to allow any plan that's no worse than both `start` and `alone_editions` without
// shipping.
pub fn find(
  district: District,
  leaders: [Size],
  limit: Limit,
  start: Outline,
  alone_editions: [Size],
  effort: Effort,
) -> List<Delivery> {
  apart = search.run(district, start, alone_editions, effort, should_confirm: false)
  var compromise = Compromise {
    district,
    leaders,
    joinable: teachers.joinable(leaders),
    limit,
    effort: effort.ceil_div(10),
    best: apart.deliveries,
  }

  if compromise.joinable.size <= few_teachers {
    compromise.try_every_set()
  } else {
    compromise.try_easiest_first()
  }

  compromise.best
}

fn Compromise.try_every_set(edit self) {
  var sets: List<List<Size>> = [[]]
  for teacher in @joinable { sets.append(sets.map(set => set + [teacher])) }
  for set in sets[1..] { _ = @try_keeping(set, search.start_from(@district, @best)) }
}

// Begins with the teachers who cost nothing to keep together. Of the rest, it tries to add ever
// smaller batches, and at last one at a time.
fn Compromise.try_easiest_first(edit self) {
  var start = search.start_from(@district, @best)
  misfits = rearranging.improve(@district, @best, edit start.editions)
  _ = @try_keeping(teachers.unsplit_leaders(@leaders, start.editions), start)
  if not @limit.may_move_books { return }

  var waiting = misfits.sorted_by(misfit => misfit.lacking).map(misfit => misfit.teacher)
  var batch_size = waiting.size
  for _ in 1..most_trials {
    start = search.start_from(@district, @best)
    kept = Set.of(teachers.unsplit_leaders(@leaders, start.editions))
    waiting.retain(teacher => not kept.has(teacher))
    if waiting.is_empty() { return }

    batch_size = batch_size.ceil_div(2)
    is_added = @try_keeping(kept.keys() + waiting.first_items(batch_size), start)
    if not is_added and batch_size == 1 { _ = waiting.remove(0) }
  }
}

// Searches for a plan that keeps these teachers together, and returns whether it's the new best.
fn Compromise.try_keeping(edit self, kept: [Size], start: Outline) -> Bool {
  leaders = teachers.only(@leaders, kept)
  found = search.run_merged(@district, leaders, start, @effort, should_confirm: false).deliveries
  is_better = @limit.allows(@district, found) and @score(found) < @score(@best)
  if is_better { @best = found }
  is_better
}

// A lower score is better.
fn Compromise.score(self, deliveries: [Delivery]) -> (Int, Int, Int) {
  split = teachers.split_leaders(@leaders, search.editions_of(@district, deliveries))
  (split.size, plan.cost(@district, deliveries).total(), plan.copies_moved(@district, deliveries))
}
