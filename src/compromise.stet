// Chooses which teachers' classes to keep together, where the rules leave no room for all of them.
import ./district { District }
import ./limit { Limit }
import ./plan { Delivery }
import ./routing { Outline }
import ./search { Effort }
import ./teachers

// With more joinable teachers than this, there are too many sets of them to try.
const few_teachers = 4

type Compromise {
  district: read District,
  leaders: [Size],
  joinable: List<Size>,
  limit: read Limit,
  effort: Effort,        // for each trial
  best: List<Delivery>,  // always within the limit
}

// The limit has to allow any plan that's no worse than both `start` and going without shipping.
pub fn find(
  district: District,
  leaders: [Size],
  limit: Limit,
  start: Outline,
  effort: Effort,
) -> List<Delivery> {
  apart =
    search.run_merged(district, teachers.only(leaders, []), start, effort, should_confirm: false)
  var compromise = Compromise {
    district,
    leaders,
    joinable: teachers.joinable(leaders),
    limit,
    effort: effort.ceil_div(10),
    best: apart.deliveries,
  }

  if compromise.joinable.size <= few_teachers { compromise.try_every_set() }
  compromise.best
}

fn Compromise.try_every_set(edit self) {
  var sets: List<List<Size>> = [[]]
  for teacher in @joinable { sets.append(sets.map(set => set + [teacher])) }
  for set in sets[1..] { _ = @try_keeping(set, search.start_from(@district, @best)) }
}

// Searches for a plan that keeps these teachers together, and returns whether it's the new best.
fn Compromise.try_keeping(edit self, kept: [Size], start: Outline) -> Bool {
  leaders = teachers.only(@leaders, kept)
  found = search.run_merged(@district, leaders, start, @effort, should_confirm: false).deliveries
  is_better = @limit.allows(@district, found) and @score(found) < @score(@best)
  if is_better { @best = found }
  is_better
}

// A lower score is better.
fn Compromise.score(self, deliveries: [Delivery]) -> (Int, Int, Int) {
  cost = plan.cost(@district, deliveries).total()
  (@split_by(deliveries).size, cost, plan.copies_moved(@district, deliveries))
}

fn Compromise.split_by(self, deliveries: [Delivery]) -> List<Size> {
  teachers.split_leaders(@leaders, search.editions_of(@district, deliveries))
}
