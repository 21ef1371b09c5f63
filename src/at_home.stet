// Plans a district that has joinable teachers, where every school can supply itself. No book may
// move, so there are no shipments to search for, and each school is a problem of its own.
import ./alone { Unshipped }
import ./bundles
import ./district { District }
import ./outlines
import ./plan { Delivery }
import ./school_by_school
import ./teacher_by_teacher
import ./teachers

pub fn make_plan(
  district: District,
  leaders: [Size],
  old_editions: [Size],
  unshipped: Unshipped,
) -> List<Delivery> {
  require unshipped.lacks_nothing()
  claim bundles.follows(result, leaders) or join_everyone returned none

  editions = join_everyone(district, leaders, old_editions) else join_most(district, unshipped)
  from_own_shelves(district, editions)
}

// Returns none unless every school is found to have the books for it.
pub fn join_everyone(district: District, leaders: [Size], editions: [Size]) -> List<Size>? {
  claim if result is some(joined) { bundles.editions_follow(joined, leaders) }

  tried = alone.improve_together(district, leaders, editions)
  if tried.lacks_nothing() { tried.editions } else { none }
}

fn join_most(district: District, unshipped: Unshipped) -> List<Size> {
  var editions = unshipped.editions
  school_by_school.each_school(
    district,
    district.usable,
    edit editions,
    (school, _, edit chosen) => { join_most_at(school, edit chosen) },
  )

  editions
}

// The school can supply `editions` itself, both before and after.
fn join_most_at(school: District, edit editions: List<Size>) {
  leaders = teachers.leaders(school)
  if teachers.joinable(leaders).size <= teachers.few {
    try_largest_sets_first(school, leaders, edit editions)
  } else {
    _ = school_by_school.join_those_who_fit(school, edit editions)
  }

  // A large school's fit can be missed, but not if it only takes one teacher's classes.
  start = outlines.of(editions, [])
  joined = teacher_by_teacher.run(school, leaders, :nothing_moves, start, :join)
  editions = outlines.editions_of(school, joined)
}

fn try_largest_sets_first(school: District, leaders: [Size], edit editions: List<Size>) {
  already = teachers.unsplit_leaders(leaders, editions).size
  for set in teachers.every_set(teachers.joinable(leaders)).sorted_by(set => -set.size) {
    if set.size <= already { return }
    if school_by_school.try_keeping(school, leaders, set, edit editions) == 0 { return }
  }
}

fn from_own_shelves(district: District, editions: [Size]) -> List<Delivery> {
  claim every delivery in result { editions.get(delivery.class) == delivery.edition }

  List.filled_by(district.classes.size, class => Delivery {
    class,
    edition: editions[class],
    source: :school(district.classes[class].school),
    copies: district.classes[class].students,
  })
}
