// Which classes share a teacher. A teacher is known by the position of their first class.
import ./district { District }
import ./orders
import ./plan { Delivery }
import ./rules

// Each class leads itself or follows an earlier one that does.
spec fn are_grouped(leaders: [Size], district: District) -> Bool {
  leaders.size == district.classes.size
    and every class, leader in leaders { leader <= class and leaders[leader] == leader }
}

// For each class, its teacher's first class. One that has no teacher stands for itself.
fn first_classes(district: District) -> List<Size> {
  claim are_grouped(result, district)
  claim every one in 0..result.size {
    every other in 0..result.size {
      (result[one] == result[other])
        == (one == other or rules.have_same_teacher(district, one, other))
    }
  }

  List.filled_by(district.classes.size, at => first_class(district, at))
}

fn first_class(district: District, at: Size) -> Size {
  class = district.classes[at]
  if class.teacher is none { return at }
  district.classes.find_where(
    other => other.school == class.school and other.teacher == class.teacher
  ) else panic("the class itself is found")
}

// For each class, the one whose edition it should share. That's its teacher's first class, or else
// itself if that teacher's classes accept no edition in common.
pub fn leaders(district: District) -> List<Size> {
  claim are_grouped(result, district)
  claim every one in 0..result.size {
    every other in 0..result.size {
      (result[one] == result[other])
        == (one == other or rules.belong_together(district, one, other))
    }
  }

  firsts = first_classes(district)
  var common = district.classes.map(class => copy class.accepts)
  for at, class in district.classes {
    invariant common.size == firsts.size and every first, editions in common {
      every edition: Size {
        editions.has(edition)
          == (district.classes[first].accepts.has(edition) and every done in 0..at {
            if firsts[done] == first { district.classes[done].accepts.has(edition) }
          })
      }
    }

    common[firsts[at]].retain(edition => class.accepts.has(edition))
  }

  List.filled_by(firsts.size, at => if common[firsts[at]].is_empty() {
    Size(at)
  } else {
    firsts[at]
  })
}

// A teacher is *joinable* if they have two or more classes, and those accept an edition in common.
pub fn joinable(leaders: [Size]) -> List<Size> {
  claim result.is_empty() == every class, leader in leaders { leader == class }

  var is_followed = List.filled(leaders.size, false)
  for class, leader in leaders {
    invariant every done in 0..class {
      leaders[done] == done or is_followed.get(leaders[done]) == true
    }

    if leader != class { is_followed[leader] = true }
  }

  marked(is_followed)
}

pub fn has_joinable(district: District) -> Bool {
  claim result == rules.has_joinable_teacher(district)

  not joinable(leaders(district)).is_empty()
}

// With up to this many joinable teachers, there's time to try every set of them.
pub const few = 4

// The empty set comes first.
pub fn every_set(teachers: [Size]) -> List<List<Size>> {
  var sets: List<List<Size>> = [[]]
  for teacher in teachers { sets.append(sets.map(set => set + [teacher])) }
  sets
}

// Only the classes of the `kept` teachers still follow their leaders.
pub fn only(leaders: [Size], kept: [Size]) -> List<Size> {
  wanted = Set.of(kept)
  List.filled_by(leaders.size, class => if wanted.has(leaders[class]) {
    leaders[class]
  } else {
    Size(class)
  })
}

// The leaders who have a follower with another edition.
pub fn split_leaders(leaders: [Size], editions: [Size]) -> List<Size> {
  claim is_rising(result)
  claim every teacher: Size {
    result.has(teacher)
      == any class, leader in leaders { leader == teacher and editions[class] != editions[leader] }
  }

  var is_split = List.filled(leaders.size, false)
  for class, leader in leaders {
    invariant is_split.size == leaders.size and every done in 0..class {
      editions[done] == editions[leaders[done]] or is_split.get(leaders[done]) == true
    }

    invariant every teacher in 0..is_split.size {
      if is_split[teacher] {
        any done in 0..class {
          leaders[done] == teacher and editions[done] != editions[teacher]
        }
      }
    }

    if editions[class] != editions[leader] { is_split[leader] = true }
  }

  marked(is_split)
}

// The leaders who have followers, all with the same edition.
pub fn unsplit_leaders(leaders: [Size], editions: [Size]) -> List<Size> {
  split = Set.of(split_leaders(leaders, editions))
  joinable(leaders).filter(leader => not split.has(leader))
}

// These are the teachers who get more than one edition, each once and in order, and no others.
pub spec fn are_split_by(teachers: [Size], district: District, plan: [Delivery]) -> Bool {
  is_rising(teachers) and every class: Size {
    teachers.has(class)
      == (rules.is_first_class(district, class) and rules.is_split(district, plan, class))
  }
}

pub fn split_by(district: District, plan: [Delivery]) -> List<Size> {
  proved require rules.is_valid(district, plan)
  claim are_split_by(result, district, plan)

  editions = orders.class_sets(district, plan).map(set => set.edition)
  split_leaders(first_classes(district), editions)
}

spec fn is_rising(positions: [Size]) -> Bool {
  every later in 0..positions.size {
    every earlier in 0..later { positions[earlier] < positions[later] }
  }
}

// The positions that are true.
fn marked(marks: [Bool]) -> List<Size> {
  claim is_rising(result)
  claim every at: Size { result.has(at) == (at < marks.size and marks[at]) }

  var positions = List<Size>()
  for at, is_marked in marks {
    if is_marked { positions.push(at) }
  }

  positions
}
