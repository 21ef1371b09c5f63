// Which classes share a teacher. A teacher is known by the position of their first class.
import ./district { District }
import ./orders
import ./plan { Delivery }
import ./rules

// A class that has no teacher stands for itself.
fn first_class(district: District, at: Size) -> Size {
  class = district.classes[at]
  if class.teacher is none { return at }
  district.classes.find_where(
    other => other.school == class.school and other.teacher == class.teacher
  ) else panic("the class itself is found")
}

// These are the teachers who get more than one edition, each once and in order, and no others.
pub spec fn are_split_by(teachers: [Size], district: District, plan: [Delivery]) -> Bool {
  every later in 0..teachers.size {
    every earlier in 0..later { teachers[earlier] < teachers[later] }
  }
    and every class: Size {
      teachers.has(class)
        == (rules.is_first_class(district, class) and rules.is_split(district, plan, class))
    }
}

pub fn split_by(district: District, plan: [Delivery]) -> List<Size> {
  proved require rules.is_valid(district, plan)
  claim are_split_by(result, district, plan)

  sets = orders.class_sets(district, plan)
  var is_split = List.filled(sets.size, false)
  for class, set in sets {
    teacher = first_class(district, class)
    if set.edition != sets[teacher].edition { is_split[teacher] = true }
  }

  marked(is_split)
}

// The positions that are true.
fn marked(marks: [Bool]) -> List<Size> {
  var positions = List<Size>()
  for at, is_marked in marks {
    if is_marked { positions.push(at) }
  }

  positions
}
