// A second way to find the best plan, for districts that are too large for brute force. It shares
// no code or bound with the search. It lets classes mix editions, which the library's solver can
// handle, and then tries each edition for a class that did mix them.
import graph
import ./district { District }

// A plan's cost in cents, and then how many copies it sends or buys. A lower score is better.
pub type Score = (Int, Int)

pub fn best_score(district: District) -> Score {
  var least = Int.max_value()
  lower(edit least, district, district.classes.map(class => copy class.accepts))
  (least / cent(district), least % cent(district))
}

// Tries every set of trips, and pays for all of them. Other schools are too dear to send between.
pub fn best_score_with_trips(district: District) -> Score {
  charges = district.trip_charges else return best_score(district)
  count = district.schools.size
  too_high = district.editions.sum(edition => edition.price) + 1
  var best: Score = (Int.max_value(), 0)
  for set in 0..1 << (count * (count - 1) / 2) {
    var transfer_prices = district.transfer_prices, paid = 0, bits = set
    for to in 0..count {
      for from in 0..to {
        if bits % 2 == 1 {
          paid += charges[from][to]
        } else {
          transfer_prices[from][to] = too_high
          transfer_prices[to][from] = too_high
        }

        bits /= 2
      }
    }

    if paid > best.0 { continue }
    (cents, moved) = best_score(District { ..district, transfer_prices })
    if (cents + paid, moved) < best { best = (cents + paid, moved) }
  }

  best
}

// Tries every edition for each of these teachers, who are known by their first classes.
pub fn best_score_together(district: District, teachers: [Size]) -> Score {
  teacher = teachers.first() else return best_score_with_trips(district)
  scores = common_editions(district, teacher).map(edition => {
    var classes = district.classes
    for at in classes_with(district, teacher) { classes[at].accepts = [edition] }
    best_score_together(District { ..district, classes }, teachers[1..])
  })

  scores.min() else panic("the teacher is joinable")
}

pub fn joinable_teachers(district: District) -> List<Size> {
  List.filled_by(district.classes.size, class => Size(class)).filter(class => {
    classes = classes_with(district, class)
    classes.size > 1 and classes[0] == class and not common_editions(district, class).is_empty()
  })
}

// The teachers whose bits are set in the number `set`.
pub fn subset(teachers: [Size], set: Int) -> List<Size> {
  teachers.filter(teacher => (set >> (teachers.find(teacher) else 0)) & 1 == 1)
}

// The classes that have this one's teacher.
fn classes_with(district: District, class: Size) -> List<Size> {
  own = district.classes[class]
  List.filled_by(district.classes.size, at => Size(at)).filter(at => {
    other = district.classes[at]
    other.teacher is not none and other.teacher == own.teacher and other.school == own.school
  })
}

fn common_editions(district: District, class: Size) -> List<Size> {
  district.classes[class].accepts.filter(edition => {
    classes_with(district, class).all(at => district.classes[at].accepts.has(edition))
  })
}

// A cent outweighs moving every copy.
fn cent(district: District) -> Int { district.classes.sum(class => class.students) + 1 }

// Lowers `least` to the weight of the best plan in which each class has an edition that's allowed.
fn lower(edit least: Int, district: District, allowed: [List<Size>]) {
  (weight, used) = solve_with_mixing(district, allowed)
  if weight >= least { return }
  mixed = List.filled_by(used.size, class => class).filter(class => used[class].size > 1)
  class = mixed.max_by(each => district.classes[each].students) else {
    least = weight
    return
  }

  var narrowed = copy allowed
  for edition in allowed[class] {
    narrowed[class] = [edition]
    lower(edit least, district, narrowed)
  }
}

data Edge { from: Int, to: Int, capacity: Int, weight: Int = 0, serves: (Size, Size)? = none }

// Returns the least weight, and the editions that each class gets for it.
fn solve_with_mixing(district: District, allowed: [List<Size>]) -> (Int, List<List<Size>>) {
  // The nodes are the classes, each school's stock of each edition, a source and a sink.
  first_stock = district.classes.size
  source = first_stock + district.schools.size * district.editions.size
  (sink, plenty) = (source + 1, cent(district))
  var edges = List<Edge>()
  for edition, listed in district.editions {
    takers =
      List.filled_by(allowed.size, class => class).filter(class => allowed[class].has(edition))
    for class in takers {
      weight = listed.price * plenty + 1
      edges.push(Edge {
        from: source,
        to: class,
        capacity: plenty,
        weight,
        serves: (class, edition),
      })
    }

    for sender, prices in district.transfer_prices {
      stock = first_stock + sender * district.editions.size + edition
      edges.push(Edge { from: source, to: stock, capacity: district.usable[sender][edition] })
      for class in takers {
        receiver = district.classes[class].school
        weight = if receiver == sender { 0 } else { prices[receiver] * plenty + 1 }
        edges.push(Edge {
          from: stock,
          to: class,
          capacity: plenty,
          weight,
          serves: (class, edition),
        })
      }
    }
  }

  for at, class in district.classes {
    edges.push(Edge { from: at, to: sink, capacity: class.students })
  }

  network = graph.Network.from_edges(sink + 1, edges.map(edge => (edge.from, edge.to)))
    else panic("the edges join known nodes")
  weights = edges.map(edge => u32(edge.weight))
  flow = network.min_cost_flow(source, sink, edges.map(edge => u32(edge.capacity)), weights, plenty)
  var used = List.filled(allowed.size, List<Size>())
  for at, edge in edges {
    if flow.edge_flows[at] > 0 and edge.serves is some((class, edition)) {
      used[class].push_unique(edition)
    }
  }

  (Int(flow.cost(weights)), used)
}
