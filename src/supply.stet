// The cheapest way to get one edition to the schools that want it, kept up to date as their demand
// changes. The search changes it a great many times, so it's repaired and never solved afresh.
//
// This is a transportation problem, solved by successive shortest paths. The *takers* are the
// schools, and then a shelf that takes the leftovers for nothing. The *givers* are the schools, and
// then the seller, who never runs out. Every copy of a giver's is always with some taker.
import ./district { District }
import ./plan { Source }

// A *weight* is a price in cents, scaled up, plus 1 for each copy that has to come from elsewhere.
// So of two plans that cost the same, the one that moves fewer books weighs less.
pub fn weight_of_a_cent(district: District) -> Int { district.students() + 1 }

const unreached = Int.max_value()

// A taker or a giver. Its lists have an item for each node on the other side.
type Node { weights: List<Int>, copies: List<Int> }

// The nodes of one side.
//
// A giver's and a taker's potentials never add up to more than the weight between them, and add up
// to exactly that wherever copies go. That's what makes the shipments the cheapest.
type Side {
  nodes: List<Node>,
  potentials: List<Int>,
  distances: List<Int>,  // in the latest search for a route
  parents: List<Size?>,  // the node on the other side that the search came from
  is_settled: List<Bool>,
}

pub type Supply {
  takers: Side,
  givers: Side,
  pub readonly weight: Int = 0,  // of all the shipments and purchases
  pub readonly work: Int = 0,    // roughly how many list items have been visited so far
}

// At first no school wants anything, so every copy is on the shelf.
pub fn Supply.new(district: District, edition: Size) -> Supply {
  last = district.schools.size
  cent = weight_of_a_cent(district)
  students = district.students()
  givers = List.filled_by(last + 1, giver => {
    source = source_of(giver, last)
    stock = if source is :school(school) { district.usable[school][edition] } else { students + 1 }
    Node {
      weights: List.filled_by(last + 1, taker => {
        if taker == last or taker == giver { return 0 }
        plan.price(district, edition, source, taker) * cent + 1
      }),
      copies: List.filled_by(last + 1, taker => if taker == last { stock } else { 0 }),
    }
  })

  takers = List.filled_by(last + 1, taker => Node {
    weights: givers.map(giver => giver.weights[taker]),
    copies: givers.map(giver => giver.copies[taker]),
  })

  Supply { takers: Side.new(takers), givers: Side.new(givers) }
}

fn source_of(giver: Size, school_count: Size) -> Source {
  if giver == school_count { :bought } else { :school(giver) }
}

fn Side.new(take nodes: List<Node>) -> Side {
  size = nodes.size
  Side {
    nodes,
    potentials: List.filled(size, 0),
    distances: List.filled(size, unreached),
    parents: List.filled(size, none),
    is_settled: List.filled(size, false),
  }
}

// Each copy added to a school's demand weighs at least this, and each one removed saves at most
// this. The bounds for several schools can be added together.
pub fn Supply.marginal_weight(self, school: Size) -> Int { @takers.potentials[school] }

// One more copy in a school's stock would save at most this weight.
pub fn Supply.rent(self, school: Size) -> Int { -@givers.potentials[school] }

// Where a school's copies come from.
pub fn Supply.sources(self, school: Size) -> List<(Source, Int)> {
  copies = @takers.nodes[school].copies
  var sources = List<(Source, Int)>()
  for giver, count in copies {
    if count > 0 { sources.push((source_of(giver, copies.size - 1), count)) }
  }

  sources
}

// A school's demand mustn't go below 0, nor the total above the district's number of students.
pub fn Supply.change_demand(edit self, school: Size, change: Int) {
  shelf = @takers.nodes.size - 1
  var left = change.abs()
  while left > 0 {
    // Both searches start at the school, since the shelf touches too many givers to start from.
    moved = if change > 0 {
      reroute(edit @takers, edit @givers, :near, school, left, edit @work)
    } else {
      reroute(edit @givers, edit @takers, :far, school, left, edit @work)
    }

    // The route's steps are all tight, so its weight is the difference between its ends'
    // potentials.
    @weight += change.sign() * moved * (@takers.potentials[school] - @takers.potentials[shelf])
    left -= moved
  }
}

// A route goes back and forth between the sides. A step from a near node to a far one adds copies
// between the two, and a step from a far node to a near one removes some.
type Bank = near | far

data Step { near: Size, far: Size, is_adding: Bool }

// Moves up to `wanted` copies along the lightest route between a school and the shelf, which are
// both on `bank`, and returns how many it moved.
fn reroute(
  edit near: Side,
  edit far: Side,
  bank: Bank,
  school: Size,
  wanted: Int,
  edit work: Int,
) -> Int {
  length = find_route(edit near, edit far, bank, school, edit work)
  near.shift_potentials(length, 1)
  far.shift_potentials(length, -1)

  steps = route(near, far, bank)
  var moved = wanted
  for step in steps {
    if not step.is_adding { moved = min(moved, near.nodes[step.near].copies[step.far]) }
  }

  for step in steps {
    change = if step.is_adding { moved } else { -moved }
    near.nodes[step.near].copies[step.far] += change
    far.nodes[step.far].copies[step.near] += change
  }

  moved
}

// Dijkstra's search, on weights that are reduced by the potentials. Returns the shelf's distance.
fn find_route(edit near: Side, edit far: Side, bank: Bank, school: Size, edit work: Int) -> Int {
  size = near.nodes.size
  shelf = size - 1
  near.forget_search()
  far.forget_search()
  work += 4 * size
  match bank {
    :near => settle_near(edit near, edit far, school, 0)
    :far => far.distances[school] = 0
  }

  loop {
    nearest = far.nearest_unsettled()
    distance = far.distances[nearest]
    far.is_settled[nearest] = true
    work += 2 * size
    if bank is :far and nearest == shelf { return distance }
    if bank is :near and far.nodes[nearest].copies[shelf] > 0 {
      near.parents[shelf] = nearest
      return distance
    }

    for node in 0..size {
      if far.nodes[nearest].copies[node] > 0 and not near.is_settled[node] {
        near.parents[node] = nearest
        settle_near(edit near, edit far, node, distance)
        work += size
      }
    }
  }
}

fn settle_near(edit near: Side, edit far: Side, node: Size, distance: Int) {
  near.is_settled[node] = true
  near.distances[node] = distance
  base = distance - near.potentials[node]
  for other, weight in near.nodes[node].weights {
    through = base + weight - far.potentials[other]
    if through < far.distances[other] {
      far.distances[other] = through
      far.parents[other] = node
    }
  }
}

// The steps of the route that was just found, from the shelf back to the school.
fn route(near: Side, far: Side, shelf_bank: Bank) -> List<Step> {
  var steps = List<Step>(), bank = shelf_bank, node: Size = near.nodes.size - 1
  loop {
    match bank {
      :near => {
        parent = near.parents[node] else return steps
        steps.push(Step { near: node, far: parent, is_adding: false })
        (bank, node) = (:far, parent)
      }
      :far => {
        parent = far.parents[node] else return steps
        steps.push(Step { near: parent, far: node, is_adding: true })
        (bank, node) = (:near, parent)
      }
    }
  }
}

fn Side.forget_search(edit self) {
  @distances.fill(unreached)
  @parents.fill(none)
  @is_settled.fill(false)
}

// A tie goes to the last node, which is the shelf or the seller, since either ends the search.
fn Side.nearest_unsettled(self) -> Size {
  var nearest: Size? = none, least = unreached
  for node, distance in reverse @distances {
    if distance < least and not @is_settled[node] { (nearest, least) = (node, distance) }
  }

  nearest else panic("the seller never runs out, and a school only returns what it has")
}

fn Side.shift_potentials(edit self, length: Int, sign: Int) {
  for node, is_settled in @is_settled {
    if is_settled { @potentials[node] += sign * (length - @distances[node]) }
  }
}
