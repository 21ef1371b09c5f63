// The cheapest way to get one edition to the schools that want it, if books only travel between
// schools that are *joined*. It's kept up to date as demand changes, and as schools are joined and
// parted.
//
// It solves supply.stet's problem, with the same weights. But where a Supply looks at every school
// for each change, a Flow only looks at the few that are joined to the one that changed.
import ./district { District }
import ./plan { Source }
import ./supply

const unreached = Int.max_value()

// Each school is two nodes: a *giver*, which has its stock, and a *taker*, which has its demand.
fn giver_of(school: Size) -> Size { 2 * school }
fn taker_of(school: Size) -> Size { 2 * school + 1 }

// A link joins a giver and a taker, and is listed at both.
//
// Their potentials never add up to more than its weight, and add up to exactly that if it has
// copies. The same goes for a node's potential and its outlet. That's what makes the flow cheapest.
type Node {
  links: List<Link>,
  outlet: Outlet,
  potential: Int = 0,
  distance: Int = unreached,  // in the search that's under way
  parent: Size = 0,           // the node that the search came from
}

data Link { other: Size, weight: Int, copies: Int = 0 }

// The copies that are on no link: those that a giver has left over, or that a taker buys.
data Outlet { weight: Int, copies: Int }

data Visit { distance: Int, node: Size }

pub type Flow {
  district: read District,
  cent: Int,
  nodes: List<Node>,
  reached: List<Size> = [],  // by the search that's under way
  queue: Heap<Visit> = Heap(),
  pub readonly weight: Int = 0,  // of all the shipments and purchases
  pub readonly work: Int = 0,    // in the units of Supply.work
}

// At first no schools are joined, and none wants anything. A copy is bought for `price`.
pub fn Flow.new(district: District, edition: Size, price: Size) -> Flow {
  cent = supply.weight_of_a_cent(district)
  var nodes = List<Node>()
  for school, stock in district.usable {
    nodes.push(Node {
      links: [Link { other: taker_of(school), weight: 0 }],
      outlet: Outlet { weight: 0, copies: stock[edition] },
    })

    nodes.push(Node {
      links: [Link { other: giver_of(school), weight: 0 }],
      outlet: Outlet { weight: price * cent + 1, copies: 0 },
    })
  }

  Flow { district, cent, nodes }
}

// Each copy added to a school's demand weighs at least this, and each one removed saves at most
// this. The bounds for several schools can be added together.
pub fn Flow.marginal_weight(self, school: Size) -> Int { @nodes[taker_of(school)].potential }

// Where a school's copies come from.
pub fn Flow.sources(self, school: Size) -> List<(Source, Int)> {
  taker = @nodes[taker_of(school)]
  var sources = List<(Source, Int)>()
  for link in taker.links {
    if link.copies > 0 { sources.push((:school(link.other / 2), link.copies)) }
  }

  if taker.outlet.copies > 0 { sources.push((:bought, taker.outlet.copies)) }
  sources
}

// A school's demand mustn't go below 0.
pub fn Flow.change_demand(edit self, school: Size, change: Int) {
  taker = taker_of(school)
  if change >= 0 { return @place(taker, change) }

  // Each step gives up copies from the dearest source, which is the likeliest to stay given up.
  var left = -change
  while left > 0 {
    bought = min(left, @nodes[taker].outlet.copies)
    if bought > 0 {
      @add_to_outlet(taker, -bought)
      left -= bought
      continue
    }

    Link { other, copies, .. } = @nodes[taker].links.max_by(link => if link.copies > 0 {
      link.weight
    } else {
      -1
    }) else panic("a school is linked to itself")

    returned = min(left, copies)
    @add_to_link(taker, other, -returned)
    @place(other, returned)
    left -= returned
  }
}

// Lets books travel both ways between two schools that weren't joined.
pub fn Flow.join(edit self, one: Size, other: Size) {
  @link(one, other)
  @link(other, one)
}

pub fn Flow.separate(edit self, one: Size, other: Size) {
  @unlink(giver_of(one), taker_of(other))
  @unlink(giver_of(other), taker_of(one))
}

fn Flow.link(edit self, sender: Size, receiver: Size) {
  (giver, taker) = (giver_of(sender), taker_of(receiver))
  weight = @district.transfer_prices[sender][receiver] * @cent + 1

  // If the link beats the receiver's sources, its demand is met afresh. A taker that has no copies
  // is free to lower its potential.
  is_better = weight < @nodes[giver].potential + @nodes[taker].potential
  demand = if is_better { @copies_at(taker) } else { 0 }
  @change_demand(receiver, -demand)
  @nodes[taker].potential = min(@nodes[taker].potential, weight - @nodes[giver].potential)
  @nodes[giver].links.push(Link { other: taker, weight })
  @nodes[taker].links.push(Link { other: giver, weight })
  @change_demand(receiver, demand)
}

fn Flow.unlink(edit self, giver: Size, taker: Size) {
  Link { weight, copies, .. } = @nodes[giver].links.swap_remove(@position(giver, taker))
  _ = @nodes[taker].links.swap_remove(@position(taker, giver))
  @weight -= copies * weight
  @work += 40 + @nodes[giver].links.size + @nodes[taker].links.size
  @place(giver, copies)
  @place(taker, copies)
}

fn Flow.copies_at(self, node: Size) -> Int {
  @nodes[node].outlet.copies + @nodes[node].links.sum(link => link.copies)
}

fn Flow.position(self, node: Size, other: Size) -> Size {
  @nodes[node].links.find_where(link => link.other == other) else panic("the nodes are linked")
}

fn Flow.add_to_link(edit self, node: Size, other: Size, copies: Int) {
  (here, there) = (@position(node, other), @position(other, node))
  @nodes[node].links[here].copies += copies
  @nodes[other].links[there].copies += copies
  @weight += copies * @nodes[node].links[here].weight
  @work += 20 + here + there
}

fn Flow.add_to_outlet(edit self, node: Size, copies: Int) {
  @nodes[node].outlet.copies += copies
  @weight += copies * @nodes[node].outlet.weight
}

// Finds a home for copies that a giver has, or a source for copies that a taker lacks.
//
// Nodes of the same kind as `start` are *near*, and the others are *far*. A route adds copies to a
// link from a near node, and takes them off a link from a far one. It ends at an outlet.
fn Flow.place(edit self, start: Size, copies: Int) {
  var left = copies
  while left > 0 {
    end = @find_route(start)
    var moved = if is_near(end, start) { left } else { min(left, @nodes[end].outlet.copies) }
    var node = end
    while node != start {
      parent = @nodes[node].parent
      if is_near(node, start) {
        moved = min(moved, @nodes[node].links[@position(node, parent)].copies)
      }

      node = parent
    }

    @add_to_outlet(end, if is_near(end, start) { moved } else { -moved })
    node = end
    while node != start {
      parent = @nodes[node].parent
      @add_to_link(node, parent, if is_near(node, start) { -moved } else { moved })
      node = parent
    }

    left -= moved
  }
}

fn is_near(node: Size, start: Size) -> Bool { node % 2 == start % 2 }

// Dijkstra's search, on weights that are reduced by the potentials. Returns the node whose outlet
// ends the lightest route, and shifts the potentials to make that route's steps tight.
fn Flow.find_route(edit self, start: Size) -> Size {
  var shortest = Visit { distance: unreached, node: start }
  @settle_near(start, start, 0, edit shortest)
  while @queue.pop(is_nearer) is some(visit) and visit.distance < shortest.distance {
    if visit.distance > @nodes[visit.node].distance { continue }
    for at in 0..@nodes[visit.node].links.size {
      Link { other, copies, .. } = @nodes[visit.node].links[at]
      if copies > 0 and @nodes[other].distance == unreached {
        @settle_near(other, visit.node, visit.distance, edit shortest)
      }
    }

    @work += 30 + 2 * @nodes[visit.node].links.size
  }

  for at in @reached {
    edit node = @nodes[at]
    shift = max(shortest.distance - node.distance, 0)
    node.potential += if is_near(at, start) { shift } else { -shift }
    node.distance = unreached
  }

  @work += 20 + 20 * @reached.size
  @reached.clear()
  @queue.clear()
  shortest.node
}

fn Flow.settle_near(edit self, node: Size, parent: Size, distance: Int, edit shortest: Visit) {
  @reach(node, parent, distance)
  base = distance - @nodes[node].potential
  to_outlet = base + @nodes[node].outlet.weight
  if to_outlet < shortest.distance { shortest = Visit { distance: to_outlet, node } }

  for at in 0..@nodes[node].links.size {
    Link { other, weight, .. } = @nodes[node].links[at]
    visit = Visit { distance: base + weight - @nodes[other].potential, node: other }
    if visit.distance >= min(shortest.distance, @nodes[other].distance) { continue }
    @reach(other, node, visit.distance)
    if @nodes[other].outlet.copies > 0 { shortest = visit } else { @queue.push(visit, is_nearer) }
  }

  @work += 5 * @nodes[node].links.size
}

fn Flow.reach(edit self, node: Size, parent: Size, distance: Int) {
  if @nodes[node].distance == unreached { @reached.push(node) }
  @nodes[node].distance = distance
  @nodes[node].parent = parent
}

fn is_nearer(one: Visit, other: Visit) -> Bool { one.distance < other.distance }
