// Slow, plain answers to compare the search's with. They share no code with it.
import graph
import ./district { Class, District }

// The least that it costs to meet each school's demand for an edition, by the library's solver.
pub fn least_cost(district: District, edition: Size, demand: [Int]) -> Int {
  // The nodes are each school's stock, each school's classes, a source and a sink.
  count = district.schools.size
  (source, sink) = (2 * count, 2 * count + 1)
  plenty = demand.sum()
  var edges = List<(Int, Int, Int, Int)>()
  for school in 0..count {
    edges.push((source, school, district.usable[school][edition], 0))
    edges.push((source, count + school, plenty, district.editions[edition].price))
    edges.push((count + school, sink, demand[school], 0))
    for receiver in 0..count {
      price = if receiver == school { 0 } else { district.transfer_prices[school][receiver] }
      edges.push((school, count + receiver, plenty, price))
    }
  }

  network = graph.Network.from_edges(sink + 1, edges.map(edge => (edge.0, edge.1)))
    else panic("the edges join known nodes")
  prices = edges.map(edge => u32(edge.3))
  flow = network.min_cost_flow(source, sink, edges.map(edge => u32(edge.2)), prices, plenty)
  Int(flow.cost(prices))
}

// The least that any valid plan costs, by solving every choice of editions from scratch.
pub fn cheapest_by_brute_force(district: District) -> Int {
  var choice_count = 1, cheapest = Int.max_value()
  for class in district.classes { choice_count *= class.accepts.size }
  for choice in 0..choice_count {
    var demand = List.filled(district.editions.size, List.filled(district.schools.size, 0))
    var digits = choice
    for class in district.classes {
      demand[class.accepts[digits % class.accepts.size]][class.school] += class.students
      digits /= class.accepts.size
    }

    var cost = 0
    for edition, wanted in demand { cost += least_cost(district, edition, wanted) }
    cheapest = min(cheapest, cost)
  }

  cheapest
}

// The least that the schools can spend without shipping, and then the fewest copies that they can
// buy for it. It tries every choice of editions at each school.
pub fn least_without_shipping(district: District) -> (Int, Int) {
  var cents = 0, copies = 0
  for school, stock in district.usable {
    classes = district.classes.filter(class => class.school == school)
    least = least_to_buy(district, classes, stock.map(count => -count))
    cents += least.0
    copies += least.1
  }

  (cents, copies)
}

fn least_to_buy(district: District, classes: [Class], shortages: [Int]) -> (Int, Int) {
  class = classes.first() else {
    var cents = 0
    for at, edition in district.editions { cents += max(shortages[at], 0) * edition.price }
    return (cents, shortages.sum(shortage => max(shortage, 0)))
  }

  bills = class.accepts.map(edition => {
    var after = copy shortages
    after[edition] += class.students
    least_to_buy(district, classes[1..], after)
  })

  bills.min() else panic("a class accepts at least one edition")
}

// The schools that have classes and can supply themselves lose both their classes and their books.
pub fn without_settled(district: District) -> District {
  var classes = district.classes, stock = district.usable
  for school, edit shelves in stock {
    own = classes.filter(class => class.school == school)
    if own.is_empty() or not can_supply(own, shelves) { continue }
    classes.retain(class => class.school != school)
    shelves.fill(0)
  }

  District { ..district, classes, usable: stock }
}

fn can_supply(classes: [Class], stock: [Size]) -> Bool {
  class = classes.first() else return true
  class.accepts.any(edition => {
    var left = copy stock
    left[edition] = Size.of(left[edition] - class.students) else return false
    can_supply(classes[1..], left)
  })
}
