// A choice of editions and of trips, with the cheapest shipments for that choice.
import ./choices { Choices }
import ./district { District }
import ./draft
import ./flow { Flow }
import ./outlines { Outline }
import ./plan { Delivery }
import ./supply
import ./trips { Trip }

pub type Routing {
  pub readonly district: read District,
  pub readonly partners: List<List<Size>>,  // by school, the schools that it has a trip with
  trip_count: Int = 0,
  editions: List<Size>,  // by class
  flows: List<Flow>,     // by edition
  cent: Int,
  charges: Int = 0,  // in cents, for all the trips, even those that carry nothing
}

pub fn Routing.new(district: District, outline: Outline) -> Routing {
  from district

  var flows = List<Flow>()
  for edition, listed in district.editions { flows.push(Flow(district, edition, listed.price)) }
  var routing = Routing {
    district,
    partners: List.filled(district.schools.size, List<Size>()),
    editions: outline.editions,
    flows,
    cent: supply.weight_of_a_cent(district),
  }

  for (one, other) in outline.trips { routing.toggle_trip(one, other) }
  for class, wanted in district.classes {
    routing.flows[outline.editions[class]].change_demand(wanted.school, wanted.students)
  }

  routing
}

// Drops trips until each one that's left carries something, and costs no more than its books. That
// never adds weight, since those books could be bought instead.
pub fn without_losses(district: District, outline: Outline) -> Routing {
  from district

  var routing = Routing(district, outline)
  loop {
    kept = trips.needed(district, routing.deliveries()).filter(trip => trip.pays())
    if kept.size == routing.trip_count { return routing }
    routing = Routing(district, outlines.of(outline.editions, kept))
  }
}

// Adds a trip between two schools, or drops it if they have one.
pub fn Routing.toggle_trip(edit self, one: Size, other: Size) {
  if @partners[one].has(other) {
    @partners[one].retain(partner => partner != other)
    @partners[other].retain(partner => partner != one)
    @trip_count -= 1
    @charges -= trips.charge(@district, one, other)
    for edit flow in @flows { flow.separate(one, other) }
  } else {
    @partners[one].push(other)
    @partners[other].push(one)
    @trip_count += 1
    @charges += trips.charge(@district, one, other)
    for edit flow in @flows { flow.join(one, other) }
  }
}

// No plan needs more trips than there are students, and with more its weight could overflow.
pub fn Routing.has_room_for_a_trip(self) -> Bool { @trip_count < @cent - 1 }

pub fn Routing.outline(self) -> Outline {
  var pairs = List<(Size, Size)>()
  for school, partners in @partners {
    for partner in partners {
      if school < partner { pairs.push((school, partner)) }
    }
  }

  Outline { editions: @editions, trips: pairs }
}

pub fn Routing.deliveries(self) -> List<Delivery> {
  sources = @flows.map(flow => List.filled_by(@partners.size, school => flow.sources(school)))
  draft.share_out(@district, @editions, sources)
}

pub Routing is Choices {
  fn all(self) -> List<Size> { @editions }
  fn edition_of(self, class: Size) -> Size { @editions[class] }
  fn weight(self) -> Int { @charges * @cent + @flows.sum(flow => flow.weight) }
  fn work(self) -> Int { @flows.sum(flow => flow.work) }

  fn marginal_weight(self, class: Size, edition: Size) -> Int {
    wanted = @district.classes[class]
    wanted.students * @flows[edition].marginal_weight(wanted.school)
  }

  fn change(edit self, class: Size, edition: Size) {
    wanted = @district.classes[class]
    @flows[@editions[class]].change_demand(wanted.school, -wanted.students)
    @flows[edition].change_demand(wanted.school, wanted.students)
    @editions[class] = edition
  }

  fn trade(edit self, one: Size, other: Size) {
    (first, second) = (@editions[one], @editions[other])
    choices.trade_demand(@district, one, first, other, second, (edition, school, change) => {
      @flows[edition].change_demand(school, change)
    })

    @editions.swap(one, other)
  }
}
