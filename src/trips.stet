// The van's trips for a plan. One trip carries every parcel between two schools, in both
// directions.
import ./district { District }
import ./plan { Delivery }
import ./rules

// `from` is the school that comes first in the district.
pub data Trip { from: Size, to: Size, charge: Size, load: Load }

pub data Load {
  out: Int = 0,      // copies
  back: Int = 0,     // copies
  freight: Int = 0,  // on all of them
  worth: Int = 0,    // what buying them would cost
}

// These are the trips that the plan needs, each once and in order, and no others.
pub spec fn are_trips_of(trips: [Trip], district: District, plan: [Delivery]) -> Bool {
  every trip in trips { is_trip_of(trip, district, plan) }
    and are_in_order(trips)
    and every from in 0..district.schools.size {
      every to in from + 1..district.schools.size {
        if rules.needs_trip(district, plan, from, to) { has_trip(trips, from, to) }
      }
    }
}

pub spec fn is_trip_of(trip: Trip, district: District, plan: [Delivery]) -> Bool {
  trip.from < trip.to < district.schools.size
    and trip.charge == rules.trip_charge(district, trip.from, trip.to)
    and trip.load.out + trip.load.back > 0
    and is_load(trip.load, district, plan, trip.from, trip.to)
}

spec fn is_load(load: Load, district: District, plan: [Delivery], from: Int, to: Int) -> Bool {
  load.out == rules.copies_carried(district, plan, from, to)
    and load.back == rules.copies_carried(district, plan, to, from)
    and load.freight == rules.freight_between(district, plan, from, to)
    and load.worth == rules.worth_between(district, plan, from, to)
}

spec fn are_in_order(trips: [Trip]) -> Bool {
  every later in 0..trips.size {
    every earlier in 0..later {
      trips[earlier].from < trips[later].from
        or (trips[earlier].from == trips[later].from and trips[earlier].to < trips[later].to)
    }
  }
}

spec fn has_trip(trips: [Trip], from: Int, to: Int) -> Bool {
  any trip in trips { trip.from == from and trip.to == to }
}

pub fn needed(district: District, plan: [Delivery]) -> List<Trip> {
  claim are_trips_of(result, district, plan)
  claim result.sum(trip => trip.charge) == rules.cost_of_trips(district, plan)

  var trips = List<Trip>()
  for from in 0..district.schools.size {
    invariant trips.sum(trip => trip.charge)
      == range_list(0, from).sum(done => rules.cost_of_trips_from(district, plan, done))

    loads = loads_from(district, plan, from)
    spec before = trips.sum(trip => trip.charge)
    for to in from + 1..district.schools.size {
      invariant trips.sum(trip => trip.charge)
        == before
          + range_list(from + 1, to).sum(done => rules.charge_paid(district, plan, from, done))

      prove (loads[to].out + loads[to].back > 0) == rules.needs_trip(district, plan, from, to)
      if loads[to].out + loads[to].back > 0 {
        trips.push(Trip { from, to, charge: charge(district, from, to), load: loads[to] })
      }
    }
  }

  trips
}

// What travels between one school and each of the later ones, by school.
fn loads_from(district: District, plan: [Delivery], from: Size) -> List<Load> {
  claim result.size == district.schools.size
  claim every to in from + 1..result.size { is_load(result[to], district, plan, from, to) }

  var loads = List.filled(district.schools.size, Load {})
  for delivery in plan {
    :school(sender) = delivery.source else continue
    receiver = district.classes[delivery.class].school
    if sender == receiver or min(sender, receiver) != from { continue }

    edit load = loads[max(sender, receiver)]
    if sender == from { load.out += delivery.copies } else { load.back += delivery.copies }
    load.freight += delivery.copies * district.transfer_prices[sender][receiver]
    load.worth += delivery.copies * district.editions[delivery.edition].price
  }

  loads
}

// The schools may be in either order.
pub fn charge(district: District, one: Size, other: Size) -> Size {
  claim result == rules.trip_charge(district, min(one, other), max(one, other))

  charges = district.trip_charges else return 0
  charges[min(one, other)][max(one, other)]
}

// A trip *pays* if it costs no more, with its freight, than buying the books that it carries.
pub fn Trip.pays(self) -> Bool { @charge + @load.freight <= @load.worth }

pub fn all_pay(district: District, plan: [Delivery]) -> Bool {
  claim result == rules.every_trip_pays(district, plan)

  needed(district, plan).all(trip => trip.pays())
}
