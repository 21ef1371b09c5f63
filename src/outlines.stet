// An *outline* is the part of a plan that has to be chosen. The cheapest shipments and purchases
// follow from it, so it's what one search hands to the next.
import ./district { District }
import ./plan { Delivery }
import ./trips { Trip }

pub data Outline {
  editions: List<Size>,       // by class
  trips: List<(Size, Size)>,  // the pairs of schools that books may travel between
}

pub fn of(editions: [Size], listed: [Trip]) -> Outline {
  Outline { editions, trips: listed.map(trip => (trip.from, trip.to)) }
}

// It only lists trips where they're charged for.
pub fn of_plan(district: District, deliveries: [Delivery]) -> Outline {
  needed = if district.trip_charges is none {
    List<Trip>()
  } else {
    trips.needed(district, deliveries)
  }

  of(editions_of(district, deliveries), needed)
}

// For each class, the accepted edition that a plan gives it most of. The plan needn't be valid.
pub fn editions_of(district: District, deliveries: [Delivery]) -> List<Size> {
  var copies = List.filled(district.classes.size, List.filled(district.editions.size, 0))
  for delivery in deliveries { copies[delivery.class][delivery.edition] += delivery.copies }
  List.filled_by(district.classes.size, class => {
    district.classes[class].accepts.max_by(edition => copies[class][edition])
      else panic("a class accepts at least one edition")
  })
}
