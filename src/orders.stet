// What a plan asks people to do: which edition each class uses, and what to send or buy.
import ./district { District }
import ./plan { Delivery, Source }
import ./rules

// What one class ends up with.
pub data ClassSet { edition: Size, copies: Int }

// Returns a set for each class.
pub fn class_sets(district: District, deliveries: [Delivery]) -> List<ClassSet> {
  proved require rules.is_valid(district, deliveries)
  claim result.size == district.classes.size
  claim every delivery in deliveries { result[delivery.class].edition == delivery.edition }
  claim every class, set in result { set.copies == rules.copies_for(deliveries, class) }

  // No teacher is told to expect an edition that they don't accept.
  claim every class, set in result { district.classes[class].accepts.has(set.edition) }

  var sets = List.filled(district.classes.size, ClassSet { edition: 0, copies: 0 })
  for delivery in deliveries {
    sets[delivery.class].edition = delivery.edition
    sets[delivery.class].copies += delivery.copies
  }

  sets
}

// Copies of one edition on their way to one school.
pub data Parcel { receiver: Size, edition: Size, copies: Int }

// The parcels hold just what the plan moves from the source. No copy is left out or added.
pub spec fn are_parcels_from(
  parcels: [Parcel],
  district: District,
  deliveries: [Delivery],
  source: Source,
) -> Bool {
  every parcel in parcels {
    parcel.receiver < district.schools.size
      and parcel.edition < district.editions.size
      and parcel.copies > 0
  }
    and every receiver in 0..district.schools.size {
      every edition in 0..district.editions.size {
        copies_in(parcels, receiver, edition)
          == rules.copies_in_parcel(district, deliveries, source, receiver, edition)
      }
    }
}

spec fn copies_in(parcels: [Parcel], receiver: Int, edition: Int) -> Int {
  parcels.sum(parcel => {
    if parcel.receiver == receiver and parcel.edition == edition { parcel.copies } else { 0 }
  })
}

spec fn copies_of(parcels: [Parcel], edition: Int) -> Int {
  parcels.sum(parcel => if parcel.edition == edition { parcel.copies } else { 0 })
}

// What a source provides to other schools, in order of school and then of edition.
pub fn parcels_from(district: District, deliveries: [Delivery], source: Source) -> List<Parcel> {
  proved require rules.fits(district, deliveries)
  claim are_parcels_from(result, district, deliveries, source)
  claim every edition in 0..district.editions.size {
    copies_of(result, edition) == rules.copies_sent(district, deliveries, source, edition)
  }

  // No school is asked to pack more than it has.
  claim if rules.is_valid(district, deliveries) and source is :school(sender) {
    every edition in 0..district.editions.size {
      sender >= district.schools.size
        or copies_of(result, edition) <= district.usable[sender][edition]
    }
  }

  var totals = Map<(Size, Size), Int>()
  for done, delivery in deliveries {
    invariant every (receiver, edition), copies in totals {
      receiver < district.schools.size and edition < district.editions.size and copies > 0
    }

    invariant every receiver in 0..district.schools.size {
      every edition in 0..district.editions.size {
        totals.entry_list().sum(entry => if entry.key.0 == receiver and entry.key.1 == edition {
          entry.value
        } else {
          0
        }) == rules.copies_in_parcel(district, deliveries[..done], source, receiver, edition)
      }
    }

    invariant every edition in 0..district.editions.size {
      totals.entry_list().sum(entry => if entry.key.1 == edition { entry.value } else { 0 })
        == rules.copies_sent(district, deliveries[..done], source, edition)
    }

    receiver = district.classes[delivery.class].school
    if delivery.source == source and source != :school(receiver) {
      totals.get_or_insert((receiver, delivery.edition), 0) += delivery.copies
    }
  }

  parcels = totals.map(((receiver, edition), copies) => Parcel { receiver, edition, copies })
  parcels.sorted_by(parcel => (parcel.receiver, parcel.edition))
}
