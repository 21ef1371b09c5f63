// What the report's tables say, before they're turned into text.
import ./district { District }
import ./ledger { Account }
import ./orders { Parcel }
import ./plan { Delivery, Source }
import ./rules
import ./trips { Trip }

pub data Row { names: List<Text>, counts: List<Int> = [], cents: List<Int> = [] }
pub data PackingList { sender: Text, rows: List<Row> }

pub data Sections {
  classes: List<Row>,
  packing_lists: List<PackingList>,  // by school, even if it sends nothing
  trips: List<Row>?,                 // none if the district doesn't pay for trips
  purchases: List<Row>,
  books: List<Row>,
  costs: List<Row>,
}

// The rows that schools act on are those of this plan, and so is the cost that's shown for it.
pub spec fn shows(
  sections: Sections,
  district: District,
  deliveries: [Delivery],
  old_plan: [Delivery],
) -> Bool {
  shows_classes(sections.classes, district, deliveries)
    and shows_packing_lists(sections.packing_lists, district, deliveries)
    and (sections.trips is none) == (district.trip_charges is none)
    and if sections.trips is some(rows) { shows_trips(rows, district, deliveries) }
    and shows_parcels(sections.purchases, district, deliveries, :bought)
    and sections.costs is [new_row, old_row]
    and shows_cost(new_row, "New", district, deliveries)
    and shows_cost(old_row, "Old", district, old_plan)
}

// Each class has a row, with the edition of every copy that it gets, and how many those are.
spec fn shows_classes(rows: [Row], district: District, deliveries: [Delivery]) -> Bool {
  rows.size == district.classes.size and every at, class in district.classes {
    rows[at].counts == [rules.copies_for(deliveries, at)]
      and rows[at].names is [school, name, edition]
      and district.schools.get(class.school) == school
      and name == class.name
      and every delivery in deliveries {
        if delivery.class == at { district.editions.get(delivery.edition)?.name == edition }
      }
  }
}

spec fn shows_packing_lists(
  lists: [PackingList],
  district: District,
  deliveries: [Delivery],
) -> Bool {
  lists.size == district.schools.size and every sender, name in district.schools {
    lists[sender].sender == name
      and shows_parcels(lists[sender].rows, district, deliveries, :school(sender))
  }
}

spec fn shows_parcels(
  rows: [Row],
  district: District,
  deliveries: [Delivery],
  source: Source,
) -> Bool {
  any parcels: List<Parcel> {
    orders.are_parcels_from(parcels, district, deliveries, source)
      and rows.size == parcels.size
      and every at, parcel in parcels { shows_parcel(rows[at], district, parcel, source) }
  }
}

spec fn shows_parcel(row: Row, district: District, parcel: Parcel, source: Source) -> Bool {
  price = rules.price(district, parcel.edition, source, parcel.receiver)
  row.counts == [parcel.copies]
    and row.cents == [price, price * parcel.copies]
    and row.names is [receiver, edition]
    and district.schools.get(parcel.receiver) == receiver
    and district.editions.get(parcel.edition)?.name == edition
}

spec fn shows_trips(rows: [Row], district: District, deliveries: [Delivery]) -> Bool {
  any listed: List<Trip> {
    trips.are_trips_of(listed, district, deliveries)
      and listed.sum(trip => trip.charge) == rules.cost_of_trips(district, deliveries)
      and rows.size == listed.size
      and every at, trip in listed { shows_trip(rows[at], district, trip) }
  }
}

spec fn shows_trip(row: Row, district: District, trip: Trip) -> Bool {
  row.counts == [trip.load.out, trip.load.back]
    and row.cents == [trip.charge]
    and row.names is [from, to]
    and district.schools.get(trip.from) == from
    and district.schools.get(trip.to) == to
}

spec fn shows_cost(row: Row, name: Str, district: District, deliveries: [Delivery]) -> Bool {
  (total, purchases) =
    (rules.cost(district, deliveries), rules.cost_of_purchases(district, deliveries))
  charges = rules.cost_of_trips(district, deliveries)
  row.names == [name]
    and if district.trip_charges is none {
      row.cents == [total - purchases, purchases, total]
    } else {
      row.cents == [total - charges - purchases, charges, purchases, total]
    }
}

pub fn Sections.new(district: District, deliveries: [Delivery], old_plan: [Delivery]) -> Sections {
  proved require rules.is_valid(district, deliveries)
  claim shows(result, district, deliveries, old_plan)

  Sections {
    classes: class_rows(district, deliveries),
    packing_lists: packing_lists(district, deliveries),
    trips: if district.trip_charges is none { none } else { trip_rows(district, deliveries) },
    purchases: parcel_rows(district, deliveries, :bought),
    books: book_rows(district, deliveries),
    costs: [cost_row("New", district, deliveries), cost_row("Old", district, old_plan)],
  }
}

fn class_rows(district: District, deliveries: [Delivery]) -> List<Row> {
  proved require rules.is_valid(district, deliveries)
  claim shows_classes(result, district, deliveries)

  sets = orders.class_sets(district, deliveries)
  List.filled_by(district.classes.size, at => {
    class = district.classes[at]
    edition = district.editions[sets[at].edition]
    Row {
      names: [district.schools[class.school], class.name, edition.name],
      counts: [sets[at].copies],
    }
  })
}

fn packing_lists(district: District, deliveries: [Delivery]) -> List<PackingList> {
  proved require rules.fits(district, deliveries)
  claim shows_packing_lists(result, district, deliveries)

  List.filled_by(district.schools.size, sender => PackingList {
    sender: district.schools[sender],
    rows: parcel_rows(district, deliveries, :school(sender)),
  })
}

fn parcel_rows(district: District, deliveries: [Delivery], source: Source) -> List<Row> {
  proved require rules.fits(district, deliveries)
  claim shows_parcels(result, district, deliveries, source)

  orders.parcels_from(district, deliveries, source).map(parcel => {
    price = plan.price(district, parcel.edition, source, parcel.receiver)
    Row {
      names: [district.schools[parcel.receiver], district.editions[parcel.edition].name],
      counts: [parcel.copies],
      cents: [price, price * parcel.copies],
    }
  })
}

fn trip_rows(district: District, deliveries: [Delivery]) -> List<Row> {
  claim shows_trips(result, district, deliveries)

  trips.needed(district, deliveries).map(trip => Row {
    names: [district.schools[trip.from], district.schools[trip.to]],
    counts: [trip.load.out, trip.load.back],
    cents: [trip.charge],
  })
}

fn figures(account: Account) -> List<Int> {
  Account { owned, received, bought, sent, in_classes, unusable, left_over } = account
  [owned, received, bought, sent, in_classes, unusable, left_over]
}

fn book_rows(district: District, deliveries: [Delivery]) -> List<Row> {
  proved require rules.is_valid(district, deliveries)

  by_edition = List.filled_by(
    district.editions.size,
    edition => ledger.accounts(district, deliveries, edition),
  )
  var rows = List<Row>(), totals = List.filled(7, 0)
  for school, name in district.schools {
    for edition, accounts in by_edition {
      counts = figures(accounts[school])
      if counts.all(count => count == 0) { continue }
      for column, count in counts { totals[column] += count }
      rows.push(Row { names: [name, district.editions[edition].name], counts })
    }
  }

  rows.push(Row { names: ["Total", ""], counts: totals })
  rows
}

fn cost_row(name: Str, district: District, deliveries: [Delivery]) -> Row {
  claim shows_cost(result, name, district, deliveries)

  cost = plan.cost(district, deliveries)
  var cents: List<Int> = [cost.shipping, cost.purchases, cost.total()]
  if district.trip_charges is not none { cents.insert(1, cost.trips) }
  Row { names: [name], cents }
}
