// Writes out the new plan for the people who'll carry it out, and compares it with the old one.
import printf
import unicode { Align }
import ./district { District }
import ./inventory { Dollars }
import ./ledger { Account }
import ./orders
import ./plan { Delivery, Fault }
import ./planner { Answer }
import ./rules

const most_faults_shown = 10

pub fn text(district: District, answer: Answer, old_plan: [Delivery]) -> Text {
  // Only a plan that keeps the rules is ever shown.
  proved require rules.is_valid(district, answer.deliveries)
  proved require rules.has_one_copy_per_student(district, answer.deliveries)
  proved require rules.fits(district, old_plan)
  proved require if rules.is_valid(district, old_plan) {
    rules.cost(district, answer.deliveries) <= rules.cost(district, old_plan)
  }

  deliveries = answer.deliveries
  [
    classes(district, deliveries),
    packing_lists(district, deliveries),
    purchases(district, deliveries),
    books(district, deliveries),
    costs(district, deliveries, old_plan),
    verdict(district, answer, old_plan),
  ].join("\n")
}

fn classes(district: District, deliveries: [Delivery]) -> Text {
  proved require rules.is_valid(district, deliveries)

  sets = orders.class_sets(district, deliveries)
  rows = List.filled_by(district.classes.size, at => {
    class = district.classes[at]
    edition = district.editions[sets[at].edition]
    row([district.schools[class.school], class.name, edition.name], [sets[at].copies])
  })

  section("Classes", ["School", "Class", "Edition"], ["Copies"], rows)
}

fn parcel_rows(district: District, deliveries: [Delivery], source: plan.Source) -> List<Row> {
  proved require rules.fits(district, deliveries)

  orders.parcels_from(district, deliveries, source).map(parcel => {
    price = plan.price(district, parcel.edition, source, parcel.receiver)
    names = [district.schools[parcel.receiver][..], district.editions[parcel.edition].name[..]]
    row(names, [parcel.copies], [price, price * parcel.copies])
  })
}

fn packing_lists(district: District, deliveries: [Delivery]) -> Text {
  proved require rules.fits(district, deliveries)

  var lists = List<Text>()
  for sender, name in district.schools {
    rows = parcel_rows(district, deliveries, :school(sender))
    if rows.is_empty() { continue }
    lists.push(
      section("Packing list for {name}", ["Send to", "Edition"], ["Copies", "Each", "Cost"], rows)
    )
  }

  if lists.is_empty() { section("Packing lists", [], [], []) } else { lists.join("\n") }
}

fn purchases(district: District, deliveries: [Delivery]) -> Text {
  proved require rules.fits(district, deliveries)

  rows = parcel_rows(district, deliveries, :bought)
  section("Purchases", ["Deliver to", "Edition"], ["Copies", "Each", "Cost"], rows)
}

fn figures(account: Account) -> [Int; 7] {
  Account { owned, received, bought, sent, in_classes, unusable, left_over } = account
  [owned, received, bought, sent, in_classes, unusable, left_over]
}

fn books(district: District, deliveries: [Delivery]) -> Text {
  proved require rules.is_valid(district, deliveries)

  by_edition = List.filled_by(
    district.editions.size,
    edition => ledger.accounts(district, deliveries, edition),
  )
  var rows = List<Row>(), totals = [0; 7]
  for school, name in district.schools {
    for edition, accounts in by_edition {
      counts = figures(accounts[school])
      if counts.all(count => count == 0) { continue }
      rows.push(row([name, district.editions[edition].name], counts))
      for column, count in counts { totals[column] += count }
    }
  }

  rows.push(row(["Total", ""], totals))
  headings = ["Owned", "Received", "Bought", "Sent", "In classes", "Unusable", "Left over"]
  section("Books", ["School", "Edition"], headings, rows)
}

fn costs(district: District, deliveries: [Delivery], old_plan: [Delivery]) -> Text {
  rows = [
    cost_row("New", plan.cost(district, deliveries)),
    cost_row("Old", plan.cost(district, old_plan)),
  ]
  section("Costs", ["Plan"], ["Shipping", "Purchases", "Total"], rows)
}

fn cost_row(name: Str, cost: plan.Cost) -> Row {
  row([name], [], [cost.shipping, cost.purchases, cost.total()])
}

fn verdict(district: District, answer: Answer, old_plan: [Delivery]) -> Text {
  proved require rules.fits(district, old_plan)

  var lines: Text = if answer.is_cheapest {
    "No valid plan costs less than the new one.\n"
  } else {
    "The new plan is the cheapest that was found. A higher --effort may find a cheaper one.\n"
  }

  faults = plan.faults(district, old_plan)
  if faults.is_empty() {
    saving = plan.cost(district, old_plan).total() - plan.cost(district, answer.deliveries).total()
    return lines + "The old plan is valid too. The new one saves {dollars(saving)}.\n"
  }

  lines.add("The old plan isn't valid, so its cost sets no limit:\n")
  for fault in faults.first_items(most_faults_shown) {
    lines.add("  {printf.replace_control_chars(describe(district, fault))}\n")
  }

  if faults.size > most_faults_shown {
    lines.add("  And {faults.size - most_faults_shown} more.\n")
  }

  lines
}

fn describe(district: District, fault: Fault) -> Text {
  match fault {
    :short(class) => "{class_name(district, class)} gets too few copies."
    :mixed(class) => "{class_name(district, class)} gets a mix of editions."
    :not_accepted(class) => "{class_name(district, class)} gets an edition that it doesn't accept."
    :overdrawn(school, edition) => {
      "{district.schools[school]} gives more copies of {district.editions[edition].name} than it has."
    }
  }
}

fn class_name(district: District, class: Size) -> Text {
  "{district.classes[class].name} at {district.schools[district.classes[class].school]}"
}

fn dollars(cents: Int) -> Text { "${Dollars.units(cents).text().with_commas()}" }

type Row = List<Text>

fn row(names: [Str], counts: [Int], cents: [Int] = []) -> Row {
  names.map(name => Text(name)) + counts.map(count => count.with_commas()) + cents.map(dollars)
}

// A title, and below it a table with names on the left and numbers on the right.
fn section(title: Str, name_headings: [Str], number_headings: [Str], rows: [Row]) -> Text {
  var lines = "{printf.replace_control_chars(title)}\n"
  if rows.is_empty() { return lines + "  None.\n" }

  headings = row(name_headings, []) + row(number_headings, [])
  alignments = name_headings.map(_ => Align.left) + number_headings.map(_ => Align.right)
  for line in unicode.format_table([headings] + rows, alignments).lines() {
    lines.add("  {line}\n")
  }

  lines
}
