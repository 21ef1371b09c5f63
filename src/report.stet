// Writes out the new plan for the people who'll carry it out, and compares it with the old one.
import printf
import unicode { Align }
import ./district { District }
import ./inventory { Dollars }
import ./plan { Delivery, Fault }
import ./planner { Answer }
import ./rules
import ./sections { PackingList, Row, Sections }
import ./teachers

const most_faults_shown = 10

pub fn text(district: District, answer: Answer, old_plan: [Delivery]) -> Text {
  // Only a plan that keeps the rules is ever shown.
  proved require rules.is_valid(district, answer.deliveries)
  proved require rules.has_one_copy_per_student(district, answer.deliveries)
  proved require rules.fits(district, old_plan)
  proved require if rules.is_valid(district, old_plan) {
    rules.cost(district, answer.deliveries) <= rules.cost(district, old_plan)
  }

  proved require any found: List<Size> {
    rules.is_no_worse_than_without_shipping(district, answer.deliveries, found)
  }

  proved require if district.trip_charges is not none {
    rules.every_trip_pays(district, answer.deliveries)
  }

  proved require if answer.is_cheapest {
    rules.is_least_cost(district, rules.cost(district, answer.deliveries))
  }

  // Nobody is told to look for a plan that's cheaper than free.
  proved require answer.is_cheapest or rules.cost(district, answer.deliveries) > 0

  // The report has the rows of that plan and of no other, then the verdicts on the two plans, and
  // then the teachers whom that plan gives more than one edition.
  claim any lay_out(shown) returned tables {
    any teacher_lines(_, named) returned lines {
      sections.shows(shown, district, answer.deliveries, old_plan)
        and teachers.are_split_by(named, district, answer.deliveries)
        and result
          == tables
            + "\n"
            + new_verdict(district, answer)
            + old_verdict(district, answer.deliveries, old_plan)
            + lines
    }
  }

  lay_out(Sections(district, answer.deliveries, old_plan))
    + "\n"
    + new_verdict(district, answer)
    + old_verdict(district, answer.deliveries, old_plan)
    + teacher_lines(district, teachers.split_by(district, answer.deliveries))
}

fn lay_out(shown: Sections) -> Text {
  accounts = ["Owned", "Received", "Bought", "Sent", "In classes", "Unusable", "Left over"]
  var costs: List<Str> = ["Shipping", "Purchases", "Total"]
  var tables: List<Text> = [
    section("Classes", ["School", "Class", "Edition"], ["Copies"], shown.classes),
    packing_lists(shown.packing_lists),
  ]
  if shown.trips is some(rows) {
    tables.push(section("Trips", ["From", "To"], ["Out", "Back", "Charge"], rows))
    costs.insert(1, "Trips")
  }

  tables.append([
    section("Purchases", ["Deliver to", "Edition"], ["Copies", "Each", "Cost"], shown.purchases),
    section("Books", ["School", "Edition"], accounts, shown.books),
    section("Costs", ["Plan"], costs, shown.costs),
  ])
  tables.join("\n")
}

fn packing_lists(lists: [PackingList]) -> Text {
  var shown = List<Text>()
  for list in lists {
    if list.rows.is_empty() { continue }
    title = "Packing list for {list.sender}"
    shown.push(section(title, ["Send to", "Edition"], ["Copies", "Each", "Cost"], list.rows))
  }

  if shown.is_empty() { section("Packing lists", [], [], []) } else { shown.join("\n") }
}

fn new_verdict(district: District, answer: Answer) -> Text {
  claim result.starts_with("No valid plan costs less")
    == (answer.is_cheapest and not rules.has_joinable_teacher(district))
  claim result.starts_with("No valid plan that keeps")
    == (answer.is_cheapest and rules.has_joinable_teacher(district))

  if not answer.is_cheapest {
    "The new plan is the cheapest that was found. A higher --effort may find a cheaper one.\n"
  } else if not teachers.has_joinable(district) {
    "No valid plan costs less than the new one.\n"
  } else {
    "No valid plan that keeps teachers' classes together costs less.\n"
  }
}

fn old_verdict(district: District, deliveries: [Delivery], old_plan: [Delivery]) -> Text {
  proved require rules.fits(district, old_plan)
  claim result.starts_with("The old plan is valid") == rules.is_valid(district, old_plan)

  faults = plan.faults(district, old_plan)
  if faults.is_empty() {
    saving = plan.cost(district, old_plan).total() - plan.cost(district, deliveries).total()
    return "The old plan is valid too. The new one saves {dollars(saving)}.\n"
  }

  "The old plan isn't valid, so its cost sets no limit:\n" + fault_lines(district, faults)
}

fn fault_lines(district: District, faults: [Fault]) -> Text {
  var lines = ""
  for fault in faults.first_items(most_faults_shown) {
    lines.add("  {printf.replace_control_chars(describe(district, fault))}\n")
  }

  if faults.size > most_faults_shown {
    lines.add("  And {faults.size - most_faults_shown} more.\n")
  }

  lines
}

fn describe(district: District, fault: Fault) -> Text {
  match fault {
    :short(class) => "{class_name(district, class)} gets too few copies."
    :mixed(class) => "{class_name(district, class)} gets a mix of editions."
    :not_accepted(class) => "{class_name(district, class)} gets an edition that it doesn't accept."
    :overdrawn(school, edition) => {
      "{district.schools[school]} gives more copies of {district.editions[edition].name} than it has."
    }
  }
}

fn class_name(district: District, class: Size) -> Text {
  "{district.classes[class].name} at {district.schools[district.classes[class].school]}"
}

fn teacher_lines(district: District, first_classes: [Size]) -> Text {
  var lines = ""
  for at in first_classes {
    class = district.classes[at]
    name = class.teacher else panic("a teacher's first class has a teacher")
    line = "{name} at {district.schools[class.school]} has more than one edition."
    lines.add("{printf.replace_control_chars(line)}\n")
  }

  lines
}

fn dollars(cents: Int) -> Text { "${Dollars.units(cents).text().with_commas()}" }

fn cells(row: Row) -> List<Text> {
  row.names + row.counts.map(count => count.with_commas()) + row.cents.map(dollars)
}

// A title, and below it a table with names on the left and numbers on the right.
fn section(title: Str, name_headings: [Str], number_headings: [Str], rows: [Row]) -> Text {
  var lines = "{printf.replace_control_chars(title)}\n"
  if rows.is_empty() { return lines + "  None.\n" }

  headings = name_headings.map(name => Text(name)) + number_headings.map(name => Text(name))
  alignments = name_headings.map(_ => Align.left) + number_headings.map(_ => Align.right)
  for line in unicode.format_table([headings] + rows.map(cells), alignments).lines() {
    lines.add("  {line}\n")
  }

  lines
}
