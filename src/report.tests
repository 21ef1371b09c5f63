import ./samples {
  buying, deliver, good_plan, one_each, random_district, two_schools, with_trip_charge,
}

fn beside(old_plan: [Delivery]) -> Text {
  text(two_schools(), Answer { deliveries: good_plan(), is_cheapest: false }, old_plan)
}

test "a valid old plan is compared with the new one" {
  ending = """
    Costs
      Plan  Shipping  Purchases      Total
      New      $5.00     $90.00     $95.00
      Old      $0.00  $1,620.00  $1,620.00

    The new plan is the cheapest that was found. A higher --effort may find a cheaper one.
    The old plan is valid too. The new one saves $1,525.00.

    """
  expect beside([deliver(0, 1, :bought, 10), deliver(1, 1, :bought, 8)]).ends_with(ending)
}

test "an invalid old plan's faults are listed" {
  ending = """
    The old plan isn't valid, so its cost sets no limit:
      Bell at South gets too few copies.
      North gives more copies of new than it has.

    """
  expect beside([deliver(0, 1, :school(0), 10)]).ends_with(ending)
}

test "a single fault makes the old plan invalid" {
  expect beside(good_plan()[..3])
    .ends_with("sets no limit:\n  Bell at South gets too few copies.\n")
}

test "a long list of faults is cut short" {
  district = random_district(1, 3, 13)
  expect text(district, planner.make_plan(district, [], 0), []).ends_with("  And 3 more.\n")
}

test "a name can't send control characters to the terminal" {
  district = District { ..two_schools(), schools: ["No\x1b[2Jrth", "Sou\nth"] }
  shown = text(district, Answer { deliveries: good_plan(), is_cheapest: true }, [])
  expect not shown.has('\x1b') and not shown.contains("Sou\n")
}

test "where trips are charged, they're listed, and counted in both costs and in the saving" {
  answer = Answer { deliveries: good_plan(), is_cheapest: false }
  old_plan = [deliver(0, 0, :school(0), 10), deliver(1, 1, :bought, 8)]
  shown = text(with_trip_charge(two_schools(), 2500), answer, old_plan)
  listed = """
      South    new           5  $1.00  $5.00

    Trips
      From   To     Out  Back  Charge
      North  South    5     0  $25.00

    Purchases
    """
  costs = """
    Costs
      Plan  Shipping   Trips  Purchases    Total
      New      $5.00  $25.00     $90.00  $120.00
      Old      $0.00   $0.00    $720.00  $720.00
    """
  expect shown.contains(listed) and shown.contains(costs) and shown.ends_with("saves $600.00.\n")
}

test "the report ends with every teacher who has more than one edition" {
  district = one_each(List.filled_by(24, at => (Size(1), "T\n{at / 2}")))
  deliveries = buying(List.filled_by(24, at => Size(at % 2)))
  shown = text(district, Answer { deliveries, is_cheapest: false }, [])
  names = List.filled_by(12, at => printf.replace_control_chars("T\n{at}"))
  lines = names.map(name => "{name} at South has more than one edition.\n")
  expect shown.ends_with("  And 14 more.\n" + lines.join("")) and not shown.contains("T\n")
}
