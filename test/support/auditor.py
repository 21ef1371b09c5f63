"""Audits a report as a clerk would, from the district's file and the printed text.

It shares only the old module's last stage with the program. It runs that on its own counts and
prices, and then judges and prices the old plan.
"""
import itertools
import math
import operator
import re
import sys
from collections import Counter
from pathlib import Path

sys.path.insert(0, str(Path(__file__).parents[2] / "old"))
from textbooks import fill_shortages


def tables_of(report):
    """Each section's rows, by its title."""
    tables = {}
    for section in report.split("\n\n")[:-1]:
        title, _headings, *lines = section.split("\n")
        assert title not in tables, f"{title} is printed twice"
        tables[title] = [re.split(r" {2,}", line.strip()) for line in lines]
    return tables


def number(cell):
    return int(re.sub(r"[$,.]", "", cell))


def freight_prices(district, flat_rate="per_copy", mile_rate="per_copy_mile"):
    """By (sender, receiver). Goes by the chord through the earth, where the old module uses haversines."""
    def point(school):
        latitude, longitude = math.radians(school["latitude"]), math.radians(school["longitude"])
        return math.cos(latitude) * math.cos(longitude), math.cos(latitude) * math.sin(longitude), math.sin(latitude)

    def price(here, there):
        miles = 2 * 3958.8 * math.asin(math.dist(here, there) / 2)
        return round(rates[flat_rate] * 100) + math.ceil(round(rates[mile_rate] * 100) * miles)

    rates = district["freight"]
    points = {school["name"]: point(school) for school in district["schools"]}
    return {
        (sender, receiver): 0 if sender == receiver else price(here, there)
        for sender, here in points.items()
        for receiver, there in points.items()
    }


def trip_charges(district):
    """By pair of schools, or None if the district doesn't pay for trips."""
    if district["freight"].get("per_trip") or district["freight"].get("per_trip_mile"):
        return freight_prices(district, "per_trip", "per_trip_mile")


def classes_of(district):
    """Each class, with its school's name, in the file's order."""
    return [(school["name"], class_) for school in district["schools"] for class_ in school["classes"]]


class Facts:
    """What the district's file says. Money is in cents, and a shelf is a (school, edition)."""

    def __init__(self, district):
        self.schools = district["schools"]
        self.names = [school["name"] for school in self.schools]
        self.classes = classes_of(district)
        self.prices = {edition["name"]: round(edition["price"] * 100) for edition in district["editions"]}
        self.freight, self.charges = freight_prices(district), trip_charges(district)
        self.usable, self.unusable = Counter(), Counter()  # by shelf
        for school in self.schools:
            for stack in school["books"]:
                counts = self.unusable if stack.get("condition") == "damaged" else self.usable
                counts[school["name"], stack["edition"]] += stack["copies"]


class Tally:
    """What has been done so far in carrying out the printed plan."""

    def __init__(self):
        self.sent, self.received, self.bought, self.in_classes = (Counter() for _ in range(4))  # by shelf
        self.carried = Counter()  # the copies on each (sender, receiver)
        self.savings = Counter()  # their price less their freight
        self.shipping = self.purchases = 0


def row_of_costs(shipping, purchases, routes, charges):
    """A route is a (sender, receiver) that some copy takes."""
    if charges is None:
        return [shipping, purchases, shipping + purchases]
    trips = sum(charges[pair] for pair in {tuple(sorted(route)) for route in routes})
    return [shipping, trips, purchases, shipping + trips + purchases]


def audit_classes(facts, rows, tally):
    for (school, class_), row in zip(facts.classes, rows, strict=True):
        assert row[:2] == [school, class_["name"]] and row[2] in class_["accepts"], row
        assert number(row[3]) == class_["students"], row
        tally.in_classes[school, row[2]] += class_["students"]


def audit_packing_lists(facts, tables, tally):
    for sender in facts.names:
        for receiver, edition, copies, each, cost in tables.get(f"Packing list for {sender}", []):
            assert receiver != sender and number(each) == facts.freight[sender, receiver]
            assert number(cost) == number(copies) * number(each)
            tally.sent[sender, edition] += number(copies)
            tally.received[receiver, edition] += number(copies)
            tally.shipping += number(cost)
            tally.carried[sender, receiver] += number(copies)
            tally.savings[sender, receiver] += number(copies) * facts.prices[edition] - number(cost)


def audit_purchases(facts, rows, tally):
    for receiver, edition, copies, each, cost in rows:
        assert number(each) == facts.prices[edition] and number(cost) == number(copies) * number(each)
        tally.bought[receiver, edition] += number(copies)
        tally.purchases += number(cost)


def audit_trips(facts, tables, tally):
    assert ("Trips" in tables) == (facts.charges is not None)
    if not facts.charges:
        return

    expected, carried = [], tally.carried
    for one, other in itertools.combinations(facts.names, 2):
        if (one, other) in carried or (other, one) in carried:
            charge, saving = facts.charges[one, other], tally.savings[one, other] + tally.savings[other, one]
            expected.append([one, other, carried[one, other], carried[other, one], charge])
            assert charge <= saving, f"the trip from {one} to {other} costs more than its books"
    assert [row[:2] + [number(cell) for cell in row[2:]] for row in tables["Trips"]] == expected


def audit_books(facts, table, tally):
    accounts = {}
    for shelf in itertools.product(facts.names, facts.prices):
        sent, received, usable = tally.sent[shelf], tally.received[shelf], facts.usable[shelf]
        assert sent <= usable, f"{shelf} sends books that it doesn't have"
        assert facts.charges or not (sent and received), f"{shelf} both sends and receives"
        came = [usable + facts.unusable[shelf], received, tally.bought[shelf]]
        went = [sent, tally.in_classes[shelf], facts.unusable[shelf]]
        assert sum(came) >= sum(went), f"{shelf} is short"
        if any(came):
            accounts[shelf] = came + went + [sum(came) - sum(went)]

    *rows, totals = table
    assert {tuple(row[:2]): [number(cell) for cell in row[2:]] for row in rows} == accounts
    assert [number(cell) for cell in totals[1:]] == [sum(column) for column in zip(*accounts.values())]


def judge_old_plan(facts):
    """Returns the old plan's row of costs, and the sentences that should say what's wrong with it."""
    classes, usable, freight = facts.classes, facts.usable, facts.freight
    needs = [(school, class_["students"], class_["accepts"]) for school, class_ in classes]
    shipping = purchases = 0
    given, sets, routes = Counter(), [Counter() for _ in classes], set()
    for position, edition, sender, copies in fill_shortages(needs, usable, freight):
        sets[position][edition] += copies
        if sender is None:
            purchases += copies * facts.prices[edition]
        else:
            shipping += copies * freight[sender, classes[position][0]]
            given[sender, edition] += copies
            routes.add((sender, classes[position][0]))

    faults = {f"{school} gives more copies of {edition} than it has." for school, edition in given - usable}
    for (school, class_), copies in zip(classes, sets):
        name = f"{class_['name']} at {school}"
        if copies.total() < class_["students"]:
            faults.add(f"{name} gets too few copies.")
        if len(copies) > 1:
            faults.add(f"{name} gets a mix of editions.")
        if set(copies) - set(class_["accepts"]):
            faults.add(f"{name} gets an edition that it doesn't accept.")
    return row_of_costs(shipping, purchases, routes, facts.charges), faults


def least_purchases(facts, classes):
    """What would have to be bought even if freight were free, and classes could mix accepted editions.

    Give each edition's copies a worth, up to their price. What the classes need is then worth at
    least so much, and whatever the district's stock falls short of that has to be bought.
    """
    needs, stock = Counter(), Counter()
    for _, class_ in classes:
        needs[frozenset(class_["accepts"])] += class_["students"]
    for (_, edition), copies in facts.usable.items():
        stock[edition] += copies

    def shortfall(worth):
        needed = sum(students * min(worth[edition] for edition in accepts) for accepts, students in needs.items())
        return needed - sum(copies * worth[edition] for edition, copies in stock.items())

    prices = facts.prices.values()
    options = ([worth for worth in (0, *prices) if worth <= price] for price in prices)
    return max(shortfall(dict(zip(facts.prices, worths))) for worths in itertools.product(*options))


def audit_needless_purchases(facts, planned, purchases):
    """Keeping classes whole can take up to one more class's set of each edition.

    Where trips are charged, any number of books may be bought to save one.
    """
    largest_class = max((class_["students"] for _, class_ in planned), default=0)
    needless = purchases - least_purchases(facts, planned)
    assert 0 <= needless, "the plan buys fewer books than it can"
    most = largest_class * sum(facts.prices.values())
    assert facts.charges or needless <= most, f"{needless} cents go on needless books"


def limit_without_shipping(facts, school):
    """The least that a school can spend if it buys all that it lacks, and how many copies that's for.

    A school with over 12 classes with a choice may be counted at any way, so it's given the dearest.
    """
    prices, usable = facts.prices, facts.usable
    demands = {(0,) * len(prices)}
    for class_ in school["classes"]:
        sets = [[class_["students"] * (edition == chosen) for edition in prices] for chosen in class_["accepts"]]
        demands = {tuple(map(operator.add, demand, added)) for demand in demands for added in sets}

    def bill(demand):
        lacking = [max(copies - usable[school["name"], edition], 0) for edition, copies in zip(prices, demand)]
        return sum(map(operator.mul, lacking, prices.values())), sum(lacking)

    is_large = sum(len(set(class_["accepts"])) > 1 for class_ in school["classes"]) > 12
    return (max if is_large else min)(map(bill, demands))


def audit_against_no_shipping(facts, cost, copies_moved):
    bills = [limit_without_shipping(facts, school) for school in facts.schools]
    limit = sum(cents for cents, _ in bills)
    assert cost <= limit, f"the plan costs {cost} cents, and going without shipping only {limit}"
    if not any(copies for _, copies in bills):
        assert not copies_moved, f"{copies_moved} copies move, though every school can supply itself"


def by_teacher(classes, rows):
    """Each (teacher, school)'s classes, with the editions that they're given, in the file's order."""
    teachers = {}
    for (school, class_), row in zip(classes, rows):
        if "teacher" in class_:
            teachers.setdefault((class_["teacher"], school), []).append((class_, row[2]))
    return teachers


def common_editions(taught):
    return set.intersection(*(set(class_["accepts"]) for class_, _ in taught))


def is_split(taught):
    return len({edition for _, edition in taught}) > 1


def as_planned(classes, teachers):
    """A teacher's classes count as one if they're kept together."""
    planned = [(school, class_) for school, class_ in classes if "teacher" not in class_]
    for (_, school), taught in teachers.items():
        if is_split(taught):
            planned += [(school, class_) for class_, _ in taught]
        else:
            students = sum(class_["students"] for class_, _ in taught)
            planned.append((school, {"students": students, "accepts": common_editions(taught)}))
    return planned


def audit_teachers(report, teachers):
    """Returns the report without its last lines, which name the teachers who are split."""
    lines = "".join(
        f"{teacher} at {school} has more than one edition.\n"
        for (teacher, school), taught in teachers.items()
        if is_split(taught)
    )
    assert report.endswith(lines), "the wrong teachers are named"
    is_any_joinable = any(len(taught) > 1 and common_editions(taught) for taught in teachers.values())
    assert ("No valid plan costs less" if is_any_joinable else "classes together") not in report
    return report.removesuffix(lines)


def audit_verdict(report, new_cost, old_cost, faults):
    _search, verdict, *reasons = (line.strip() for line in report.split("\n\n")[-1].splitlines())
    if not faults:
        assert new_cost <= old_cost, "the new plan costs more than a valid old one"
        saving = old_cost - new_cost
        assert verdict == f"The old plan is valid too. The new one saves ${saving // 100:,}.{saving % 100:02}.", verdict
        assert not reasons, reasons
        return

    assert verdict == "The old plan isn't valid, so its cost sets no limit:", verdict
    shown, rest = set(reasons[:10]), reasons[10:]
    assert shown <= faults and len(shown) == min(len(faults), 10), shown
    assert rest == ([f"And {len(faults) - 10} more."] if len(faults) > 10 else []), rest


def audit(district, report):
    """Carries out the printed plan. Returns its cost, the old plan's, and whether the old one is valid."""
    facts, tables, tally = Facts(district), tables_of(report), Tally()
    audit_classes(facts, tables["Classes"], tally)
    audit_packing_lists(facts, tables, tally)
    audit_purchases(facts, tables["Purchases"], tally)
    audit_trips(facts, tables, tally)
    audit_books(facts, tables["Books"], tally)

    new, old = ([number(cell) for cell in row[1:]] for row in tables["Costs"])
    assert new == row_of_costs(tally.shipping, tally.purchases, tally.carried, facts.charges)
    old_costs, faults = judge_old_plan(facts)
    assert old == old_costs, f"the old plan costs {old_costs}, and not {old}"

    teachers = by_teacher(facts.classes, tables["Classes"])
    audit_needless_purchases(facts, as_planned(facts.classes, teachers), tally.purchases)
    audit_against_no_shipping(facts, new[-1], tally.sent.total() + tally.bought.total())
    audit_verdict(audit_teachers(report, teachers), new[-1], old_costs[-1], faults)
    return new[-1], old_costs[-1], not faults
