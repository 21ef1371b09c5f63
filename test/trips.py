#!/usr/bin/env python3
"""Audits the reports of $PROGRAM for districts that pay for trips.

Given a number of schools, and any options for the program, it only times a district of that size.
"""
import json
import sys
from pathlib import Path

sys.dont_write_bytecode = True
from support.auditor import audit, number, row_of_costs, tables_of, trip_charges
from support.runner import run, timed_run
from support.samples import make_district, with_one_edition, with_trips


def cost_with_trips_paid(district, report):
    """What a report that was made without trip charges would really cost."""
    tables = tables_of(report)
    routes = [
        (school["name"], row[0])
        for school in district["schools"]
        for row in tables.get(f"Packing list for {school['name']}", [])
    ]
    shipping, purchases, _total = map(number, tables["Costs"][0][1:])
    return row_of_costs(shipping, purchases, routes, trip_charges(district))[-1]


def compare(district, *options):
    """Returns the plan's cost and time, each as a share of those of the plan made without trip charges."""
    report, seconds = timed_run(district, *options)
    plain_report, plain_seconds = timed_run(with_trips(district, 0, 0), *options)
    cost, _, _ = audit(district, report)
    limit = cost_with_trips_paid(district, plain_report)
    assert cost <= limit, f"the plan costs {cost} cents, and ignoring trips only {limit}"
    print(f"{len(district['schools'])} schools: {cost} cents in {seconds:.1f} s, against {limit} in {plain_seconds:.1f} s")
    return cost / max(limit, 1), seconds / plain_seconds


def check_time(school_count, *options):
    cost, slowdown = compare(with_trips(make_district(1, school_count, 1.02, class_counts=(8, 8))), *options)
    assert cost < 0.9, "planning for trips saved too little"
    assert slowdown < 3, f"trips made it take {slowdown:.1f} times as long"


def check_fifteen_schools():
    district = json.loads((Path(__file__).parent / "districts" / "fifteen_schools.json").read_text())
    report, seconds = timed_run(district)
    cost, _, _ = audit(district, report)
    assert cost <= 60_000 and seconds < 30, f"the 15 schools cost {cost} cents, and took {seconds:.0f} s"
    assert run(district) == report, "a district always gets the same plan"


def main():
    if len(sys.argv) > 1:
        check_time(int(sys.argv[1]), *sys.argv[2:])
        return

    check_fifteen_schools()

    # From too few books to plenty, and from trips that cost a cent to those that seldom pay.
    rates = [(0.01, 0), (25, 1.40), (0, 6), (900, 50)]
    for seed, (per_trip, per_trip_mile) in enumerate(rates):
        for copies_per_student in (0.9, 1.02, 2.5):
            district = make_district(seed, 3 + 4 * seed, copies_per_student)
            compare(with_trips(district, per_trip, per_trip_mile), "--effort", str(seed % 2))

        # Here the old plan is valid, so its cost is a limit too.
        compare(with_trips(with_one_edition(make_district(seed, 12, 1.02)), per_trip, per_trip_mile), "--effort", "0")

    # The usual effort confirms the plan for 4 schools and 8 classes, even if they accept everything.
    for seed, (per_trip, per_trip_mile) in enumerate(rates * 3):
        district = make_district(seed, 4, (0.9, 1.02, 1.2)[seed % 3], (seed % 2 * 0.40, 0), (2, 2))
        for school in district["schools"]:
            for class_ in school["classes"]:
                class_["accepts"] = ["2011", "2016", "2022"]
        district = with_trips(district, per_trip, per_trip_mile)
        report = run(district)
        audit(district, report)
        assert "\nNo valid plan costs less than the new one.\n" in report, f"district {seed} isn't confirmed"

    check_time(500, "--effort", "0")


if __name__ == "__main__":
    main()
