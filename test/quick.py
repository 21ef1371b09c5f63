#!/usr/bin/env python3
"""Checks that the time of $PROGRAM goes by what there is to decide, and not by the size of the district."""
import copy
import itertools
import sys

sys.dont_write_bytecode = True
from support.auditor import audit
from support.runner import timed_run
from support.samples import exact_fits, make_district, settled, with_few_choices, with_plenty, with_teachers, with_trips


def check_is_quick(district):
    """It should take about a second at the usual effort. The limit allows for a busy machine."""
    report, seconds = timed_run(district)
    assert seconds < 15, f"{len(district['schools'])} schools with little to decide took {seconds:.0f} s"
    audit(district, report)


def check_is_as_quick(district, name_teachers):
    """No book may move, so naming teachers should make it take at most four times as long."""
    _, plain_seconds = timed_run(district)
    district = copy.deepcopy(district)
    name_teachers(district["schools"])
    report, seconds = timed_run(district)
    print(f"{len(district['schools'])} schools: {seconds:.1f} s with teachers, and {plain_seconds:.1f} s without")
    assert seconds <= 4 * plain_seconds
    assert "\nPacking lists\n  None.\n" in report and "\nPurchases\n  None.\n" in report
    return report


def name_evans(schools):
    for class_ in schools[0]["classes"][:5]:
        class_["teacher"] = "Evans"


def check_one_teacher_is_quick():
    for district in exact_fits(1000), with_trips(exact_fits(1000)):
        assert check_is_as_quick(district, name_evans).endswith("\nEvans at S0 has more than one edition.\n")


def check_any_teachers_are_quick():
    """From a few teachers in the district to several at every school."""
    for class_count, named in (8, 2), (8, 300), (12, 300):
        plain = settled(make_district(1, 300, 1, class_counts=(class_count, class_count)))
        for district in plain, with_trips(plain):
            check_is_as_quick(district, lambda schools: with_teachers({"schools": schools[:named]}))


def main():
    check_one_teacher_is_quick()
    check_any_teachers_are_quick()
    check_is_quick(with_plenty(make_district(1, 400, 1.02)))
    for seed, (count, copies_per_student) in enumerate(itertools.product((0, 1, 4), (0.9, 1.02, 2.5))):
        check_is_quick(with_few_choices(make_district(seed, 400, copies_per_student), count))


if __name__ == "__main__":
    main()
