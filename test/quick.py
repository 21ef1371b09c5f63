#!/usr/bin/env python3
"""Checks that the time of $PROGRAM goes by what there is to decide, and not by the size of the district."""
import itertools
import sys
import time

sys.dont_write_bytecode = True
from audit import EDITIONS, audit, make_district, run


def with_few_choices(district, count):
    """Only the first `count` classes have a choice of editions."""
    classes = [class_ for school in district["schools"] for class_ in school["classes"]]
    for position, class_ in enumerate(classes):
        class_["accepts"] = list(EDITIONS) if position < count else [list(EDITIONS)[position % 3]]
    return district


def with_plenty(district):
    """Every school has enough of every edition for all of its classes."""
    for school in district["schools"]:
        students = sum(class_["students"] for class_ in school["classes"])
        school["books"] = [{"edition": edition, "condition": "good", "copies": students} for edition in EDITIONS]
    return district


def check_is_quick(district):
    """It should take about a second at the usual effort. The limit allows for a busy machine."""
    start = time.monotonic()
    report = run(district)
    seconds = time.monotonic() - start
    assert seconds < 15, f"{len(district['schools'])} schools with little to decide took {seconds:.0f} s"
    audit(district, report)


check_is_quick(with_plenty(make_district(1, 400, 1.02)))
for seed, (count, copies_per_student) in enumerate(itertools.product((0, 1, 4), (0.9, 1.02, 2.5))):
    check_is_quick(with_few_choices(make_district(seed, 400, copies_per_student), count))
