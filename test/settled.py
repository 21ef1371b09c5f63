#!/usr/bin/env python3
"""Audits the reports of $PROGRAM for districts whose schools have what they need, or nearly."""
import random
import sys

sys.dont_write_bytecode = True
from audit import EDITIONS, audit, check, make_district, run, with_trips


def settled(district):
    """Every school has just the books for one hidden choice of editions."""
    rng = random.Random(0)
    for school in district["schools"]:
        school["books"] = [
            {"edition": rng.choice(class_["accepts"]), "condition": "good", "copies": class_["students"]}
            for class_ in school["classes"]
        ]
    return district


def with_one_more_student(district):
    district["schools"][0]["classes"][0]["students"] += 1
    return district


def school(name, latitude, longitude, books, sizes):
    return {
        "name": name,
        "latitude": latitude,
        "longitude": longitude,
        "books": [{"edition": edition, "copies": copies} for edition, copies in books],
        "classes": [{"name": f"P{at}", "students": size, "accepts": list(EDITIONS)} for at, size in enumerate(sizes)],
    }


def exact_fits(count, *others):
    """`count` schools that have just the books for their 8 classes, and then the others."""
    schools = []
    for at in range(count):
        sizes = [20 + (7 * at + 3 * room) % 13 for room in range(8)]
        books = zip(list(EDITIONS) * 3, sizes)
        schools.append(school(f"S{at}", 41 + at % 32 / 50, -94 + at // 32 / 50, books, sizes))
    return {**make_district(0, 1, 1), "schools": schools + list(others)}


def check_new_class():
    new, store = school("New", 41.01, -94, [], [25]), school("Store", 41.02, -94, [("2022", 25)], [])
    for count, effort in (20, "100"), (200, "1"):
        district = exact_fits(count, new, store)
        assert check(district, "--effort", effort)[0] <= 1225
        assert check(with_trips(district), "--effort", effort)[0] <= 3822


def check_only_teacher():
    new = school("New", 41.01, -94, [("2011", 25), ("2016", 24)], [25, 25])
    for class_ in new["classes"]:
        class_["teacher"] = "Evans"
    district = exact_fits(60, new, school("Store", 41.02, -94, [("2022", 50)], []))
    report = run(district)
    assert audit(district, report)[0] <= 2450 and "Evans at New" not in report


def main():
    check_new_class()
    check_only_teacher()
    for school_count, class_count, freight in (40, 12, (0, 0)), (1000, 8, (0.40, 0.12)):
        district = settled(make_district(1, school_count, 1, freight, (class_count, class_count)))
        check(district, "--effort", "0")
        check(with_one_more_student(district), "--effort", "0")


if __name__ == "__main__":
    main()
