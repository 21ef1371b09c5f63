#!/usr/bin/env python3
"""Audits the reports of $PROGRAM for districts whose schools have what they need, or nearly."""
import random
import sys

sys.dont_write_bytecode = True
from audit import check, make_district


def settled(district):
    """Every school has just the books for one hidden choice of editions."""
    rng = random.Random(0)
    for school in district["schools"]:
        school["books"] = [
            {"edition": rng.choice(class_["accepts"]), "condition": "good", "copies": class_["students"]}
            for class_ in school["classes"]
        ]
    return district


def with_one_more_student(district):
    district["schools"][0]["classes"][0]["students"] += 1
    return district


for school_count, class_count, freight in (40, 12, (0, 0)), (1000, 8, (0.40, 0.12)):
    district = settled(make_district(1, school_count, 1, freight, (class_count, class_count)))
    check(district, "--effort", "0")
    check(with_one_more_student(district), "--effort", "0")
