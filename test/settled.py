#!/usr/bin/env python3
"""Audits the reports of $PROGRAM for districts whose schools have what they need, or nearly."""
import sys

sys.dont_write_bytecode = True
from support.auditor import audit
from support.runner import audited_run, run
from support.samples import exact_fits, make_district, school, settled, with_one_more_student, with_trips


def check_new_class():
    new, store = school("New", 41.01, -94, [], [25]), school("Store", 41.02, -94, [("2022", 25)], [])
    for count, effort in (20, "100"), (200, "1"):
        district = exact_fits(count, new, store)
        assert audited_run(district, "--effort", effort)[0] <= 1225
        assert audited_run(with_trips(district), "--effort", effort)[0] <= 3822


def check_only_teacher():
    new = school("New", 41.01, -94, [("2011", 25), ("2016", 24)], [25, 25])
    for class_ in new["classes"]:
        class_["teacher"] = "Evans"
    district = exact_fits(60, new, school("Store", 41.02, -94, [("2022", 50)], []))
    report = run(district)
    assert audit(district, report)[0] <= 2450 and "Evans at New" not in report


def main():
    check_new_class()
    check_only_teacher()
    for school_count, class_count, freight in (40, 12, (0, 0)), (1000, 8, (0.40, 0.12)):
        district = settled(make_district(1, school_count, 1, freight, (class_count, class_count)))
        audited_run(district, "--effort", "0")
        audited_run(with_one_more_student(district), "--effort", "0")


if __name__ == "__main__":
    main()
