#!/usr/bin/env python3
"""Audits the reports of $PROGRAM for districts that name teachers.

Given a number of schools, and any options for the program, it only audits districts of that size.
"""
import sys
import time

sys.dont_write_bytecode = True
from audit import audit, by_teacher, common_editions, is_split, make_district, run, tables_of, with_teachers, with_trips

CONFIRMED = "\nNo valid plan that keeps teachers' classes together costs less.\n"


def check(district, *options):
    """Returns the report, and the share of the teachers with an edition in common who are split."""
    start = time.monotonic()
    report = run(district, *options)
    seconds = time.monotonic() - start
    cost, _, _ = audit(district, report)
    classes = [(school["name"], class_) for school in district["schools"] for class_ in school["classes"]]
    teachers = by_teacher(classes, tables_of(report)["Classes"]).values()
    joinable = [taught for taught in teachers if len(taught) > 1 and common_editions(taught)]
    split = sum(map(is_split, joinable))
    print(f"{len(district['schools'])} schools: {cost} cents, {split} of {len(joinable)} split, in {seconds:.1f} s")
    return report, split / max(len(joinable), 1)


def check_size(school_count, *options):
    def district(copies_per_student):
        return with_teachers(make_district(1, school_count, copies_per_student, class_counts=(8, 8)))

    # Where books are scarce, the old plan isn't valid and going without shipping is dear.
    for scarce in district(1.02), with_trips(district(1.02)):
        assert check(scarce, *options)[1] == 0, "a teacher is split, though no rule is in the way"

    # Where they're plentiful, the old plan is valid and cheap. Ignoring teachers splits most of them.
    for plentiful in district(2.5), with_trips(district(2.5)):
        assert 0 < check(plentiful, *options)[1] < 0.4


def main():
    if len(sys.argv) > 1:
        check_size(int(sys.argv[1]), *sys.argv[2:])
        return

    check_size(15, "--effort", "20")
    check_size(150, "--effort", "0")

    # The usual effort confirms the plan for 4 schools and 8 classes.
    for seed in range(12):
        district = make_district(seed, 4, (0.9, 1.2, 2.5)[seed % 3], class_counts=(2, 2))
        for school in district["schools"]:
            for class_ in school["classes"]:
                class_.update(teacher="Evans", accepts=["2011", "2016", "2022"])
        report, _ = check(with_trips(district) if seed % 2 else district)
        assert CONFIRMED in report, f"district {seed} isn't confirmed"


if __name__ == "__main__":
    main()
