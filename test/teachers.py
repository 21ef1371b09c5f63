#!/usr/bin/env python3
"""Audits the reports of $PROGRAM for districts that name teachers.

Given a number of schools, and any options for the program, it only audits districts of that size.
"""
import sys

sys.dont_write_bytecode = True
from support.auditor import audit, by_teacher, classes_of, common_editions, is_split, number, tables_of
from support.runner import run, timed_run
from support.samples import make_district, with_teachers, with_trips

CONFIRMED = "\nNo valid plan that keeps teachers' classes together costs less.\n"


def run_for_splits(district, *options):
    """Audits the report. Returns it, and the share of the teachers with an edition in common who are split."""
    report, seconds = timed_run(district, *options)
    cost, _, _ = audit(district, report)
    teachers = by_teacher(classes_of(district), tables_of(report)["Classes"]).values()
    joinable = [taught for taught in teachers if len(taught) > 1 and common_editions(taught)]
    split = sum(map(is_split, joinable))
    print(f"{len(district['schools'])} schools: {cost} cents, {split} of {len(joinable)} split, in {seconds:.1f} s")
    return report, split / max(len(joinable), 1)


def check_size(school_count, *options):
    def district(copies_per_student):
        return with_teachers(make_district(1, school_count, copies_per_student, class_counts=(8, 8)))

    # Where books are scarce, the old plan isn't valid and going without shipping is dear.
    for scarce in district(1.02), with_trips(district(1.02)):
        assert run_for_splits(scarce, *options)[1] == 0, "a teacher is split, though no rule is in the way"

    # Where they're plentiful, the old plan is valid and cheap. Ignoring teachers splits most of them.
    for plentiful in district(2.5), with_trips(district(2.5)):
        assert 0 < run_for_splits(plentiful, *options)[1] < 0.4


def split_teachers(report):
    return [line.removesuffix(" has more than one edition.") for line in report.splitlines() if "than one" in line]


def check_one_too_dear():
    """Keeping Evans at S42 together takes $2,256 of books, under a limit of $1,537.50."""
    shelves = [({"A": 25, "B": 25}, ["AB", "AB"])] * 40
    shelves += [({}, ["D"]), ({"D": 24, "B": 1}, []), ({"A": 25, "B": 25, "C": 26}, ["AC", "BC"])]
    schools = [
        {
            "name": f"S{at}",
            "latitude": 41 + at / 50,
            "longitude": -94,
            "books": [{"edition": edition, "copies": copies} for edition, copies in books.items()],
            "classes": [
                {"name": f"P{room}", "teacher": "Evans", "students": 25, "accepts": list(accepts)}
                for room, accepts in enumerate(classes)
            ],
        }
        for at, (books, classes) in enumerate(shelves)
    ]
    editions = [{"name": name, "price": price} for name, price in zip("ABCD", (38, 61.5, 94, 61.5))]
    report = run({"editions": editions, "freight": {"per_copy": 0.4, "per_copy_mile": 0.12}, "schools": schools})
    assert split_teachers(report) == ["Evans at S42"], split_teachers(report)
    assert number(tables_of(report)["Costs"][0][-1]) <= 64518


def check_few_schools():
    """Each of these has over four joinable teachers, and one has to be split."""
    for seed, school_count in (149, 5), (731, 6):
        report, _ = run_for_splits(with_trips(with_teachers(make_district(seed, school_count, 1.02, (0, 0), (2, 6)), seed)))
        assert len(split_teachers(report)) == 1, split_teachers(report)


def main():
    if len(sys.argv) > 1:
        check_size(int(sys.argv[1]), *sys.argv[2:])
        return

    check_one_too_dear()
    check_few_schools()
    check_size(15, "--effort", "20")
    check_size(150, "--effort", "0")

    # The usual effort confirms the plan for 4 schools and 8 classes.
    for seed in range(12):
        district = make_district(seed, 4, (0.9, 1.2, 2.5)[seed % 3], class_counts=(2, 2))
        for school in district["schools"]:
            for class_ in school["classes"]:
                class_.update(teacher="Evans", accepts=["2011", "2016", "2022"])
        report, _ = run_for_splits(with_trips(district) if seed % 2 else district)
        assert CONFIRMED in report, f"district {seed} isn't confirmed"


if __name__ == "__main__":
    main()
