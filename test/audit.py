#!/usr/bin/env python3
"""Audits the reports of the built program, $PROGRAM, for made-up districts with no trips or teachers.

Given a number of schools, and any options for the program, it audits one district of that size.
"""
import sys

sys.dont_write_bytecode = True
from support.auditor import tables_of
from support.runner import audited_run, run
from support.samples import make_district, with_one_edition


def main():
    if len(sys.argv) > 1:
        audited_run(make_district(1, int(sys.argv[1]), 1.02), *sys.argv[2:])
        return

    # From too few books to plenty, with free, flat and ordinary freight.
    outcomes = [
        audited_run(make_district(seed, 1 + seed, copies_per_student, freight), "--effort", "5")
        for seed in range(1, 7)
        for copies_per_student in (0.9, 1.02, 2.5)
        for freight in ((0, 0), (1, 0), (0.40, 0.12))
    ]
    assert {is_valid for _, _, is_valid in outcomes} == {True, False}, "both kinds of old plan should have come up"

    # Here the old plan's cost is a real limit, which has to be met even with no search.
    outcomes = [
        audited_run(with_one_edition(make_district(seed, school_count, copies_per_student)), "--effort", "0")
        for seed, school_count in enumerate((2, 5, 30))
        for copies_per_student in (0.9, 1.02)
    ]
    assert all(is_valid for _, _, is_valid in outcomes)
    assert any(0 < new == old for new, old, _ in outcomes) and any(0 < new < old for new, old, _ in outcomes)

    district = make_district(7, 10, 1.02)
    assert run(district) == run(district), "a district always gets the same plan"

    audited_run(make_district(8, 60, 1.02))
    audited_run(make_district(9, 400, 1.02), "--effort", "2")

    district = make_district(1, 400, 1.02)
    purchases = tables_of(run(district, "--effort", "1"))["Purchases"]
    assert not purchases, f"a district with enough books is told to place {len(purchases)} orders"


if __name__ == "__main__":
    main()
