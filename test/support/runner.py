"""Runs the built program, $PROGRAM, on a district. It writes the district's file in the working folder."""
import json
import os
import subprocess
import time

from .auditor import audit


def run(district, *options):
    """Returns the report."""
    with open("district.json", "w") as file:
        json.dump(district, file)
    command = [os.environ["PROGRAM"], *options, "district.json"]
    return subprocess.run(command, stdout=subprocess.PIPE, text=True, check=True).stdout


def timed_run(district, *options):
    """Returns the report, and the seconds that it took."""
    start = time.monotonic()
    return run(district, *options), time.monotonic() - start


def audited_run(district, *options):
    """Audits the report. Returns the new plan's cost, the old plan's, and whether the old one is valid."""
    report, seconds = timed_run(district, *options)
    new, old, is_old_valid = audit(district, report)
    validity = "valid" if is_old_valid else "invalid"
    print(f"{len(district['schools'])} schools: {new} cents, against {old} ({validity}), in {seconds:.1f} s")
    return new, old, is_old_valid
