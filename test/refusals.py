#!/usr/bin/env python3
"""Sets a few jobs that can't all fit among the year's 210. They're named in seconds, and no others."""
import random
import re

from program import plan, run
from year import DATES, new_year

MAX_SECONDS = 20  # Each run takes one or two.


def expect_refusal(field, crowd, *options):
    result = run(field, *options, max_seconds=MAX_SECONDS)
    assert (result.exit_code, result.report) == (1, ""), (result.exit_code, result.message)
    named = set(re.findall('"(.*?)"', result.message))
    assert named and named <= {job["name"] for job in crowd}, result.message
    return named


def with_weekends_off(count, first, last):
    """One crew has all of the wells, and can do two of the first few in each week."""
    field = new_year()
    weekends = [{"from": DATES[day], "to": DATES[day + 1]} for day in range(1, 364, 7)]
    field["crews"].append({"name": "wireline", "jobs_at_once": 2, "away": weekends})
    wells = [job for job in field["jobs"] if job["name"][0] == "W"]
    for job in wells:
        job["crew"] = "wireline"
    for job in wells[:count]:
        job.update({"days": 3, "from": first, "to": last})
    return field, wells[:count]


eight, _ = with_weekends_off(8, "2027-05-31", "2027-06-25")
plan(eight, "--save=eight.json", max_seconds=MAX_SECONDS)

nine = with_weekends_off(9, "2027-05-31", "2027-06-25")
expect_refusal(*nine)
expect_refusal(*nine, "--published=eight.json")
expect_refusal(*nine, "--published=eight.json", "--today=2027-05-24")
assert len(expect_refusal(*with_weekends_off(7, "2027-05-31", "2027-06-18"))) == 7

# One job too many in any month, over a crew or a pair of backups, with the jobs in any order.
rng = random.Random(1)
for is_over_backups in [False, True] * 3:
    weeks = rng.randint(3, 6)
    monday = 3 + 7 * rng.randrange(45)
    count = 7 * weeks // 3 + 1 if is_over_backups else 2 * weeks + 1
    field, crowd = with_weekends_off(count, DATES[monday], DATES[monday + 7 * weeks - 1])
    if is_over_backups:
        for at, job in enumerate(crowd):
            job.update({"equipment": [f"K{at % 2}"], "crew": f"fitters{at % 2}"})
        field["crews"] += [{"name": "fitters0"}, {"name": "fitters1"}]
    rng.shuffle(field["jobs"])
    expect_refusal(field, crowd)

# The same nine in a small field, beside one job that has room to spare.
wells = [f"W{n}" for n in range(1, 10)]
workovers = [{"name": f"{well} workover", "equipment": [well], "days": 3, "crew": "workover rigs",
              "to": "2027-06-25"} for well in wells]
expect_refusal({
    "from": "2027-05-31",
    "to": "2027-07-09",
    "junctions": ["pad"],
    "equipment": [{"name": well, "kind": "well", "to": "pad", "capacity": 100} for well in wells]
    + [{"name": "Gate", "kind": "outlet", "from": "pad", "capacity": 900}],
    "crews": [{"name": "workover rigs", "jobs_at_once": 2,
               "away": [{"from": DATES[day], "to": DATES[day + 1]} for day in range(155, 184, 7)]}],
    "jobs": workovers
    + [{"name": "Gate meter", "equipment": ["Gate"], "days": 1, "crew": "workover rigs"}],
}, workovers)
