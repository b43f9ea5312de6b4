#!/usr/bin/env python3
"""Checks that a year takes about as long with its customers' commitments as with their sums."""
import random

from program import lost, plan
from year import DATES, new_year


def promise(name, volume, first, days):
    return {"name": name, "outlet": "Gate", "volume": volume,
            "from": DATES[first], "to": DATES[min(first + days - 1, 364)]}


def plan_with(commitments, job_count):
    field = new_year(job_count)
    field["commitments"] = commitments
    return plan(field)


def expect_alike(split, summed, job_count=210):
    apart, together = plan_with(split, job_count), plan_with(summed, job_count)
    print(f"{len(split)} took {apart.seconds:.1f} s, and {len(summed)} took {together.seconds:.1f} s")
    assert apart.report == together.report
    assert apart.seconds < 2 * together.seconds + 1
    return apart.report


weeks = range(0, 365, 7)
weekly = [promise(f"{n} {day}", 650 + day // 7, day, 7) for day in weeks for n in range(20)]
sums = [promise(f"{day}", 20 * (650 + day // 7), day, 7) for day in weeks]
assert lost(expect_alike(weekly, sums)) == 109_720  # No calendar loses less.

# However a steady total is shared out, and however often the shares change.
rng = random.Random(1)
for days in [30, 7, 3]:
    split = []
    for day in range(0, 365, days):
        cuts = [0, *sorted(rng.sample(range(14_000), rng.randint(5, 30))), 14_000]
        shares = [high - low for low, high in zip(cuts, cuts[1:])]
        split += [promise(f"{n} {day}", share, day, days) for n, share in enumerate(shares)]
    rng.shuffle(split)
    expect_alike(split, [promise("All", 14_000, 0, 365)], job_count=70)
