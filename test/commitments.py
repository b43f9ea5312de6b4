#!/usr/bin/env python3
"""Checks that a year takes about as long with its customers' commitments as with their sums."""
import random

from year import dates, field, lost, timed_plan


def promise(name, volume, first, days):
    return {"name": name, "outlet": "Gate", "volume": volume,
            "from": dates[first], "to": dates[min(first + days - 1, 364)]}


def expect_alike(split, summed, **members):
    report, seconds = timed_plan(commitments=split, **members)
    summed_report, summed_seconds = timed_plan(commitments=summed, **members)
    print(f"{len(split)} took {seconds:.1f} s, and {len(summed)} took {summed_seconds:.1f} s")
    assert report == summed_report
    assert seconds < 2 * summed_seconds + 1
    return report


weeks = range(0, 365, 7)
weekly = [promise(f"{n} {day}", 650 + day // 7, day, 7) for day in weeks for n in range(20)]
sums = [promise(f"{day}", 20 * (650 + day // 7), day, 7) for day in weeks]
assert lost(expect_alike(weekly, sums)) == 109_720  # No calendar loses less.

# However a steady total is shared out, and however often the shares change.
rng = random.Random(1)
for days in [30, 7, 3]:
    split = []
    for day in range(0, 365, days):
        cuts = [0, *sorted(rng.sample(range(14_000), rng.randint(5, 30))), 14_000]
        shares = [high - low for low, high in zip(cuts, cuts[1:])]
        split += [promise(f"{n} {day}", share, day, days) for n, share in enumerate(shares)]
    rng.shuffle(split)
    expect_alike(split, [promise("All", 14_000, 0, 365)], jobs=field["jobs"][:70])
