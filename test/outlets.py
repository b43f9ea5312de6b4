#!/usr/bin/env python3
"""Checks that many small outlets, each with a commitment, leave a year taking seconds."""
import random

from program import expect_promises_kept, lost, plan
from year import HUBS, new_year


def with_taps(junctions, job_count=210):
    field = new_year(job_count)
    for n, junction in enumerate(junctions):
        field["equipment"].append(
            {"name": f"tap{n}", "kind": "outlet", "from": junction, "capacity": 10})
        field["commitments"].append({"name": f"farm{n}", "outlet": f"tap{n}", "volume": 2})
    return field


def expect_quick(field, plain, times):
    tapped = plan(field)
    print(f"it took {tapped.seconds:.1f} s with the taps, and {plain.seconds:.1f} s without")
    expect_promises_kept(tapped.report)
    assert tapped.seconds < times * plain.seconds + 1
    return tapped.report


report = expect_quick(with_taps([f"hub{n % HUBS}" for n in range(100)]), plan(new_year()), times=3)
assert lost(report) <= 119_240  # That's what a search of minutes found.

# The taps may be anywhere, or each at the end of its own spur, which makes the network four times
# as large.
rng = random.Random(1)
junctions = new_year()["junctions"]
plain = plan(new_year(job_count=70))
for count in [1, 5, len(junctions)]:
    places = rng.choices(rng.sample(junctions, count), k=100)
    expect_quick(with_taps(places, job_count=70), plain, times=5)

ends = [f"end{n}" for n in range(100)]
spurred = with_taps(ends, job_count=70)
spurred["junctions"] += ends
spurred["equipment"] += [{"name": f"to {end}", "kind": "pipe", "from": f"hub{rng.randrange(HUBS)}",
                          "to": end, "capacity": 20} for end in ends]
expect_quick(spurred, plain, times=10)
