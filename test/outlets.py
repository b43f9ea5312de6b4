#!/usr/bin/env python3
"""Checks that many small outlets, each with a commitment, leave a year taking seconds."""
import random

from year import HUBS, field, lost, timed_plan


def with_taps(junctions):
    taps = [{"name": f"tap{n}", "kind": "outlet", "from": junction, "capacity": 10}
            for n, junction in enumerate(junctions)]
    farms = [{"name": f"farm{n}", "outlet": f"tap{n}", "volume": 2} for n in range(len(taps))]
    return {"equipment": field["equipment"] + taps, "commitments": field["commitments"] + farms}


def expect_quick(members, plain_seconds, times):
    report, seconds = timed_plan(**members)
    print(f"it took {seconds:.1f} s with the taps, and {plain_seconds:.1f} s without")
    assert "Every promise is kept" in report
    assert seconds < times * plain_seconds + 1
    return report


_, plain = timed_plan()
report = expect_quick(with_taps([f"hub{n % HUBS}" for n in range(100)]), plain, times=3)
assert lost(report) <= 119_240  # That's what a search of minutes found.

# The taps may be anywhere, or each at the end of its own spur, which makes the network four times
# as large.
rng = random.Random(1)
fewer = {"jobs": field["jobs"][:70]}
_, plain = timed_plan(**fewer)
for count in [1, 5, len(field["junctions"])]:
    places = rng.choices(rng.sample(field["junctions"], count), k=100)
    expect_quick({**with_taps(places), **fewer}, plain, times=5)

ends = [f"end{n}" for n in range(100)]
spurred = with_taps(ends)
spurred["junctions"] = field["junctions"] + ends
spurred["equipment"] += [{"name": f"to {end}", "kind": "pipe", "from": f"hub{rng.randrange(HUBS)}",
                          "to": end, "capacity": 20} for end in ends]
expect_quick({**spurred, **fewer}, plain, times=10)
