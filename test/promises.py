#!/usr/bin/env python3
"""Sets four jobs that fill two weeks among the year's 210, and checks that their promise is kept."""
from program import expect_promises_kept, plan
from year import new_year

field = new_year()
field["junctions"].append("pad")
field["equipment"] += [
    {"name": "Big", "kind": "well", "to": "pad", "capacity": 300},
    {"name": "Small", "kind": "well", "to": "pad", "capacity": 100},
    {"name": "Town gate", "kind": "outlet", "from": "pad", "capacity": 400},
]
field["commitments"].append(
    {"name": "Town", "outlet": "Town gate", "volume": 300, "from": "2027-01-18", "to": "2027-01-22"})
field["crews"].append({"name": "C", "away": [{"from": "2027-01-16", "to": "2027-01-17"}]})
for name, well, days in [("S1", "Small", 4), ("S2", "Small", 1), ("B1", "Big", 3), ("B2", "Big", 2)]:
    field["jobs"].append({"name": name, "equipment": [well], "days": days, "crew": "C",
                          "from": "2027-01-11", "to": "2027-01-22"})

expect_promises_kept(plan(field).report)
