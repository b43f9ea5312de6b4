#!/usr/bin/env python3
"""Schedules a year's 210 jobs on 180 wells, checks the report against the field, and revises it."""
import collections
import json
import os
import subprocess

from year import HUBS, PADS, add_job, dates, equipment, field, jobs

command = [os.environ["PROGRAM"], "-", "--save=calendar.json"] + [f"--flows={date}" for date in dates]
report = subprocess.check_output(command, input=json.dumps(field), text=True)


def rows(title):
    section = report.split(title + "\n")[1].split("\n\n")[0]
    return [line.replace(",", "").split() for line in section.splitlines()[1:]]


out = collections.defaultdict(set)
assert sorted(row[0] for row in rows("CALENDAR")) == sorted(jobs)
for name, first, last, *_ in rows("CALENDAR"):
    days = dates[dates.index(first):dates.index(last) + 1]
    assert len(days) == jobs[name]["days"], name
    assert jobs[name]["from"] <= first and last <= jobs[name]["to"], name
    for date in days:
        out[date].add(name)

*daily, total = rows("DAILY VOLUMES")
assert [row[0] for row in daily] == dates
for date, normal, deliverable, lost, *_ in daily:
    assert not any(equipment[name].get("backup") in out[date] for name in out[date]), date
    surplus = collections.Counter()
    for name, *ends, flow, _ in rows(f"FLOWS ON {date}"):
        item, flow = equipment[name], int(flow)
        is_derated = "seasonal" in item and "06" <= date[5:7] <= "08"
        capacity = item["seasonal"]["summer"] if is_derated else item["capacity"]
        assert 0 <= flow <= (0 if name in out[date] else capacity), (date, name)
        if item["kind"] != "well":
            surplus[ends[0]] -= flow
        if item["kind"] != "outlet":
            surplus[ends[-1]] += flow
        else:
            assert flow == int(deliverable) == int(normal) - int(lost), date
    assert not any(surplus.values()), date

# No calendar loses less than the compressors' own days at their summer capacity.
floor = sum(520 * jobs[f"K{pad}"]["days"] for pad in range(PADS))
print(f"lost {total[3]}, against a floor of {floor}")
assert floor <= int(total[3]) <= 1.05 * floor
assert "Every promise is kept" in report


def saved():
    with open("calendar.json") as file:
        return json.load(file)


def revise(*options):
    """Revises the saved calendar, checks CHANGES against the file, and returns the moved jobs."""
    global report
    before = saved()
    field["jobs"] = list(jobs.values())
    report = subprocess.check_output([*command[:3], "--published=calendar.json", *options],
                                     input=json.dumps(field), text=True)
    after = saved()
    assert after == {name: first for name, first, *_ in rows("CALENDAR")}
    changed = {name for name in after if after[name] != before.get(name)}
    assert sorted(row[0] for row in rows("CHANGES")[:-1]) == sorted(changed)
    assert "Every promise is kept" in report
    return changed & before.keys()


add_job("X0", 3, "mechanics0")
assert not revise()

# A crew is called away for a month, on the day that it was to begin a compressor's job.
published = saved()
today = min(published[f"K{pad}"] for pad in range(0, PADS, HUBS))
field["crews"][0]["away"] = [{"from": today, "to": dates[dates.index(today) + 30]}]
moved = revise(f"--today={today}")
# Three of its jobs have to move, and what's left of K0's window is full, so one more makes way.
assert len(moved) == 4 and moved > {"K0", "K6", "K24"}

sheltering = revise(f"--today={today}", "--move-cost=10")
assert sheltering
assert all(published[name] >= today and saved()[name] >= today for name in moved | sheltering)
