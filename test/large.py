#!/usr/bin/env python3
"""Schedules a year's 210 jobs on 180 wells, checks the report against the field, and revises it."""
import collections
import json

from program import expect_promises_kept, lost, plan, rows
from year import DATES, HUBS, PADS, new_year


def by_name(items):
    return {item["name"]: item for item in items}


def check_calendar(field, report):
    """Checks each job's days, and returns the equipment that's out on each date."""
    jobs = by_name(field["jobs"])
    out = collections.defaultdict(set)
    assert sorted(row[0] for row in rows(report, "CALENDAR")) == sorted(jobs)
    for name, first, last, *_ in rows(report, "CALENDAR"):
        days = DATES[DATES.index(first):DATES.index(last) + 1]
        assert len(days) == jobs[name]["days"], name
        assert jobs[name]["from"] <= first and last <= jobs[name]["to"], name
        for date in days:
            out[date].add(name)
    return out


def check_days(field, report, out):
    """Checks each day's backups, flows and volumes."""
    equipment = by_name(field["equipment"])
    daily = rows(report, "DAILY VOLUMES")[:-1]
    assert tuple(row[0] for row in daily) == DATES
    for date, normal, deliverable, lost_today, *_ in daily:
        assert not any(equipment[name].get("backup") in out[date] for name in out[date]), date
        surplus = collections.Counter()
        for name, *ends, flow, _ in rows(report, f"FLOWS ON {date}"):
            item, flow = equipment[name], int(flow)
            is_derated = "seasonal" in item and "06" <= date[5:7] <= "08"
            capacity = item["seasonal"]["summer"] if is_derated else item["capacity"]
            assert 0 <= flow <= (0 if name in out[date] else capacity), (date, name)
            if item["kind"] != "well":
                surplus[ends[0]] -= flow
            if item["kind"] != "outlet":
                surplus[ends[-1]] += flow
            else:
                assert flow == int(deliverable) == int(normal) - int(lost_today), date
        assert not any(surplus.values()), date


def check_loss(field, report):
    """No calendar loses less than the compressors' own days at their summer capacity."""
    jobs = by_name(field["jobs"])
    floor = sum(520 * jobs[f"K{pad}"]["days"] for pad in range(PADS))
    print(f"lost {lost(report)}, against a floor of {floor}")
    assert floor <= lost(report) <= 1.05 * floor


def saved():
    with open("calendar.json") as file:
        return json.load(file)


def revise(field, *options):
    """Revises the saved calendar, checks CHANGES against the file, and returns the moved jobs."""
    before = saved()
    report = plan(field, "--save=calendar.json", "--published=calendar.json", *options).report
    after = saved()
    assert after == {name: first for name, first, *_ in rows(report, "CALENDAR")}
    changed = {name for name in after if after[name] != before.get(name)}
    assert sorted(row[0] for row in rows(report, "CHANGES")[:-1]) == sorted(changed)
    expect_promises_kept(report)
    return changed & before.keys()


def check_plan(field):
    report = plan(field, "--save=calendar.json", *(f"--flows={date}" for date in DATES)).report
    out = check_calendar(field, report)
    check_days(field, report, out)
    check_loss(field, report)
    expect_promises_kept(report)


def check_revisions(field):
    field["jobs"].append({"name": "X0", "equipment": ["X0"], "days": 3, "crew": "mechanics0",
                          "from": "2027-04-19", "to": "2027-09-25"})
    assert not revise(field)

    # A crew is called away for a month, on the day that it was to begin a compressor's job.
    published = saved()
    today = min(published[f"K{pad}"] for pad in range(0, PADS, HUBS))
    field["crews"][0]["away"] = [{"from": today, "to": DATES[DATES.index(today) + 30]}]
    moved = revise(field, f"--today={today}")
    # Three of its jobs have to move, and what's left of K0's window is full, so one more makes way.
    assert len(moved) == 4 and moved > {"K0", "K6", "K24"}

    sheltering = revise(field, f"--today={today}", "--move-cost=10")
    assert sheltering
    assert all(published[name] >= today and saved()[name] >= today for name in moved | sheltering)


check_plan(new_year())
check_revisions(new_year())  # These start from the calendar that the plan saved.
