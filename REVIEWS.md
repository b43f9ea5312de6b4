# Reviews

## 2027-01-08, of a35e5ea

### What was tried
- About 10,000 small random fields and revisions, against a separate model that tries every calendar. It checked the daily figures, short entries, bottlenecks, CHANGES, ties, refusals and the saved file, across leap days and new years. All agreed, though two calendars weren't the very best.
- About 7,600 fields of up to 200 jobs, each built around a calendar with no short day, and a revision of each with `--today`. No revision was short. For the plans, see the first question below.
- A year's 210 jobs with daily and weekly commitments, as one turnaround, over ten years, and with a crew that can't fit its work.
- Files that are cut short, doubled, linked, piped or replaced during a run, a closed output, repeated members, odd names and numbers, and years 0 and 9999.

### Bugs, worst first
**1. `--save` destroys the field's file if the field comes on standard input.**

    cp examples/ridge.json tmp/field.json
    tmp/main - --save tmp/field.json < tmp/field.json

It should exit with 2 and leave the file alone, as NOTES.md says of a `--save` that names the field's own file. It does so with `/dev/stdin` in place of `-`. But here it exits with 0 and no warning, and the file holds only the calendar. The equipment, commitments, crews and jobs are gone.

**2. A field of four jobs loses two thirds of its promised gas for nothing, and a higher `--effort` doesn't help.**

    {"from": "2027-01-11", "to": "2027-01-22", "junctions": ["pad"],
     "equipment": [{"name": "Big", "kind": "well", "to": "pad", "capacity": 300},
       {"name": "Small", "kind": "well", "to": "pad", "capacity": 100},
       {"name": "Gate", "kind": "outlet", "from": "pad", "capacity": 400}],
     "commitments": [{"name": "Town", "outlet": "Gate", "volume": 300, "from": "2027-01-18"}],
     "crews": [{"name": "C", "away": [{"from": "2027-01-16", "to": "2027-01-17"}]}],
     "jobs": [{"name": "S1", "equipment": ["Small"], "days": 4, "crew": "C"},
       {"name": "S2", "equipment": ["Small"], "days": 1, "crew": "C"},
       {"name": "B1", "equipment": ["Big"], "days": 3, "crew": "C"},
       {"name": "B2", "equipment": ["Big"], "days": 2, "crew": "C"}]}

Nothing is promised in the first week, so Big's jobs belong there and Small's in the second: B1 on 01-11, B2 on 01-14, S1 on 01-18 and S2 on 01-22. That loses the same gas and keeps every promise, as the program agrees when it's given that calendar by `--published`. But it plans the weeks the other way round, and prints `2027-01-18 to 2027-01-22 is short by 200 a day, 1,000 in all`, of 1,500 promised.

README.md allows that the search may miss the very best, and says to try a higher `--effort` for tight work. Efforts of 100, 10,000 and 100,000 (over two minutes) are all 1,000 short too. Of the 24 orders in which the jobs can be listed, 12 give no shortfall and 12 give 1,000. SPEC.md asks it to protect promised deliveries, and a planner can see this swap at a glance.

**3. A year takes minutes if its customers' volumes are set week by week.** Take the field that test/large.py builds, and give 20 customers a commitment for each week:

    field["commitments"] = [
        {"name": f"{customer} {dates[day]}", "outlet": "Gate", "volume": 650 + day // 7,
         "from": dates[day], "to": dates[min(day + 6, 364)]}
        for day in range(0, 365, 7) for customer in range(20)]

It should take seconds. With each week's 20 commitments written as one of their sum, it took 20 s and printed the same report, byte for byte. As given above, it took 206 s. The unchanged field took 10 s on the same machine, and README.md's "about 6 seconds" for such a year doesn't warn of this.

### For the owner to decide
These gaps are named in README.md or NOTES.md, or may be meant, but could hurt a planner.
- **Should the report say when a short day may be avoidable?** Of the fields that were built to have no short day, 6% were planned with some, and about one in five of those whose crews were fully booked. A few found no calendar. `--effort 100` cleared 85 of 111 that were tried again. Only README.md warns of this, and the report doesn't tell an avoidable shortfall from one that the jobs force.
- **Should a job that costs nothing split a run?** This is NOTES.md's open question. Take a well, a compressor K and an outlet in a row, with K out for ten days, and a one-day job on the outlet on the fifth. Town gets 0 of 50 on all ten days, but there are three entries, and so three notices. `K (out)` is true of all ten, so rule 6 doesn't need this split, and the ticket says that a job doesn't end a run. The search shelters jobs like this on purpose.
- **Should `--save` refuse a published file that changed during the run?** Start a slow revision of the example with `--published c.json --save c.json`, and meanwhile run README.md's overrun on the same file, which moves K2 valves to 05-28. The slow run then puts it back on 05-26, says `Kept 8, moved 0` and exits with 0. The other revision is lost without warning.
- **Should work that has begun be refused for what has already happened?** With `--today 2027-06-01`, README.md's overrun exits with 1, since K3's four days now overlap K2's, though both jobs are over. Moving the plan's `from` past a begun job's first day exits with 1 too. The planner has to drop those jobs, or change their record, to replan the rest.
- **Should dropping a job that has begun get a warning?** Respell `K3 service` as `K3 Service` and revise with `--today 2027-05-29`. The finished job is booked again for that day, and CHANGES shows only one new job and one dropped.
