# Reviews

## 2027-01-08, of a35e5ea

### What was tried
- About 10,000 small random fields and revisions, against a separate model that tries every calendar. It checked the daily figures, short entries, bottlenecks, CHANGES, ties, refusals and the saved file, across leap days and new years. All agreed, though two calendars weren't the very best.
- About 7,600 fields of up to 200 jobs, each built around a calendar with no short day, and a revision of each with `--today`. No revision was short. For the plans, see the first question below.
- A year's 210 jobs with daily and weekly commitments, as one turnaround, over ten years, and with a crew that can't fit its work.
- Files that are cut short, doubled, linked, piped or replaced during a run, a closed output, repeated members, odd names and numbers, and years 0 and 9999.

### Bugs, worst first
**1. `--save` destroys the field's file if the field comes on standard input.**

    cp examples/ridge.json tmp/field.json
    tmp/main - --save tmp/field.json < tmp/field.json

It should exit with 2 and leave the file alone, as NOTES.md says of a `--save` that names the field's own file. It does so with `/dev/stdin` in place of `-`. But here it exits with 0 and no warning, and the file holds only the calendar. The equipment, commitments, crews and jobs are gone.

**2. A field of four jobs loses two thirds of its promised gas for nothing, and a higher `--effort` doesn't help.**

    {"from": "2027-01-11", "to": "2027-01-22", "junctions": ["pad"],
     "equipment": [{"name": "Big", "kind": "well", "to": "pad", "capacity": 300},
       {"name": "Small", "kind": "well", "to": "pad", "capacity": 100},
       {"name": "Gate", "kind": "outlet", "from": "pad", "capacity": 400}],
     "commitments": [{"name": "Town", "outlet": "Gate", "volume": 300, "from": "2027-01-18"}],
     "crews": [{"name": "C", "away": [{"from": "2027-01-16", "to": "2027-01-17"}]}],
     "jobs": [{"name": "S1", "equipment": ["Small"], "days": 4, "crew": "C"},
       {"name": "S2", "equipment": ["Small"], "days": 1, "crew": "C"},
       {"name": "B1", "equipment": ["Big"], "days": 3, "crew": "C"},
       {"name": "B2", "equipment": ["Big"], "days": 2, "crew": "C"}]}

Nothing is promised in the first week, so Big's jobs belong there and Small's in the second: B1 on 01-11, B2 on 01-14, S1 on 01-18 and S2 on 01-22. That loses the same gas and keeps every promise, as the program agrees when it's given that calendar by `--published`. But it plans the weeks the other way round, and prints `2027-01-18 to 2027-01-22 is short by 200 a day, 1,000 in all`, of 1,500 promised.

README.md allows that the search may miss the very best, and says to try a higher `--effort` for tight work. Efforts of 100, 10,000 and 100,000 (over two minutes) are all 1,000 short too. Of the 24 orders in which the jobs can be listed, 12 give no shortfall and 12 give 1,000. SPEC.md asks it to protect promised deliveries, and a planner can see this swap at a glance.

**3. A year takes minutes if its customers' volumes are set week by week.** Take the field that test/large.py builds, and give 20 customers a commitment for each week:

    field["commitments"] = [
        {"name": f"{customer} {dates[day]}", "outlet": "Gate", "volume": 650 + day // 7,
         "from": dates[day], "to": dates[min(day + 6, 364)]}
        for day in range(0, 365, 7) for customer in range(20)]

It should take seconds. With each week's 20 commitments written as one of their sum, it took 20 s and printed the same report, byte for byte. As given above, it took 206 s. The unchanged field took 10 s on the same machine, and README.md's "about 6 seconds" for such a year doesn't warn of this.

### For the owner to decide
These gaps are named in README.md or NOTES.md, or may be meant, but could hurt a planner.
- **Should the report say when a short day may be avoidable?** Of the fields that were built to have no short day, 6% were planned with some, and about one in five of those whose crews were fully booked. A few found no calendar. `--effort 100` cleared 85 of 111 that were tried again. Only README.md warns of this, and the report doesn't tell an avoidable shortfall from one that the jobs force.
- **Should a job that costs nothing split a run?** This is NOTES.md's open question. Take a well, a compressor K and an outlet in a row, with K out for ten days, and a one-day job on the outlet on the fifth. Town gets 0 of 50 on all ten days, but there are three entries, and so three notices. `K (out)` is true of all ten, so rule 6 doesn't need this split, and the ticket says that a job doesn't end a run. The search shelters jobs like this on purpose.
- **Should `--save` refuse a published file that changed during the run?** Start a slow revision of the example with `--published c.json --save c.json`, and meanwhile run README.md's overrun on the same file, which moves K2 valves to 05-28. The slow run then puts it back on 05-26, says `Kept 8, moved 0` and exits with 0. The other revision is lost without warning.
- **Should work that has begun be refused for what has already happened?** With `--today 2027-06-01`, README.md's overrun exits with 1, since K3's four days now overlap K2's, though both jobs are over. Moving the plan's `from` past a begun job's first day exits with 1 too. The planner has to drop those jobs, or change their record, to replan the rest.
- **Should dropping a job that has begun get a warning?** Respell `K3 service` as `K3 Service` and revise with `--today 2027-05-29`. The finished job is booked again for that day, and CHANGES shows only one new job and one dropped.

## 2027-01-08, of 68afa43

The code is the same as above, so this review looked where that one didn't.

### What was tried
- Work that can't fit, set among a year's 210 jobs: over a shared crew, a pair of backups, and weekends.
- How many jobs large revisions move. In 900 with a known remedy, none moved more than that or was short. Another 644 had an overrun, an absence, an urgent job, a new promise or a derated compressor in one of two unconnected fields. See the first question below.
- 6,000 one-day meshes of up to 14 junctions and 5 outlets, against a separate flow model. Each of the 4,784 bottlenecks held the gas back, needed all of its pieces, and was full or out in `--flows`.
- The year with monthly seasons, a flowline for each well, 90-day jobs, 100 more outlets, volumes 10^10 times as large, and last year's calendar as the published one.
- Saving through dangling and hard links, to devices, to odd spellings of the field's path, and when a signal comes during the report. Reading a byte-order mark, CRLF, UTF-16, fractions, nulls, and one kind of file in place of the other. I saw no panic, and no wrong figure.

### Bugs, worst first
**1. One job too many in a month takes over three minutes to refuse, in a year that's otherwise planned in a second or two.** Take the field that test/large.py builds. Give all of its wells to one crew that has weekends off, and put nine 3-day jobs in four weeks, which have room for eight:

    field["crews"].append({"name": "wireline", "jobs_at_once": 2,
        "away": [{"from": dates[d], "to": dates[d + 1]} for d in range(1, 364, 7)]})
    wells = [job for job in field["jobs"] if job["name"][0] == "W"]
    for job in wells:
        job["crew"] = "wireline"
    for job in wells[:9]:
        job.update({"days": 3, "from": "2027-05-31", "to": "2027-06-25"})

It should exit with 1 in seconds. With just those nine jobs in the file, it does so in 0.3 s. With `wells[:8]`, or with one more week in the windows, it plans the whole year in 1.4 s. As given, it printed nothing for 197 s, and then `found no calendar, though one may exist: raise --effort, or widen some windows`. As a revision of the calendar for eight, it took 180 s, and with `--effort 2`, as the message advises, 350 s. README.md allows that answer, but doesn't warn of the wait. Seven such jobs in three weeks are named as a clash, but that takes 64 s, against 0.1 s alone.

**2. Small customers with outlets of their own make a year ten times as slow.** This may be the earlier review's third bug, but these commitments can't be summed into one. Add to the same field of test/large.py, with its own crews:

    for n in range(100):
        field["equipment"].append({"name": f"tap{n}", "kind": "outlet", "from": f"hub{n % 6}", "capacity": 10})
        field["commitments"].append({"name": f"farm{n}", "outlet": f"tap{n}", "volume": 2})

It should take seconds, as README.md says of a year with 210 jobs. It took 101 s, against 8 to 10 s without the taps.

### For the owner to decide
- **Should a revision move jobs that the change can't affect?** In 5 of the 644 revisions above, it moved from 9 to 46 jobs in the other field, which shared no pipe, crew or customer with the changed one. Putting all of those back kept every rule, with no more shortfall. In one, an urgent job moved 14 of 44 jobs where 5 would do, and CHANGES gave `crew` as the reason for each, so nothing shows that nine were needless. `--effort 10` gave the same, and `--effort 100` moved 5. The ticket allows the search to miss the best, but these are booked contractors. It's rare: about 20,000 revisions of simpler fields, each starting from the program's own calendar, showed none.
- **Should a refusal that has no reason say where the trouble is?** The first bug's message names no crew, job or date, so a planner has 210 windows to choose from. It's the same when 12 jobs on a compressor and its backup can't fit in four weeks. In both cases no calendar exists, so raising `--effort` only lengthens the wait.
- **Should `--flows` send gas round in a circle?** Give junctions a and b a well of 10 each (b's listed first) and an outlet of 10 each, with a compressor from a to b, a pipe from b to a, and 10 promised at a's outlet. Each well could feed its own outlet, but the table shows the compressor and the pipe both full, carrying 10 each way. The figures balance, and NOTES.md promises only one of the best routings, but idle equipment looks busy. 74 of the 6,000 meshes had such a circle.
- **Should `--save` refuse the file that the report is going to?** `--published c.json --save out.txt > out.txt` exits with 0, and out.txt holds only the calendar. README.md says that a lost report is exit 3, but this takes a slip by the planner.
