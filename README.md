# outages

`outages` is a command that schedules a gas field's maintenance. Shutting one compressor may idle six wells, which makes that a good week to service the wells too. You describe the field's equipment, promised deliveries, crews and jobs in one file. The command finds days for the jobs that protect the promises first, and then lose as little gas as it can manage. It prints the calendar, each day's deliverable gas, and the bottleneck on every day that a promise can't be kept.

## A first calendar
Build the command in the project's folder.

    stet build -o tmp/outages

Save this field as tmp/field.json. Well W1 reaches the town through compressor K1, and the smaller W2 doesn't need it.

    {
      "from": "2027-06-01",
      "to": "2027-06-04",
      "junctions": ["pad", "hub"],
      "equipment": [
        {"name": "W1", "kind": "well", "to": "pad", "capacity": 100},
        {"name": "W2", "kind": "well", "to": "hub", "capacity": 30},
        {"name": "K1", "kind": "compressor", "from": "pad", "to": "hub", "capacity": 100},
        {"name": "Gate", "kind": "outlet", "from": "hub", "capacity": 150}
      ],
      "commitments": [{"name": "Town", "outlet": "Gate", "volume": 50}],
      "crews": [{"name": "Mechanics"}, {"name": "Wireline"}],
      "jobs": [
        {"name": "K1 overhaul", "equipment": ["K1"], "days": 2, "crew": "Mechanics",
         "from": "2027-06-03"},
        {"name": "W1 tubing", "equipment": ["W1"], "days": 1, "crew": "Wireline"}
      ]
    }

Then plan it.

    tmp/outages tmp/field.json

The overhaul idles W1, so the report puts that well's job on one of the same days, where it costs nothing extra. The town goes short whenever K1 is out, and the report ends by saying why.

    CALENDAR
    Job          First day   Last day    Crew       Loss alone  Extra loss  Out
    K1 overhaul  2027-06-03  2027-06-04  Mechanics         200         100  K1
    W1 tubing    2027-06-03  2027-06-03  Wireline          100           0  W1

    2027-06      01 02 03 04
    K1 overhaul   .  . ## ##
    W1 tubing     .  . ##  .
    Short days    .  . !! !!

    DAILY VOLUMES
    Date        Normal  Deliverable  Lost  Promised  Short  Out
    2027-06-01     130          130     0        50      0
    2027-06-02     130          130     0        50      0
    2027-06-03     130           30   100        50     20  W1, K1
    2027-06-04     130           30   100        50     20  K1
    Total          520          320   200       200     40

    SHORT DAYS
    2027-06-03 to 2027-06-04 is short by 20 a day, 40 in all
      Town gets 30 of 50 a day, 40 short in all
      Bottleneck: W2 (full at 30), K1 (out)

[examples/ridge.json](examples/ridge.json) is a larger field, with a season, a backup and a crew's days away.

    tmp/outages examples/ridge.json
    tmp/outages examples/ridge.json --flows 2027-06-02    # also show that day's routing
    tmp/outages examples/ridge.json --effort 10           # search ten times as long

The command exits with 0 if it prints a calendar, even one with short days. It exits with 1 if it finds none, with 2 for bad input, and with 3 if the report was lost or the calendar couldn't be saved. A closed pipe ends it with 141.

## Writing the field's file
The file is one JSON object. Volumes are whole numbers per day, in any one unit. Every range of dates includes both ends. Members in *italics* may be left out.

| Member | What it holds |
|-|-|
| from, to | These are the plan's first and last dates, such as `"2027-05-24"`. |
| *seasons* | Each has a name, from and to, such as `"11-01"` and `"03-31"`, and comes every year. |
| junctions | These are the names of the places where equipment meets. |
| equipment | Each has a name, a kind, a capacity, *seasonal* capacities by season, and the name of its *backup*. A `well` flows to a junction, a `pipe` or a `compressor` from one to another, and an `outlet` from one to customers. A pipe may be *two_way*. |
| *commitments* | Each has a name, an outlet, a volume, *seasonal* volumes, and dates *from* and *to*. |
| *crews* | Each has a name, *jobs_at_once* (1 by default), and the times that it's *away*, each with a from and a to. |
| *jobs* | Each has a name, the equipment that it takes out, its days, its crew, and a window *from* and *to*. To pin a job, make its window just long enough. |

On each day, commitments are served in the order listed, which decides who goes short. That order doesn't affect the calendar, which doesn't guard the first customer any more than the last: it cuts the first by 50 sooner than the last by 51.

Seasons may overlap. But if a piece of equipment or a commitment has volumes for two that do, the file is refused, whatever the plan's dates.

A season that ends on `"02-28"` has February 29 too, so it overlaps one that begins on `"02-29"`. That makes `"03-01"` to `"02-28"` the whole year, as is `"02-29"` to `"02-28"`. A full date means just that date, so a plan, a window, a commitment or an absence that ends on `"2028-02-28"` doesn't reach the day after.

## Reading the report
- The chart marks each job's days with `##`, and the short days with `!!`.
- **Loss alone** is what a job would lose on its days with nothing else out, and **Extra loss** is what it adds to the other jobs' loss. Jobs share losses, so neither column adds up to the total.
- **Normal** is what the day could deliver with nothing out, and **Lost** is that less **Deliverable**.
- **Short** is promised gas that can't be delivered. The **bottleneck** is the equipment, full or out, that stands between the wells and those who go short. If there are several in a row, it's the one nearest to those customers. A dead end that no gas could come from isn't named, even while it's out. An outlet that's promised gas but has no route from any well is named after the equipment.

Consecutive short days that are alike are listed once, as a run that includes both of its dates. Days are alike if the same commitments go short, each getting the same amount of the same promise. Any shortfall that they'd have with nothing out must be the same too, and it follows "a day", as in `(10 even with nothing out)`. A run also ends where its Bottleneck line would change, even for a job that costs nothing, so that the line is true of every day in it. Otherwise a new month, a season, `--today`, a job or a promise that's kept doesn't end one.

## Revising a published calendar
`--save` also writes the calendar to a file, as one JSON object of every job's first day, such as `{"K1 overhaul": "2027-06-02"}`. `--published` replans from such a file, and both may name the same one. In this example, K3's service began on May 24, and turns out to need four days and not two.

    tmp/outages examples/ridge.json --save tmp/calendar.json
    sed '/K3 service/s/"days": 2/"days": 4/' examples/ridge.json > tmp/overrun.json
    tmp/outages tmp/overrun.json --published tmp/calendar.json --today 2027-05-25 --save tmp/calendar.json

The report then has one more section.

    CHANGES
    Job        Published   Now         Shift  Why
    K2 valves  2027-05-26  2027-05-28     +2  backup
    Kept 7, moved 1, new 0, dropped 0.

- **Why** is `new` for a job that wasn't published, and `dropped` for a name that's no longer a job. For a moved job, it's the first thing that would go wrong if that job alone went back: its `window`, its `crew`, a `backup`, more shortfall (`promises`) or more lost `gas`.
- **The least shortfall still comes first.** Then come the fewest moved jobs, and then the least lost gas. New and dropped jobs aren't moves. Among equally good starts, a moved job gets the nearest to its published day, and then the earlier.
- **`--move-cost N`** lets jobs move to save gas. After the shortfall, it looks for the least sum of lost gas and N for each moved job, and then the fewest moves. N is from 0 to 1000000000000.
- **`--today DATE`** keeps each job that was published for a day before DATE where it is, and starts no other before DATE. Windows, crews and backups still bind every job, so an overrun may need its window widened. If jobs that have begun break a rule, or a job has too little window left, it exits with 1 and names them.

Both `--move-cost` and `--today` need `--published`. The saved file is replaced whole, after the report is printed. It keeps what it held after exit 1 or 2, if it can't be written, or if the report was lost. A closed pipe, as with `| head`, doesn't stop the save.

`--save` replaces an ordinary file only if it's empty or holds a calendar, for any jobs. For any other it exits with 2 and prints no report, so a damaged calendar has to be deleted first.

## Take care
- Of two saves to one file at once, the last wins. Anything else that's written to the file while the report is being printed is replaced too.
- Saving to the file that the report is going to loses the report.
- Jobs are matched to a published calendar by their exact names. A renamed job is one dropped and one new, so it's booked again, even if it has begun.
- A revision may move more jobs than it needs to.
- `--flows` may show gas going round a loop.

## The search
The search looks for the least shortfall, and then the least lost gas. It moves single jobs, small groups and whole shutdowns, and no single job could be moved for a better calendar. The same file always gives the same calendar. A year with 210 jobs takes about 5 seconds, and two years with 500 about 40. Commitments that are set week by week, or 100 small outlets, about double that, and more junctions add to it too. The top of [src/planning.stet](src/planning.stet) lists its stages.

**With at most five jobs and at most 31 days, no calendar has less shortfall,** in a revision too. If the jobs leave a day short, every calendar is tried, which can take two or three seconds. Beyond that size, it tries every arrangement of up to five jobs around each one that runs on a short day, and fewer if their windows are long. So it may miss the best, and the report doesn't say whether a short day was avoidable. If the work only just fits between the promises, try a higher `--effort`.

A revision starts from the published days, and is usually no slower. If its jobs leave a day short, a field beyond that size is also planned afresh, which can double the time, and that calendar is the starting point if it's less short. A revision may also find a way to keep a promise that the first search missed, so a calendar with short days can change even though the field hasn't.

If there's no calendar, it names an overbooked crew or the jobs that clash. It may find neither a calendar nor a reason, and then says that one may exist, and names the jobs that it couldn't fit together. That can happen if there's hardly a day to spare, or if the spare days are of no use, as with seven 3-day jobs in six 5-day weeks. A crowded month in a year of 210 jobs is refused in a second or two.

## What's proved and what's only tested
In short, **a printed calendar keeps the rules, and the daily figures are proved right for it. It isn't proved to be the best calendar,** except for the shortfall of a small field. Reading files and printing the report are only tested. The proofs begin with the field as it was read, and end with the figures that the report is given. They cover every run that ends normally, and don't show that a run does end, or how soon.

Every calendar is checked before anything is printed, by a check that's proved to accept just those that keep the rules. Equipment is never out with its backup, each job has one unbroken run inside its window, and no crew works while it's away or on more jobs than it can.

These things are proved:
- **Seasons.** A seasonal volume applies on just its season's days, leap days included, and an accepted file never gives anything two seasonal volumes for one date.
- **Each day's gas.** It balances at every junction, keeps to each piece's capacity and direction, and avoids what's out. No routing delivers more, in all or to the commitments in their order. The daily figures and each job's losses mean what this page says, and overlapping losses count once.
- **Short days.** Each is in exactly one entry, whose daily figures are true of it, and no other day is in any. The entries' days add up to the total of Short. The bottleneck holds the gas back, and a well has a route to each piece of it that passes no other. Clearing it may not be enough, since another can lie behind it.
- **The search.** With at most five jobs and 31 days, no calendar has less shortfall than the one that's found. In any field, shifting jobs never makes the calendar worse, though a search that moved nothing would do as much. This relies on a check as it runs, that a job could go back where it was. The least loss isn't proved, and nor is a larger field's least shortfall.
- **Revisions.** If the published calendar has every job and still keeps the rules, the revised one is no worse. With `--today`, jobs that have begun stay, and no other starts before that date. The changes are exactly the jobs that moved, are new or were dropped.
- **Saving.** A save begins only if its path was last seen to be missing, empty or no ordinary file, or was then read as a calendar. Files are changed in no other way.

These things are only tested, many of them against a slow model, on random fields that are small enough to try every calendar:
- The files are read correctly, seasons with no day in common are accepted, a calendar is told from other text, and each option reaches its step. Saving is tried with crashes, power cuts and a failing disk.
- The report is printed correctly, including its chart, its totals, each "in all", and the order and reasons of CHANGES.
- Each piece of a bottleneck is needed, is full or out, and is the nearest to those who go short. The right outlets are said to have no route.
- The search finds a calendar, and a good one, whatever the order of the commitments. No single job has a better start, or in a revision a nearer one. Few jobs move, and one added job that fits moves none.
- A refusal gives a true reason, and names a job or a crew. `--today` rules out no calendar that it should allow.
- A year of 210 jobs keeps a promise that four tight jobs could break, isn't slowed much by many commitments or outlets, and is refused in seconds for one job too many, naming no job that has room.

`stet prove` checks the proofs, and `stet test --scripts` runs the tests. They're beside each module in src/, in src/end_to_end/ for the whole command, and in test/ for the built program.
