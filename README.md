# outages

Schedules a gas field's maintenance. It overlaps shutdowns that cost nothing extra, protects promised deliveries, and prints the calendar, each day's deliverable gas and the bottleneck on every short day.

    stet build -o tmp/outages
    tmp/outages examples/ridge.json
    tmp/outages examples/ridge.json --flows 2027-06-02    # also show that day's routing
    tmp/outages examples/ridge.json --effort 10           # search ten times as long

It exits with 0 if it prints a calendar, even one with short days, 1 if it finds none, 2 for bad input and 3 if the report was lost or the calendar couldn't be saved. A closed pipe ends it with 141.

## The report
In the example, compressor K1's overhaul idles three wells, so they're serviced in the same week. Here are some lines of its report.

    Job           First day   Last day    Crew       Loss alone  Extra loss  Out
    K1 overhaul   2027-06-02  2027-06-06  Mechanics       1,350         780  K1
    N2 survey     2027-06-02  2027-06-03  Wireline          140           0  N2

    2027-06       01 02 03 04 05 06
    K1 overhaul    . ## ## ## ## ##
    N2 survey      . ## ##  .  .  .
    Trunk tie-in   . ##  .  .  .  .
    N3 choke       .  .  . ##  .  .
    N1 tubing      .  .  .  . ## ##
    Short days     . !!  .  .  .  .

    Date        Normal  Deliverable   Lost  Promised  Short  Out
    2027-06-02     550          260    290       270     40  N2, K1, Trunk
    2027-06-03     550          280    270       270      0  N2, K1

    2027-06-02 is short by 40
      Town gets 160 of 200
      Bottleneck: Trunk (out), Loop (full at 160)

- **Loss alone** is what a job would lose on its days with nothing else out, and **Extra loss** is what it adds to the other jobs' loss. Jobs share losses, so neither column adds up to the total.
- **Normal** is what the day could deliver with nothing out, and **Lost** is that less **Deliverable**.
- **Short** is promised gas that can't be delivered. The **bottleneck** is the equipment, full or out, that stands between the wells and those who go short. If there are several in a row, it's the one nearest to those customers. A dead end that no gas could come from isn't named, even while it's out. An outlet that's promised gas but has no route from any well is named after the equipment.

Consecutive short days that are alike are listed once, as a run. If the example's tie-in took three days, its entry would be:

    2027-06-01 to 2027-06-03 is short by 40 a day, 120 in all
      Town gets 160 of 200 a day, 120 short in all
      Bottleneck: Trunk (out), Loop (full at 160)

Both dates are included. Days are alike if the same commitments go short, each getting the same amount of the same promise. Any shortfall that they'd have with nothing out must be the same too, and it follows "a day", as in `(10 even with nothing out)`. A run also ends where its Bottleneck line would change, even for a job that costs nothing, so that the line is true of every day in it. Otherwise a new month, a season, `--today`, a job or a promise that's kept doesn't end one.

## Revising a published calendar
`--save` also writes the calendar to a file, as one JSON object of every job's first day, such as `{"K1 overhaul": "2027-06-02"}`. `--published` replans from such a file, and both may name the same one. Here K3's service began on May 24, and turns out to need four days and not two.

    tmp/outages examples/ridge.json --save tmp/calendar.json
    sed '/K3 service/s/"days": 2/"days": 4/' examples/ridge.json > tmp/overrun.json
    tmp/outages tmp/overrun.json --published tmp/calendar.json --today 2027-05-25 --save tmp/calendar.json

The report then has one more section.

    CHANGES
    Job        Published   Now         Shift  Why
    K2 valves  2027-05-26  2027-05-28     +2  backup
    Kept 7, moved 1, new 0, dropped 0.

- **Why** is `new` for a job that wasn't published, and `dropped` for a name that's no longer a job. For a moved job, it's the first thing that would go wrong if that job alone went back: its `window`, its `crew`, a `backup`, more shortfall (`promises`) or more lost `gas`.
- **The least shortfall still comes first.** Then come the fewest moved jobs, and then the least lost gas. New and dropped jobs aren't moves. Among equally good starts, a moved job gets the nearest to its published day, and then the earlier.
- **`--move-cost N`** lets jobs move to save gas. After the shortfall, it looks for the least sum of lost gas and N for each moved job, and then the fewest moves. N is from 0 to 1000000000000.
- **`--today DATE`** keeps each job that was published for a day before DATE where it is, and starts no other before DATE. Windows, crews and backups still bind every job, so an overrun may need its window widened. If jobs that have begun break a rule, or a job has too little window left, it exits with 1 and names them.

Those two options need `--published`. The saved file is replaced whole, after the report is printed. It keeps what it held after exit 1 or 2, if it can't be written, or if the report was lost. A closed pipe, as with `| head`, doesn't stop the save.

`--save` replaces an ordinary file only if it's empty or holds a calendar, for any jobs. For any other it exits with 2 and prints no report, so a damaged calendar has to be deleted first.

## Take care
- Of two saves to one file at once, the last wins.
- Saving to the file that the report is going to loses the report.
- A renamed job is booked again, even if it has begun.
- A revision may move more jobs than it needs to.
- `--flows` may show gas going round a loop.

## The field's file
It's one JSON object, as in [examples/ridge.json](examples/ridge.json). Volumes are whole numbers per day, in any one unit. Every range of dates includes both ends. Members in *italics* may be left out.

| Member | Holds |
|-|-|
| from, to | The plan's first and last dates, such as `"2027-05-24"`. |
| *seasons* | Each has a name, from and to, such as `"11-01"` and `"03-31"`, and comes every year. One that ends on `"02-28"` has February 29 too. |
| junctions | The names of the places where equipment meets. |
| equipment | Each has a name, a kind, a capacity, *seasonal* capacities by season, and the name of its *backup*. A `well` flows to a junction, a `pipe` or a `compressor` from one to another, and an `outlet` from one to customers. A pipe may be *two_way*. |
| *commitments* | Each has a name, an outlet, a volume, *seasonal* volumes, and dates *from* and *to*. On each day they're served in the order listed, which decides who goes short. That order doesn't affect the calendar, which doesn't guard the first customer any more than the last: it cuts the first by 50 sooner than the last by 51. |
| *crews* | Each has a name, *jobs_at_once* (1 by default), and the dates that it's *away*. |
| *jobs* | Each has a name, the equipment that it takes out, its days, its crew, and a window *from* and *to*. To pin a job, make its window just long enough. |

A season that ends on `"02-28"` runs to the end of February, so `"03-01"` to `"02-28"` is the whole year, as is `"02-29"` to `"02-28"`. Such a season overlaps one that begins on `"02-29"`. If a piece of equipment or a commitment has volumes for two seasons that overlap, the file is refused, whatever the plan's dates. A full date means just that date, so a plan, a window, a commitment or an absence that ends on `"2028-02-28"` doesn't reach the day after.

## The search
It looks for the least shortfall, and then the least lost gas. It moves single jobs, small groups and whole shutdowns, and no single job could be moved for a better calendar. The same file always gives the same calendar. A year with 210 jobs takes about 5 seconds, and two years with 500 about 40. Commitments that are set week by week, or 100 small outlets, about double that, and more junctions add to it too.

**With at most five jobs and at most 31 days, no calendar has less shortfall,** in a revision too. If the jobs leave a day short, every calendar is tried, which can take two or three seconds. Beyond that size, it tries every arrangement of up to five jobs around each one that runs on a short day, and fewer if their windows are long. So it may miss the best, and the report doesn't say whether a short day was avoidable. If the work only just fits between the promises, try a higher `--effort`.

A revision starts from the published days, and is usually no slower. If its jobs leave a day short, a field beyond that size is also planned afresh, which can double the time, and that calendar is the starting point if it's less short. A revision may also find a way to keep a promise that the first search missed, so a calendar with short days can change even though the field hasn't.

If there's no calendar, it names an overbooked crew or the jobs that clash. It may find neither a calendar nor a reason, and then says that one may exist, and names the jobs that it couldn't fit together. That can happen if there's hardly a day to spare, or if the spare days are of no use, as with seven 3-day jobs in six 5-day weeks. A crowded month in a year of 210 jobs is refused in a second or two.

## What's proved, checked and tested
The proofs begin with the field as it was read, and end with the figures that the report is given. So reading and printing are only tested, apart from the rule on overlapping seasons. The proofs cover every run that ends normally, and don't show that a run does end, or how soon.

**Proved of seasons** (src/seasons.stet, and `parse` in src/field_file.stet):
- A seasonal volume applies on just its season's days, in any year. Those include February 29 if the season ends on 02-28. So seasons give a leap day the same volume as February 28, unless one of them begins on 02-29.
- In a file that's accepted, no capacity or commitment has two seasonal volumes for one date. That seasons with no day in common are accepted is only tested.

**Proved of each day,** with its seasonal volumes (`each_day` and `each_job` in src/forecast.stet, in the terms of src/routing.stet and src/losses.stet):
- Gas balances at each of the field's junctions. No equipment carries more than its capacity, or anything during a job that takes it out, and only a two-way pipe runs backward.
- Deliverable is what the outlets carry, and no routing delivers more. The same goes for Normal, with nothing out.
- Promised is the sum of the day's commitments. No commitment gets more than it was promised, and those at an outlet get no more than it carries. No routing gives more to the first commitment, to the first two together, and so on. So Short is just what no routing could deliver with that day's equipment out.
- Overlapping losses count once. Lost is Normal less the most that can flow with all of the day's jobs running together, and is between 0 and Normal. A job adds nothing to it if the other jobs already idle its equipment. Loss alone and Extra loss are as defined above.
- The bottleneck holds the gas back: no more promised gas would get through if all other equipment were in service and of any size. Each piece of it can be reached from a well without passing another. Clearing it may not be enough, since another bottleneck can lie behind it.

**Proved of the entries under SHORT DAYS** (`runs` in src/shortages.stet):
- Every short day is in exactly one entry, and no other day is in any. The entries are in date order.
- The entries' shortfalls, over all of their days, add up to the sum of every day's Short.
- An entry's daily figures, its commitments and its bottleneck are those of each of its days. Two entries with no day between them differ in one of those.

**Proved of the search** (`plan` in src/planning.stet, and `improve` in src/shifting.stet):
- With at most five jobs and at most 31 days, no calendar that keeps the rules has less shortfall than the one that's found, in a revision too. That a calendar is found at all, and that `--today` rules out none that it should allow, are only tested.
- Shifting jobs never leaves the plan more short than the calendar that it started from, however much other gas or however many moves that would save.
- Unless it lowers the shortfall, it loses no more gas than that calendar. In a revision, it does no worse by the order of moves and gas above.

These rely on one check as the search runs, that a job could go back where it was. It isn't proved that the loss is the least possible, or the shortfall of a larger field, since a search that moved nothing would keep the last two rules.

**Proved of a revision** (src/revision.stet, `plan` in src/planning.stet, and src/changes.stet):
- Each job's published day is the date under its name in the calendar that was read.
- If the published calendar has every job and still keeps the rules, the search finds a calendar, and it's no worse than the published one would be for the field as it is now.
- With `--today`, a job that has begun keeps its first day, and no other job starts before that date. The option narrows the jobs' windows, and this is proved of any calendar that then passes the check below. That `--today` refuses a field only when it has no calendar is only tested.
- The changes are exactly the jobs that moved or are new, each once, and the names that were dropped.

**Proved of `--save`** (src/main.stet):
- A save only begins if its path was last seen to be missing, empty or no ordinary file, or its contents were then read as a calendar. Files are changed in no other way. Telling a calendar from other text is only tested, and what's written to the file while the report is being printed is still replaced.

**Checked on every run,** before anything is printed, by a check that's proved to accept just the calendars that keep these rules:
- Equipment and its backup are never out together.
- Every job has one unbroken run, inside its window.
- No crew works while it's away, or on more jobs than it can.

**Only tested:**
- The rest of reading the file. Random fields are written out and read back.
- Printing the report, and working out its totals, including each "in all". Its tables and short days are compared with a slow model on random fields, and its chart with examples.
- That every piece of a bottleneck is needed to hold back gas from those who go short, is full or out, and is the nearest to them, and which outlets have no route. These are tested on random fields.
- That the order of the commitments doesn't affect the calendar, on random fields.
- That the search finds a calendar, how good it is, that no single job could be moved for a better one, and its reasons for refusing a field. These are compared with trying every calendar, on small fields. Large shutdowns are tested on fields that are built around their best calendar.
- That a refusal names a job or a crew, on random fields, and that one job too many in a year is refused in seconds, naming no job that has room.
- That four jobs which fill two weeks keep their promise among a year's 210, and that many commitments or small outlets don't slow that year much.
- That in a revision no single job has a better or a nearer start, that one added job which fits moves none, and the printing, order and reasons of CHANGES. These are compared with a slow model on random fields. How few jobs move is compared with trying every calendar, on small fields.
- That the command passes its options to those steps, and reading and saving a calendar's file. Saving is tried with crashes, power cuts and a failing disk.
