# Notes

## Rules that must always hold
1. All the gas that enters a junction leaves it, in whole units.
2. Nothing carries more than its capacity for the day, and equipment that's out carries nothing.
3. Equipment and its backup are never out on the same day.
4. Every job is done once, unbroken, inside its window, by a crew that's free to do it, even if a promise must be broken.
5. Production lost to overlapping outages is counted only once.
6. A day is short only if no routing of the gas could keep its promises, and the bottleneck that's named really does hold the gas back, and wouldn't if any piece were left off it.
7. Every short day is in exactly one entry of SHORT DAYS, no other day is in any, and the entries' shortfalls add up to the total of Short in DAILY VOLUMES.
8. A season has just the days between its two ends, except that one which ends on 02-28 has February 29 in every leap year. No capacity or commitment ever has two seasonal volumes for one day.
9. The least total shortfall comes first, so shifting jobs never gives up promised gas to save any amount of unpromised gas, or to save a move. With at most five jobs and at most 31 days, no calendar that keeps the rules has less shortfall than the one printed, in a revision too.
10. Moving one job alone never gives a better calendar.
11. Whenever no calendar is found, the message names a job or a crew.
12. A job that has begun never moves, and no other job starts before the `--today` date.
13. If the published calendar has every job and still keeps the rules, the revised one is never worse than it.
14. Without `--move-cost`, adding one job that fits among the published ones, with no day short, moves none.
15. CHANGES lists exactly the jobs that moved, are new or were dropped.
16. The `--save` file holds what it held or the whole new calendar. It holds what it held after exit 1 or 2, if it can't be written, or if that was anything but a calendar. An empty file may be replaced, and so may the file that the report itself is going to, which loses the report.

## Other rules
These are the ones that neither SPEC.md nor README.md gives.

### The field
- Equipment is out only while a job names it. Idle equipment isn't out, so a well may be serviced while its backup is only idled.
- A backup isn't on standby. It carries gas like any other equipment, so Normal counts it.
- Naming a backup keeps the two apart whichever of them names the other, but doesn't reach the backup's own backup. One job can't take out both.
- Two jobs on the same equipment may run together. A job with no equipment only occupies its crew.
- A crew works every day that it isn't away, including weekends.
- An outlet takes unpromised gas up to its capacity. Gas isn't stored, so one day can't make up for another.
- A window, a commitment or an absence that reaches outside the plan is cut to the plan. A job that's longer than its window then is bad input (exit 2), even if it has begun and overrun, so no job is silently dropped.
- A file is refused for an unknown member, a repeated name, or volumes whose sum over the plan could pass 2^62.

### The report
- Of the starts that cost the same, given the other jobs, a job that wasn't published gets the earliest.
- A bottleneck includes what supplies a customer who's served in full, if more from there would free gas for one who's short.
- `--flows` shows one of the best routings, and there may be others.
- The chart leaves out months that have no job. Their short days are still listed.
- A Shift has no commas, however many days it is.
- A refusal that says a calendar may exist names the whole set of jobs that the search was stuck on, and not just the one too many.

### Revising and saving
- A job that has begun can't move even if its day is outside the plan, so then there's no calendar. One that's no longer in the field is just dropped.
- A blank name in a published calendar counts as unprintable, as it does in a field.
- `--save` lists the jobs in the field's order, one on each line.
- The `--save` file is checked before planning, and again just before the report is printed. One that can't be read, or holds only white space, isn't a calendar.
