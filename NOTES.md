# Notes

## Rules that must always hold
1. All the gas that enters a junction leaves it, in whole units.
2. Nothing carries more than its capacity for the day, and equipment that's out carries nothing.
3. Equipment and its backup are never out on the same day.
4. Every job is done once, unbroken, inside its window, by a crew that's free to do it.
5. Production lost to overlapping outages is counted only once.
6. A day is short only if no routing of the gas could keep its promises, and the bottleneck that's named really does hold the gas back, and wouldn't if any piece were left off it.
7. Shifting jobs never gives up promised gas to save unpromised gas, or to save a move.
8. A season that ends on 02-28 applies on February 29 in every leap year. No season has any other day outside its two ends.
9. No capacity or commitment ever has two seasonal volumes for one day.
10. A job that has begun never moves, and no other job starts before the `--today` date.
11. If the published calendar has every job and still keeps the rules, the revised one is never worse than it.
12. CHANGES lists exactly the jobs that moved, are new or were dropped.
13. Moving one job alone never gives a better calendar.
14. Without `--move-cost`, adding one job that fits among the published ones, with no day short, moves none.
15. The `--save` file holds what it held or the whole new calendar. After exit 1 or 2, or if it can't be written, it holds what it held.
16. Every short day is in exactly one entry of SHORT DAYS, and no other day is in any.
17. The entries' shortfalls add up to the total of Short in DAILY VOLUMES.
18. `--save` never replaces a file that holds anything but a calendar. The ticket that set this rule allows one exception: the file that the report itself is going to.
19. With at most five jobs and at most 31 days, no calendar that keeps the rules has less shortfall than the one printed, in a revision too.
20. Whenever no calendar is found, the message names a job or a crew.

## Other rules
- Every job is scheduled, even if a promise must be broken. The least total shortfall comes first, so any amount of unpromised gas is given up to deliver one more promised unit.
- The order of the commitments decides who goes short on a day, and doesn't affect the calendar.
- Equipment is out only while a job names it. Idle equipment isn't out, so a well may be serviced while its backup is only idled.
- A crew works every day that it isn't away, including weekends.
- A backup isn't on standby. It carries gas like any other equipment, so Normal counts it.
- A window that reaches outside the plan is cut to the plan. If the job no longer fits, the file is refused, so no job is silently dropped.
- A commitment's or an absence's days outside the plan are ignored.
- Two jobs on the same equipment may run together. A job with no equipment only occupies its crew.
- Naming a backup keeps the two apart whichever of them names the other, but doesn't reach the backup's own backup.
- One job can't take out both a piece of equipment and its backup.
- Seasons may overlap, unless one piece of equipment or one commitment has volumes for both.
- An outlet takes unpromised gas up to its capacity. Gas isn't stored, so one day can't make up for another.
- A bottleneck leaves out equipment that no well's gas could get to, except through the rest of the bottleneck. It includes what supplies a customer who's served in full, if more from there would free gas for one who's short.
- Of the starts that cost the same, given the other jobs, a published job gets the nearest to its published day, and then the earlier. Any other job gets the earliest.
- `--flows` shows one of the best routings, and there may be others.
- The chart leaves out months that have no job. Their short days are still listed.
- A file is refused for an unknown member, a repeated name, or volumes whose sum over the plan could pass 2^62.
- Jobs are matched to a published calendar by their exact names, so a renamed job is one dropped and one new.
- A job that's published for the `--today` date itself hasn't begun.
- A job that has begun can't move even if its day is outside the plan or its window, so then there's no calendar. One that's no longer in the field is just dropped.
- A job that's longer than its whole window is bad input (exit 2), even if it has begun and overrun.
- A blank name in a published calendar counts as unprintable, as it does in a field.
- `--save` lists the jobs in the field's order, one on each line.
- The `--save` file is checked before planning, and again just before the report is printed. One that can't be read, or holds only white space, isn't a calendar.
- A refusal that says a calendar may exist names the whole set of jobs that the search was stuck on, and not just the one too many.
- A Shift has no commas, however many days it is.
