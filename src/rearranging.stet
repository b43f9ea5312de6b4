// Tries every arrangement of a few jobs at a time, to keep promises that shifting has broken.
import ./calendar { keeps_rules }
import ./costs { Cost, Costs }
import ./draft { Draft, moves_only }
import ./field { Field, JobId }
import ./losses { is_part_of, more_jobs_lose_no_less, plan_loss }
import ./prices { Price, days_add_up, lift_group }

// The largest field whose shortfall has to be the least possible. No group has more jobs either.
const max_jobs = 5
const max_days = 31

// A large field may have hundreds of groups. At an effort of 1, each has at most as many
// arrangements as five jobs in twelve days.
const max_arrangements = 250_000

// Every calendar for such a field is tried.
pub fn is_small(field: Field) -> Bool {
  field.jobs.size <= max_jobs and field.day_count <= max_days
}

// Returns whether the draft changed, which it does only for less shortfall.
pub fn lessen_shortfall(edit draft: Draft, effort: Int) -> Bool {
  claim draft.field == old draft.field and is_unchanged_or_less_short(draft, old draft.starts)
  claim if is_small(draft.field) { is_least_short(draft.field, draft.starts) }

  before = copy draft.starts
  var costs = Costs(draft.field)
  if is_small(draft.field) {
    rearrange(edit draft, edit costs, draft.field.job_ids())
  } else {
    for group in groups_on_short_days(draft, edit costs, effort * max_arrangements) {
      rearrange(edit draft, edit costs, group)
    }
  }

  draft.starts != before
}

spec fn shortfall(field: Field, starts: [Int?]) -> Int { plan_loss(field, starts, :promised) }

// No calendar that keeps the rules has less shortfall.
pub spec fn is_least_short(field: Field, starts: [Int?]) -> Bool {
  every other: [Int] {
    if keeps_rules(field, other) { is_no_more_short(field, starts, other) }
  }
}

spec fn is_no_more_short(field: Field, starts: [Int?], other: [Int]) -> Bool {
  shortfall(field, starts) <= shortfall(field, other.map(start => some(start)))
}

spec fn is_unchanged_or_less_short(draft: Draft, before: [Int?]) -> Bool {
  draft.starts == before or shortfall(draft.field, draft.starts) < shortfall(draft.field, before)
}

fn groups_on_short_days(draft: Draft, edit costs: Costs, limit: Int) -> List<List<JobId>> {
  claim costs.field == old costs.field

  var leaders = Set<JobId>(), groups = Set<List<JobId>>()
  for day, jobs in draft.running {
    if costs.of_day(day, jobs).shortfall > 0 { leaders.extend(jobs) }
  }

  for leader in leaders { _ = groups.add(group_around(draft, leader, limit)) }
  groups.keys()
}

// The leader, and a few of the jobs that run beside it or may hold days that it could use. Those
// with the fewest starts come first, as they add the fewest arrangements.
fn group_around(draft: Draft, leader: JobId, limit: Int) -> List<JobId> {
  jobs = draft.field.jobs
  others = draft.field.job_ids().filter(id => {
    run = draft.placed_run(id)
    is_beside = run.overlaps(draft.placed_run(leader))
    is_in_way = draft.can_obstruct(id, leader) and run.overlaps(jobs[leader].window)
    id != leader and jobs[id].start_count() > 1 and (is_beside or is_in_way)
  })

  var group: List<JobId> = [leader], room = limit / jobs[leader].start_count()
  for id in others.sorted_by(other => jobs[other].start_count()).first_items(max_jobs - 1) {
    room /= jobs[id].start_count()
    if room > 0 { group.push(id) }
  }

  group.sorted()
}

data Arrangement { starts: List<Int?>, price: Price }

// The two prices differ by just what the two calendars' shortfalls do.
spec fn Arrangement.is_priced_like(self, draft: Draft, price: Price) -> Bool {
  @price.shortfall - price.shortfall
    == shortfall(draft.field, @starts) - shortfall(draft.field, draft.starts)
}

// Gives the group its best arrangement among the other jobs, if that has less shortfall.
fn rearrange(edit draft: Draft, edit costs: Costs, group: [JobId]) {
  proved require costs.field == draft.field
  claim costs.field == draft.field == old draft.field
  claim is_unchanged_or_less_short(draft, old draft.starts)
  claim if every id in 0..draft.starts.size { group.has(id) } {
    is_least_short(draft.field, draft.starts)
  }

  before = copy draft.starts
  to_beat = lift_group(edit costs, edit draft, group).shortfall

  // With no lost gas or moves in this price, a tie for shortfall is dropped too.
  var best = Arrangement { starts: before, price: Price { shortfall: to_beat } }
  try_all(edit draft, edit costs, group, Price {}, edit best)
  draft.put_back(group, if best.price.shortfall < to_beat { best.starts } else { before })
}

// The calendar keeps the rules, and differs from the draft just by placing these jobs.
spec fn completes(draft: Draft, jobs: [JobId], full: [Int]) -> Bool {
  keeps_rules(draft.field, full)
    and is_part_of(draft.starts, full)
    and every id, start in draft.starts { start is not none or jobs.has(id) }
}

// Tries the lifted jobs at all of their starts, and leaves the draft as it was. No job can lower
// the price, so an arrangement is dropped as soon as it's no cheaper than the best.
fn try_all(
  edit draft: Draft,
  edit costs: Costs,
  jobs: [JobId],
  spent: Price,
  edit best: Arrangement,
) {
  proved require costs.field == draft.field
  proved require best.is_priced_like(draft, spent)
  proved require if jobs.is_empty() { spent.shortfall <= best.price.shortfall }
  claim costs.field == draft.field == old draft.field and draft.starts == old draft.starts
  claim best.is_priced_like(draft, spent)
  claim best == old best or moves_only(jobs, draft.starts, best.starts)
  claim best.price.shortfall <= old best.price.shortfall
  claim every full: [Int] {
    if completes(draft, jobs, full) { is_no_more_short(draft.field, best.starts, full) }
  }

  id = jobs.first() else {
    prove every full: [Int] {
      if completes(draft, jobs, full) { draft.starts == full.map(start => some(start)) }
    }

    best = Arrangement { starts: draft.starts, price: spent }
    return
  }

  job = draft.field.jobs[id]
  move_cost = draft.field.move_cost
  daily = costs.added_by(id, job.window, draft.running)
  open = draft.open_starts(id)
  for at, start in open {
    invariant best.price.shortfall <= old best.price.shortfall
    invariant every full: [Int] {
      if completes(old draft, jobs, full) and open[..at].has(full[id]) {
        is_no_more_short(draft.field, best.starts, full)
      }
    }

    invariant costs.field == draft.field == old draft.field and draft.starts == old draft.starts
    invariant best.is_priced_like(draft, spent)
    invariant best == old best or moves_only(jobs, draft.starts, best.starts)

    run = daily[start - job.window.start..][..job.duration]
    proof days_add_up(old draft, id, start, run)
    price = spent.plus(Price.of(job, start, Cost.total(run)))
    if price.rank(move_cost) < best.price.rank(move_cost) {
      draft.place(id, start)
      try_all(edit draft, edit costs, jobs[1..], price, edit best)
      draft.lift(id)
    } else {
      spec placed = draft.starts.with_item_at(id, start)
      prove every full: [Int] {
        if is_part_of(placed, full) { is_no_more_short(draft.field, best.starts, full) }
      } by {
        more_jobs_lose_no_less(draft.field, placed, full, :promised, draft.field.day_count)
      }
    }
  }
}
