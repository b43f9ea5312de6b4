// Shifts the jobs of a full draft to reduce its cost.
//
// Moving one job at a time isn't enough: once wells shelter behind a compressor's outage, none of
// those jobs can leave alone. So each round lifts a group of jobs and puts them back afresh.
import random
import ./costs { Cost, Costs }
import ./draft { Draft }
import ./field { Days, JobId }

// A round lifts up to this many jobs that aren't in its leader's way.
const max_companions = 10

// The same draft always gives the same result, in which no job would be cheaper on other days.
pub fn improve(edit draft: Draft, rounds: Int) {
  if draft.starts.is_empty() { return }

  var search = Search { costs: Costs(draft.field), rng: random.new(1) }
  search.settle(edit draft)
  for _ in 0..rounds { search.regroup(edit draft) }
  search.settle(edit draft)
}

type Search { costs: Costs, rng: random.Rng }

// Moves jobs one at a time until each has the earliest of its cheapest starts.
fn Search.settle(edit self, edit draft: Draft) {
  loop {
    before = copy draft.starts
    for job in 0..before.size {
      draft.lift(job)
      start = @cheapest_starts(draft, job).first() else panic("a job can go back where it was")
      draft.place(job, start)
    }

    if draft.starts == before { return }
  }
}

// Sends a random job to a random start, and refits the jobs around its old and new days. That's
// undone if it costs more. A tie is kept, as it may open the way to a later gain.
fn Search.regroup(edit self, edit draft: Draft) {
  leader = @rng.below(draft.starts.size)
  target =
    @rng.between(draft.field.jobs[leader].window.start, draft.field.jobs[leader].last_start())
  group = @choose_group(draft, leader, target)
  old_starts = group.map(job => placed_run(draft, job).start)

  var budget = Cost {}
  for job in group {
    budget = budget.plus(@cost_in_place(draft, job))
    draft.lift(job)
  }

  if @refit(edit draft, group, target, budget) { return }

  for job in group {
    if draft.starts[job] is not none { draft.lift(job) }
  }

  for at, job in group { draft.place(job, old_starts[at]) }
}

// The leader, and then in random order all that may block its target and some that share its days.
fn Search.choose_group(edit self, draft: Draft, leader: JobId, target: Int) -> List<JobId> {
  at_target = jobs_during(draft, draft.field.jobs[leader].run_from(target))
  nearby = at_target.union(jobs_during(draft, placed_run(draft, leader))).keys()
  var chosen = Set<JobId>.of([leader])
  chosen.extend(at_target.keys().filter(job => draft.can_obstruct(job, leader)))
  count = @rng.between(0, max_companions)
  chosen.extend(@rng.sample(nearby, count))

  var group = chosen.keys()
  @rng.shuffle(edit group[1..])
  group
}

// Places the first job nearest to its target, and each of the rest where it's cheapest. Returns
// false as soon as one has no room or the budget is overspent, since no job can lower the cost.
fn Search.refit(edit self, edit draft: Draft, group: [JobId], target: Int, budget: Cost) -> Bool {
  var spent = Cost {}
  for at, job in group {
    start = if at == 0 {
      draft.open_starts(job).min_by(open => (open - target).abs())
    } else {
      @break_tie(@cheapest_starts(draft, job))
    }

    draft.place(job, start else return false)
    spent = spent.plus(@cost_in_place(draft, job))
    if spent > budget { return false }
  }

  true
}

// The first and last starts are favored, because they leave a crew's other days in one piece.
fn Search.break_tie(edit self, starts: [Int]) -> Int? {
  match @rng.below(3) {
    0 => starts.first()
    1 => starts.last()
    else => @rng.choice(starts)
  }
}

// The open starts at which a lifted job would add the least cost, in order.
fn Search.cheapest_starts(edit self, draft: Draft, id: JobId) -> List<Int> {
  job = draft.field.jobs[id]
  var daily = List<Cost>(), priced_until = job.window.start
  var cheapest = List<Int>(), least = Cost {}
  for start in draft.open_starts(id) {
    // Runs overlap, so only the days that the one before didn't reach are priced.
    end = start + job.duration
    fresh = Days { start: max(start, priced_until), end }
    daily.append(@costs.added_by(id, fresh, draft.running))
    priced_until = end

    cost = Cost.total(daily.last_items(job.duration))
    if cheapest.is_empty() or cost < least {
      cheapest.clear()
      least = cost
    }

    if cost == least { cheapest.push(start) }
  }

  cheapest
}

fn Search.cost_in_place(edit self, draft: Draft, job: JobId) -> Cost {
  @costs.of_run(job, placed_run(draft, job), draft.running)
}

fn placed_run(draft: Draft, job: JobId) -> Days { draft.run(job) else panic("the job is placed") }

fn jobs_during(draft: Draft, days: Days) -> Set<JobId> {
  var jobs = Set<JobId>()
  for day in days.start..days.end { jobs.extend(draft.running[day]) }
  jobs
}
