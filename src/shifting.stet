// Shifts the jobs of a full draft to reduce its price.
//
// Moving one job at a time isn't enough: once wells shelter behind a compressor's outage, none of
// those jobs can leave alone. So each round lifts a group of jobs and puts them back afresh.
import random
import ./costs { Costs }
import ./draft { Draft, moves_only }
import ./field { Days, Field, JobId }
import ./losses { is_no_harm, is_no_worse, moved_jobs, plan_loss }
import ./prices { Price, cheapest_starts, is_gap, lift_group, price_in_place }

// A job that's sent to a random start is lifted with up to this many that aren't in its way.
const max_companions = 10

// Up to this many jobs at a time make way for others to go back to their published days.
const max_exchanged = 4

// The same draft always gives the same result, in which no job would be cheaper on other days.
pub fn improve(edit draft: Draft, rounds: Int) {
  claim draft.field == old draft.field and is_no_worse(draft.field, draft.starts, old draft.starts)

  // No promised gas is given up, however much other gas or however many moves that would save.
  claim plan_loss(draft.field, draft.starts, :promised)
    <= plan_loss(draft.field, old draft.starts, :promised)

  if draft.starts.is_empty() { return }

  var shifter = Shifter(draft.field)
  shifter.settle(edit draft)
  is_revision = draft.field.is_revision()
  for round in 0..rounds {
    invariant shifter.has_improved(draft, old draft)

    if is_revision and round % 2 == 0 {
      shifter.revisit(edit draft)
    } else {
      shifter.play_round(edit draft)
    }
  }

  shifter.settle(edit draft)
}

// Moves only single jobs, until no job would be cheaper on other days.
pub fn settle(edit draft: Draft) {
  claim draft.field == old draft.field and is_no_worse(draft.field, draft.starts, old draft.starts)

  var shifter = Shifter(draft.field)
  shifter.settle(edit draft)
}

type Shifter { costs: Costs, rng: random.Rng }

fn Shifter.new(field: Field) -> Shifter { Shifter { costs: Costs(field), rng: random.new(1) } }

spec fn Shifter.has_improved(self, draft: Draft, before: Draft) -> Bool {
  @costs.field == draft.field == before.field
    and is_no_worse(draft.field, draft.starts, before.starts)
}

// Moves jobs one at a time until each has the earliest of its cheapest starts. Jobs on their
// published days go last, so that none makes way for a new job which has somewhere better to go.
fn Shifter.settle(edit self, edit draft: Draft) {
  proved require @costs.field == draft.field
  claim @has_improved(draft, old draft)

  loop {
    invariant @has_improved(draft, old draft)

    before = copy draft.starts
    for job in draft.field.job_ids().sorted_by(id => draft.is_kept(id)) {
      was = draft.placed_run(job).start
      draft.lift(job)
      open = draft.open_starts(job)
      if not open.has(was) { panic("a job can go back where it was") }
      draft.place(job, cheapest_starts(edit @costs, draft, job, open)[0])
    }

    if draft.starts == before { return }
  }
}

// Sends a random job to a random start, and refits a few jobs around its old and new days. Now and
// then its whole crowd is refitted, as a shutdown frees no gas until the last of its jobs has left.
fn Shifter.play_round(edit self, edit draft: Draft) {
  proved require @costs.field == draft.field
  claim @has_improved(draft, old draft)

  leader = @rng.below(draft.starts.size)
  target =
    @rng.between(draft.field.jobs[leader].window.start, draft.field.jobs[leader].last_start())
  at_target = jobs_during(draft, draft.field.jobs[leader].run_from(target))
  nearby = at_target.union(jobs_during(draft, draft.placed_run(leader))).keys()
  @regroup(edit draft, @choose_group(draft, leader, target, nearby), target)

  // These odds keep a round's average work the same, however large the crowd is.
  crowd = @choose_crowd(draft, leader)
  if @rng.below(3 * crowd.size) == 0 { @regroup(edit draft, crowd, none) }
}

// Most of a revision stays put, so this round is just for the jobs that moved or are new. Half the
// time a moved job is sent on or beside its published day, where there's often nearly room for it.
fn Shifter.revisit(edit self, edit draft: Draft) {
  proved require @costs.field == draft.field
  claim @has_improved(draft, old draft)

  changed = draft.changed_jobs()
  leader = @rng.choice(changed) else return
  job = draft.field.jobs[leader]
  target = if job.published is some(day) and @rng.chance(0.5) {
    beside = day + @rng.between(-1, 1) * @rng.between(1, job.duration)
    beside.clamp(job.window.start, job.last_start())
  } else {
    @rng.between(job.window.start, job.last_start())
  }

  run = draft.placed_run(leader)
  related = changed.filter(
    other => draft.can_obstruct(other, leader) or draft.placed_run(other).overlaps(run)
  )
  @regroup(edit draft, @choose_group(draft, leader, target, related), target)

  exchange = @choose_exchange(draft, leader, changed) else return
  if @rng.below(exchange.size) == 0 { @regroup(edit draft, exchange, none) }
}

// Lifts a group of jobs and refits them. That's undone if it costs more. A tie is kept, as it may
// open the way to a later gain.
fn Shifter.regroup(edit self, edit draft: Draft, group: [JobId], target: Int?) {
  proved require @costs.field == draft.field
  claim @has_improved(draft, old draft)

  before = copy draft.starts
  budget = lift_group(edit @costs, edit draft, group)
  if not @refit(edit draft, group, target, budget) { draft.put_back(group, before) }
}

// The leader, and then in random order all that may block its target and some of the `others`.
fn Shifter.choose_group(
  edit self,
  draft: Draft,
  leader: JobId,
  target: Int,
  others: [JobId],
) -> List<JobId> {
  at_target = jobs_during(draft, draft.field.jobs[leader].run_from(target))
  var chosen = Set<JobId>.of([leader])
  chosen.extend(at_target.keys().filter(job => draft.can_obstruct(job, leader)))
  count = @rng.between(0, max_companions)
  chosen.extend(@rng.sample(others, count))

  var group = chosen.keys()
  @rng.shuffle(edit group[1..])
  group
}

// Every job that shares the leader's days, and perhaps those that overlap them in turn, since a
// shutdown may outlast any one of its jobs. The longest come first, so they can shelter the rest.
fn Shifter.choose_crowd(edit self, draft: Draft, leader: JobId) -> List<JobId> {
  var days = draft.placed_run(leader)
  for _ in 0..@rng.below(3) {
    for job in jobs_during(draft, days) {
      run = draft.placed_run(job)
      days = Days { start: min(days.start, run.start), end: max(days.end, run.end) }
    }
  }

  var crowd = jobs_during(draft, days).keys()
  @rng.shuffle(edit crowd)
  crowd.sort_by(job => -draft.field.jobs[job].duration)
  crowd
}

// A few jobs that run on a moved job's published days, after all those that moved off their days.
// If the few make way, the many may go back, though none could alone.
fn Shifter.choose_exchange(
  edit self,
  draft: Draft,
  moved: JobId,
  changed: [JobId],
) -> List<JobId>? {
  job = draft.field.jobs[moved]
  vacated = (try job.published_run()).shared_with(job.window)
  count = @rng.between(1, max_exchanged)
  few = @rng.sample(jobs_during(draft, vacated).keys(), count)
  if few.is_empty() { return none }

  var group = changed.filter(
    id => draft.field.jobs[id].published_run() is some(run)
      and few.any(other => draft.placed_run(other).overlaps(run))
  )
  @rng.shuffle(edit group)
  for id in few { group.push_unique(id) }
  group
}

// The first plan costs no more than the second and the budget together.
spec fn is_affordable(budget: Price, field: Field, more: [Int?], less: [Int?]) -> Bool {
  shortfall = plan_loss(field, more, :promised) - plan_loss(field, less, :promised)
  lost = plan_loss(field, more, :all) - plan_loss(field, less, :all)
  moves = moved_jobs(field, more) - moved_jobs(field, less)
  is_no_harm(field, shortfall - budget.shortfall, lost - budget.lost, moves - budget.moves)
}

// Places each job where it's cheapest, except that the first goes nearest to any target. Returns
// false as soon as one has no room or the budget is overspent, since no job can lower the cost.
fn Shifter.refit(
  edit self,
  edit draft: Draft,
  group: [JobId],
  target: Int?,
  budget: Price,
) -> Bool {
  proved require @costs.field == draft.field
  claim @costs.field == draft.field == old draft.field
  claim moves_only(group, old draft.starts, draft.starts)
  claim if result and group.size > 0 {
    is_affordable(budget, draft.field, draft.starts, old draft.starts)
  }

  var spent = Price {}
  for at, job in group {
    invariant is_gap(spent, draft.field, draft.starts, old draft.starts)

    open = draft.open_starts(job)
    start = if at == 0 and target is some(wanted) {
      open.min_by(day => (day - wanted).abs())
    } else {
      @break_tie(cheapest_starts(edit @costs, draft, job, open))
    }

    draft.place(job, start else return false)
    spent = spent.plus(price_in_place(edit @costs, draft, job))
    if spent.rank(draft.field.move_cost) > budget.rank(draft.field.move_cost) { return false }
  }

  true
}

// The first and last starts are favored, because they leave a crew's other days in one piece.
fn Shifter.break_tie(edit self, starts: [Int]) -> Int? {
  match @rng.below(3) {
    0 => starts.first()
    1 => starts.last()
    else => @rng.choice(starts)
  }
}

fn jobs_during(draft: Draft, days: Days) -> Set<JobId> {
  var jobs = Set<JobId>()
  for day in days.start..days.end { jobs.extend(draft.running[day]) }
  jobs
}
