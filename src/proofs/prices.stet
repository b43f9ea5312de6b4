// The search only prices a job's own days. That's exactly what the job adds to the whole plan.
part of prices

// What the plan would lose if a job had this start.
spec fn loss_at(draft: Draft, job: JobId, start: Int?, gas: Gas) -> Int {
  if job >= draft.starts.size { return 0 }
  plan_loss(draft.field, draft.starts.with_item_at(job, start), gas)
}

// The price is what the job would add to the whole plan's loss and moves.
spec fn is_price(price: Price, draft: Draft, job: JobId, start: Int) -> Bool {
  job < draft.starts.size
    and is_gap(
      price,
      draft.field,
      draft.starts.with_item_at(job, start),
      draft.starts.with_item_at(job, none),
    )
}

pub spec fn is_as_cheap(draft: Draft, job: JobId, start: Int, other: Int) -> Bool {
  job < draft.starts.size
    and is_no_worse(
      draft.field,
      draft.starts.with_item_at(job, start),
      draft.starts.with_item_at(job, other),
    )
}

// The price is how much more the first plan loses and moves than the second.
pub spec fn is_gap(price: Price, field: Field, more: [Int?], less: [Int?]) -> Bool {
  price.shortfall == plan_loss(field, more, :promised) - plan_loss(field, less, :promised)
    and price.lost == plan_loss(field, more, :all) - plan_loss(field, less, :all)
    and price.moves == moved_jobs(field, more) - moved_jobs(field, less)
}

spec fn added_on(draft: Draft, job: JobId, day: Int, gas: Gas) -> Int {
  added_loss(draft.field, day, marked(draft.field, draft.running.get(day) else []), job, gas)
}

// Of the days before `end`, placing a job changes only its own.
proof fn a_job_adds_its_own_days(draft: Draft, job: JobId, start: Int, gas: Gas, end: Int) {
  spec field = draft.field

  require job < field.jobs.size and start >= 0 and 0 <= end <= field.day_count

  spec placed = draft.starts.with_item_at(job, start)
  spec lifted = draft.starts.with_item_at(job, none)
  claim loss_before(field, placed, end, gas) - loss_before(field, lifted, end, gas)
    == range_list(start, min(start + field.jobs[job].duration, end))
      .sum(day => added_on(draft, job, day, gas))

  if end > 0 {
    spec last = end - 1
    spec others = marked(field, draft.running[last])
    a_job_adds_its_own_days(draft, job, start, gas, last)
    prove running_on(field, lifted, last) == others.with_item_at(job, false)
    prove running_on(field, placed, last)
      == others.with_item_at(job, start <= last < start + field.jobs[job].duration)
  }
}

// The list ends with what the job adds on each of the days from `start` up to `end`.
spec fn ends_with_days(daily: [Cost], draft: Draft, job: JobId, start: Int, end: Int) -> Bool {
  end - start <= daily.size and every at, cost in daily {
    if end - daily.size + at >= start {
      cost.is_added_by(draft.field, job, end - daily.size + at, draft.running)
    }
  }
}

pub proof fn days_add_up(draft: Draft, job: JobId, start: Int, daily: [Cost]) {
  spec field = draft.field

  require job < field.jobs.size and daily.size == field.jobs[job].duration
  require every at, cost in daily { cost.is_added_by(field, job, start + at, draft.running) }

  claim daily.sum(cost => cost.shortfall)
    == loss_at(draft, job, start, :promised) - loss_at(draft, job, none, :promised)
  claim daily.sum(cost => cost.lost)
    == loss_at(draft, job, start, :all) - loss_at(draft, job, none, :all)

  spec days = range_list(start, start + daily.size)
  prove daily[0].is_added_by(field, job, start, draft.running)
  prove daily[daily.size - 1].is_added_by(field, job, start + daily.size - 1, draft.running)
  prove daily.sum(cost => cost.shortfall) == days.sum(day => added_on(draft, job, day, :promised))
  prove daily.sum(cost => cost.lost) == days.sum(day => added_on(draft, job, day, :all))
  a_job_adds_its_own_days(draft, job, start, :promised, field.day_count)
  a_job_adds_its_own_days(draft, job, start, :all, field.day_count)
}

proof fn a_job_adds_its_own_move(draft: Draft, job: JobId, start: Int) {
  spec field = draft.field

  require job < field.jobs.size

  claim moved_jobs(field, draft.starts.with_item_at(job, start))
      - moved_jobs(field, draft.starts.with_item_at(job, none))
    == if field.jobs[job].is_moved_at(start) { 1 } else { 0 }
}

// Of two starts, the one with the lower rank is as cheap as any start that the other is.
spec fn ranks_agree(
  draft: Draft,
  job: JobId,
  start: Int,
  price: Price,
  best: Int,
  least: Price,
) -> Bool {
  is_lower = price.rank(draft.field.move_cost) < least.rank(draft.field.move_cost)
  (is_lower or is_as_cheap(draft, job, best, start))
    and if is_lower or price == least {
      every other: Int {
        if is_as_cheap(draft, job, best, other) { is_as_cheap(draft, job, start, other) }
      }
    }
}

proof fn ranks_order_starts(
  draft: Draft,
  job: JobId,
  start: Int,
  price: Price,
  best: Int,
  least: Price,
) {
  require is_price(price, draft, job, start) and is_price(least, draft, job, best)
  claim ranks_agree(draft, job, start, price, best, least)
}
