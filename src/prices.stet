// Prices a draft's jobs for the searches: the gas that they cost, and how they disturb a published
// calendar.
import ./costs { Cost, Costs }
import ./draft { Draft, moves_only }
import ./field { Days, Field, Job, JobId, MoveCost }
import ./losses {
  Gas, added_loss, is_no_worse, loss_before, marked, moved_jobs, plan_loss, running_on,
}

part proofs/prices

// `distance` is how many days the moved jobs are from their published days, in all.
pub data Price { shortfall: Int = 0, lost: Int = 0, moves: Int = 0, distance: Int = 0 }

// The price of a job that costs so much at that start.
pub fn Price.of(job: Job, start: Int, cost: Cost) -> Price {
  Price {
    shortfall: cost.shortfall,
    lost: cost.lost,
    moves: if job.is_moved_at(start) { 1 } else { 0 },
    distance: job.distance_to(start),
  }
}

pub fn Price.plus(self, other: Price) -> Price {
  Price {
    shortfall: @shortfall + other.shortfall,
    lost: @lost + other.lost,
    moves: @moves + other.moves,
    distance: @distance + other.distance,
  }
}

// This is the rule for comparing calendars, and the lower rank is the better. Shortfall comes
// first, so nothing outweighs a broken promise. Distance only chooses between those that are
// equally good.
pub fn Price.rank(self, move_cost: MoveCost?) -> (Int, i128, Int, Int) {
  match move_cost {
    none => (@shortfall, i128(@moves), @lost, @distance)
    some(volume) => (@shortfall, i128(@lost) + i128(volume) * i128(@moves), @moves, @distance)
  }
}

// What a placed job adds to the price of the others.
pub fn price_in_place(edit costs: Costs, draft: Draft, job: JobId) -> Price {
  proved require costs.field == draft.field
  claim costs.field == draft.field
  claim is_gap(result, draft.field, draft.starts, draft.starts.with_item_at(job, none))

  run = draft.placed_run(job)
  cost = costs.of_run(job, run, draft.running)
  proof a_job_adds_its_own_days(draft, job, run.start, :promised, draft.field.day_count)
  proof a_job_adds_its_own_days(draft, job, run.start, :all, draft.field.day_count)
  proof a_job_adds_its_own_move(draft, job, run.start)
  prove draft.starts.with_item_at(job, run.start) == draft.starts
  Price.of(draft.field.jobs[job], run.start, cost)
}

// Lifts a group of jobs, and returns what they added to the price of the others.
pub fn lift_group(edit costs: Costs, edit draft: Draft, group: [JobId]) -> Price {
  proved require costs.field == draft.field
  claim costs.field == draft.field == old draft.field
  claim moves_only(group, old draft.starts, draft.starts)
  claim every job in group { draft.starts.get(job) == some(none) }
  claim is_gap(result, draft.field, old draft.starts, draft.starts)

  var price = Price {}
  for job in group {
    price = price.plus(price_in_place(edit costs, draft, job))
    draft.lift(job)
  }

  price
}

// The open starts at which a lifted job would add the least cost, in order.
pub fn cheapest_starts(edit costs: Costs, draft: Draft, id: JobId, open: [Int]) -> List<Int> {
  proved require costs.field == draft.field and id < draft.field.jobs.size
  proved require every start in open { start >= draft.field.jobs[id].window.start }
  proved require every at in 1..open.size { open[at - 1] < open[at] }
  claim costs.field == draft.field
  claim every start in result {
    open.has(start) and every other in open { is_as_cheap(draft, id, start, other) }
  }

  job = draft.field.jobs[id]
  move_cost = draft.field.move_cost
  var daily = List<Cost>(), priced_until = job.window.start
  var cheapest = List<Int>(), least = Price {}
  for at, start in open {
    invariant costs.field == draft.field and cheapest.is_empty() == (at == 0)
    invariant if at == 0 {
      priced_until == job.window.start
    } else {
      priced_until == open[at - 1] + job.duration
        and ends_with_days(daily, draft, id, open[at - 1], priced_until)
    }

    invariant every best in cheapest { open.has(best) and is_price(least, draft, id, best) }
    invariant every best in cheapest {
      every other in open[..at] { is_as_cheap(draft, id, best, other) }
    }

    // Runs overlap, so only the days that the one before didn't reach are priced.
    end = start + job.duration
    fresh = Days { start: max(start, priced_until), end }
    daily.append(costs.added_by(id, fresh, draft.running))
    priced_until = end

    price = Price.of(job, start, Cost.total(daily.last_items(job.duration)))
    proof days_add_up(draft, id, start, daily[daily.size - job.duration..])
    proof a_job_adds_its_own_move(draft, id, start)
    prove is_price(price, draft, id, start)
    prove every best in cheapest { ranks_agree(draft, id, start, price, best, least) } by {
      ranks_order_starts(draft, id, start, price, best, least)
    }

    if cheapest.is_empty() or price.rank(move_cost) < least.rank(move_cost) {
      cheapest.clear()
      least = price
    }

    if price == least { cheapest.push(start) }
  }

  cheapest
}

// The promised gas that the draft's jobs keep from being delivered.
pub fn shortfall(draft: Draft) -> Int {
  claim result == plan_loss(draft.field, draft.starts, :promised)

  var costs = Costs(draft.field), total = 0
  for day, jobs in draft.running {
    invariant costs.field == draft.field
      and total == loss_before(draft.field, draft.starts, day, :promised)

    total += costs.of_day(day, jobs).shortfall
  }

  total
}
