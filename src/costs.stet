// What each combination of jobs costs on each day. A search asks about the same ones many times, so
// the answers are remembered.
import ./delivery { Piping, Totals }
import ./field { Conditions, Days, Field, JobId }

// Costs compare by shortfall first, so no amount of lost gas outweighs a broken promise.
pub data Cost { shortfall: Int = 0, lost: Int = 0 }

pub Cost is Ordered

pub fn Cost.plus(self, other: Cost) -> Cost {
  Cost { shortfall: @shortfall + other.shortfall, lost: @lost + other.lost }
}

pub fn Cost.minus(self, other: Cost) -> Cost {
  Cost { shortfall: @shortfall - other.shortfall, lost: @lost - other.lost }
}

pub fn Cost.total(costs: [Cost]) -> Cost {
  Cost { shortfall: costs.sum(cost => cost.shortfall), lost: costs.sum(cost => cost.lost) }
}

// Past this many answers, all are forgotten, which bounds the memory of a long search.
const max_remembered = 500_000

// All the days that have the same conditions. `normal` is what they deliver with nothing out.
data Period { conditions: Conditions, normal: Totals, known: Map<List<JobId>, Cost> = Map() }

pub type Costs {
  field: read Field,
  piping: Piping,
  periods: List<Period>,
  period_of_day: List<Size>,
  remembered: Int = 0,
}

pub fn Costs.new(field: Field) -> Costs {
  piping = Piping(field)
  var ids = Map<Conditions, Size>(), period_of_day = List<Size>()
  for day in 0..field.day_count {
    next_id = ids.size
    period_of_day.push(ids.get_or_insert(field.conditions(day), next_id))
  }

  periods = ids.map((conditions, _) => Period { conditions, normal: piping.totals(conditions, []) })
  Costs { field, piping, periods, period_of_day }
}

// What a day loses to these jobs together.
pub fn Costs.of_day(edit self, day: Int, jobs: [JobId]) -> Cost {
  if @remembered == max_remembered {
    for edit period in @periods { period.known = Map() }
    @remembered = 0
  }

  edit period = @periods[@period_of_day[day]]
  if period.known.get(jobs) is some(cost) { return cost }

  left = @piping.totals(period.conditions, jobs.flat_map(job => @field.jobs[job].equipment))
  cost = Cost {
    shortfall: period.normal.served - left.served,
    lost: period.normal.total - left.total,
  }

  period.known[jobs] = cost
  @remembered += 1
  cost
}

// What a job adds, on each of some days, to the cost of the other jobs that are `running` then.
pub fn Costs.added_by(edit self, job: JobId, days: Days, running: [List<JobId>]) -> List<Cost> {
  var added = List<Cost>(), cost = Cost {}, jobs = List<JobId>()
  for day in days.start..days.end {
    is_like_yesterday = day > days.start
      and @period_of_day[day] == @period_of_day[day - 1]
      and running[day] == running[day - 1]
    if not is_like_yesterday {
      jobs.clear()
      jobs.extend(running[day])
      jobs.retain(other => other != job)
      without = @of_day(day, jobs)
      jobs.insert(jobs.partition_point(other => other < job), job)
      cost = @of_day(day, jobs).minus(without)
    }

    added.push(cost)
  }

  added
}
