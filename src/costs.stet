// What each combination of jobs costs on each day. A search asks about the same ones many times, so
// the answers are remembered.
import ./field { Days, Field, JobId }
import ./losses { Gas, added_loss, limits_on, loss, marked }
import ./throughput { Capacities, SearchNetwork, Totals }

// The promised gas that jobs keep from being delivered, and all the gas that they do. Costs have no
// order, since calendars are compared by Price.rank.
pub data Cost { shortfall: Int = 0, lost: Int = 0 }

pub spec fn Cost.of(self, gas: Gas) -> Int {
  match gas {
    :promised => @shortfall
    :all => @lost
  }
}

spec fn Cost.is_loss(self, field: Field, day: Int, jobs: [JobId]) -> Bool {
  @shortfall == loss(field, day, marked(field, jobs), :promised)
    and @lost == loss(field, day, marked(field, jobs), :all)
}

pub fn Cost.minus(self, other: Cost) -> Cost {
  Cost { shortfall: @shortfall - other.shortfall, lost: @lost - other.lost }
}

pub fn Cost.total(costs: [Cost]) -> Cost {
  Cost { shortfall: costs.sum(cost => cost.shortfall), lost: costs.sum(cost => cost.lost) }
}

const default_max_words = 12_000_000  // A word is 8 bytes, so this is about 100 MB.

// Roughly what an answer takes, apart from a word for each of its jobs.
const words_per_answer = 12

// All the days that have the same capacities. `normal` is what they deliver with nothing out.
data Period { capacities: Capacities, normal: Totals, known: Map<List<JobId>, Cost> = Map() }

spec fn Period.is_right_for(self, field: Field, day: Int) -> Bool {
  @capacities.describe(field, day)
    and @normal.are_right_for(field, day, marked(field, []))
    and every jobs, cost in @known { cost.is_loss(field, day, jobs) }
}

spec fn Period.words(self) -> Int { @known.keys().sum(jobs => words_per_answer + jobs.size) }

pub type Costs {
  pub readonly field: read Field,
  network: SearchNetwork,
  periods: List<Period>,
  period_of_day: List<Size>,
  max_words: Size,  // Past this, all answers are forgotten, which bounds a long search's memory.
  words: Int = 0,
}
  claim @network.field == @field
  claim @words == @periods.sum(period => period.words()) <= @max_words
  // Nothing that's remembered is wrong for any day that shares it.
  claim every day, id in @period_of_day {
    id < @periods.size and @periods[id].is_right_for(@field, day)
  }

pub fn Costs.new(field: Field, max_words: Size = default_max_words) -> Costs {
  claim result.field == field

  network = SearchNetwork(field)
  var ids = Map<Capacities, Size>(), period_of_day = List<Size>()
  for day in 0..field.day_count {
    invariant period_of_day.size == day
    invariant every earlier, id in period_of_day {
      id < ids.size and ids.entry_list()[id].key.describe(field, earlier)
    }

    invariant every id, entry in ids.entry_list() { entry.value == id }

    next_id = ids.size
    period_of_day.push(ids.get_or_insert(Capacities.on(field, day), next_id))
  }

  periods =
    ids.map((capacities, _) => Period { capacities, normal: network.totals(capacities, []) })
  Costs { field, network, periods, period_of_day, max_words }
}

// What a day loses to these jobs together.
pub fn Costs.of_day(edit self, day: Int, jobs: [JobId]) -> Cost {
  claim result.is_loss(@field, day, jobs)
  claim every other, period in @period_of_day {
    if period == @period_of_day[day] { result.is_loss(@field, other, jobs) }
  }

  claim @field == old @field and @period_of_day == old @period_of_day

  id = @period_of_day[day]
  if @periods[id].known.get(jobs) is some(cost) { return cost }

  cost = @periods[id].price(@network, jobs)
  @periods[id].known[jobs] = cost
  @words += words_per_answer + jobs.size
  if @words > @max_words {
    for edit period in @periods { period.known = Map() }
    @words = 0
  }

  cost
}

fn Period.price(self, network: SearchNetwork, jobs: [JobId]) -> Cost {
  spec field = network.field
  claim every day: Int {
    if @is_right_for(field, day) { result.is_loss(field, day, jobs) }
  }

  left = network.totals(@capacities, jobs)
  prove every day: Int {
    limits_on(field, day, marked(field, [])) == limits_on(field, day, [])
  }

  Cost { shortfall: @normal.served - left.served, lost: @normal.total - left.total }
}

pub spec fn Cost.is_added_by(
  self,
  field: Field,
  job: JobId,
  day: Int,
  running: [List<JobId>],
) -> Bool {
  jobs = running.get(day) else return false
  @shortfall == added_loss(field, day, marked(field, jobs), job, :promised)
    and @lost == added_loss(field, day, marked(field, jobs), job, :all)
}

// What a job adds, on each of some days, to the cost of the other jobs that are `running` then.
pub fn Costs.added_by(edit self, job: JobId, days: Days, running: [List<JobId>]) -> List<Cost> {
  require job < @field.jobs.size
  claim @field == old @field and result.size == max(days.end - days.start, 0)
  claim every at, cost in result { cost.is_added_by(@field, job, days.start + at, running) }

  var added = List<Cost>(), cost = Cost {}, jobs = List<JobId>()
  for day in days.start..days.end {
    invariant @field == old @field and added.size == day - days.start

    invariant day == days.start or every other, period in @period_of_day {
      if @period_of_day.get(day - 1) == period and running.get(other) == running.get(day - 1) {
        cost.is_added_by(@field, job, other, running)
      }
    }

    spec with_job = marked(@field, running.get(day) else []).with_item_at(job, true)
    spec without_job = marked(@field, running.get(day) else []).with_item_at(job, false)
    is_like_yesterday = day > days.start
      and @period_of_day[day] == @period_of_day[day - 1]
      and running[day] == running[day - 1]
    if not is_like_yesterday {
      jobs.clear()
      jobs.extend(running[day])
      jobs.retain(other => other != job)
      prove marked(@field, jobs) == without_job
      without = @of_day(day, jobs)
      jobs.insert(jobs.partition_point(other => other < job), job)
      prove marked(@field, jobs) == with_job
      cost = @of_day(day, jobs).minus(without)
    }

    added.push(cost)
  }

  added
}

// The same, for all of the days together.
pub fn Costs.of_run(edit self, job: JobId, days: Days, running: [List<JobId>]) -> Cost {
  claim @field == old @field
  claim days.end <= days.start or (0 <= days.start and days.end <= running.size)
  claim every gas: Gas {
    result.of(gas) == range_list(days.start, days.end)
      .sum(day => added_loss(@field, day, marked(@field, running.get(day) else []), job, gas))
  }

  daily = @added_by(job, days, running)
  prove if daily.first() is some(cost) { cost.is_added_by(@field, job, days.start, running) }
  prove if daily.last() is some(cost) { cost.is_added_by(@field, job, days.end - 1, running) }
  Cost.total(daily)
}
