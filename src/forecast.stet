// What a calendar means for each day's gas.
import ./calendar { Calendar }
import ./costs { Costs }
import ./delivery { Delivery, ReportNetwork }
import ./field { Conditions, EquipmentId, JobId }
import ./losses {
  added_loss, deliverable, limits_on, loss, marked, takes_out, taking_equipment_out,
}

pub data Forecast {
  conditions: Conditions,
  out: List<EquipmentId>,  // In order, each once.
  planned: Delivery,
  normal: Delivery,  // The same day with nothing out.
  cut_off_outlets: List<EquipmentId>,
}

pub spec fn Forecast.is_right_for(self, calendar: Calendar, day: Int) -> Bool {
  field = calendar.field
  is_running = calendar.running_on(day)
  losses.describes(field, day, @conditions)
    and @planned.is_best(field, limits_on(field, day, is_running))
    and @normal.is_best(field, limits_on(field, day, []))
    and every id: EquipmentId { @out.has(id) == takes_out(field, is_running, id) }
}

pub fn each_day(calendar: Calendar) -> List<Forecast> {
  spec field = calendar.field
  claim result.size == field.day_count
  claim every day, forecast in result { forecast.is_right_for(calendar, day) }

  // Gas that's lost to overlapping outages is counted once.
  claim every day, forecast in result {
    forecast.lost() == loss(field, day, calendar.running_on(day), :all)
  }

  claim every day, forecast in result {
    forecast.promised() == limits_on(field, day, []).promises.sum()
  }

  // A day is short by just what no routing could deliver.
  claim every day, forecast in result {
    forecast.shortfall()
      == forecast.promised() - deliverable(field, day, calendar.running_on(day), :promised)
  }

  network = ReportNetwork(calendar.field)
  List.filled_by(calendar.field.day_count, day => one_day(calendar, network, day))
}

fn one_day(calendar: Calendar, network: ReportNetwork, day: Int) -> Forecast {
  proved require network.field == calendar.field and 0 <= day < calendar.field.day_count
  claim result.is_right_for(calendar, day)

  claim result.planned.served.sum()
      == deliverable(calendar.field, day, calendar.running_on(day), :promised) by {
    delivery.the_best_serves_most(
      result.planned,
      calendar.field,
      limits_on(calendar.field, day, calendar.running_on(day)),
    )
  }

  // No gas is sent through equipment that a crew is working on.
  claim every id, job in calendar.field.jobs {
    if calendar.starts[id] <= day < calendar.starts[id] + job.duration {
      every item, amount in result.planned.carried {
        if job.equipment.has(item) { amount == 0 }
      }
    }
  }

  conditions = calendar.field.conditions(day)
  var out = calendar.out_on(day)
  proof taking_equipment_out(calendar.field, day, calendar.running_on(day), conditions, out)
  planned = network.deliver(conditions, out)
  normal = network.deliver(conditions, [])
  out.sort()
  out.dedup()
  cut_off_outlets = network.cut_off_outlets(conditions.promises)
  Forecast { conditions, out, planned, normal, cut_off_outlets }
}

// Loss belongs to the day and not to its jobs, so outages that idle the same gas count it once.
pub fn Forecast.lost(self) -> Int { @normal.total - @planned.total }

pub fn Forecast.promised(self) -> Int { @conditions.promises.sum() }

pub fn Forecast.shortfall(self) -> Int { @promised() - @planned.served.sum() }

pub fn Forecast.normal_shortfall(self) -> Int { @promised() - @normal.served.sum() }

// `alone` is what a job would lose on its days if nothing else were out, and `extra` is what it
// adds to the loss of the other jobs.
pub data JobLoss { alone: Int, extra: Int }

spec fn JobLoss.is_right_for(self, calendar: Calendar, id: JobId) -> Bool {
  field = calendar.field
  if id >= field.jobs.size or id >= calendar.starts.size { return false }
  days = range_list(calendar.starts[id], calendar.starts[id] + field.jobs[id].duration)
  @alone == days.sum(day => added_loss(field, day, marked(field, []), id, :all))
    and @extra == days.sum(day => added_loss(field, day, calendar.running_on(day), id, :all))
}

pub fn each_job(calendar: Calendar) -> List<JobLoss> {
  claim result.size == calendar.field.jobs.size
  claim every id, job in result { job.is_right_for(calendar, id) }

  field = calendar.field
  running = calendar.jobs_by_day()
  var costs = Costs(field), priced = List<JobLoss>()
  for id in 0..field.jobs.size {
    invariant costs.field == field and priced.size == id

    priced.push(one_job(calendar, edit costs, running, id))
  }

  priced
}

fn one_job(calendar: Calendar, edit costs: Costs, running: [List<JobId>], id: JobId) -> JobLoss {
  spec field = calendar.field
  proved require costs.field == field and running.size == field.day_count
  proved require every day, ids in running { marked(field, ids) == calendar.running_on(day) }
  claim costs.field == field and result.is_right_for(calendar, id)

  run = calendar.run(id)
  nothing_running = List.filled(running.size, List<JobId>())
  prove 0 <= run.start and run.end <= field.day_count
  prove every day in run.start..run.end {
    marked(field, running.get(day) else []) == calendar.running_on(day)
      and marked(field, nothing_running.get(day) else []) == marked(field, [])
  }

  JobLoss {
    alone: costs.of_run(id, run, nothing_running).lost,
    extra: costs.of_run(id, run, running).lost,
  }
}
