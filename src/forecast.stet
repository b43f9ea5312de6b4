// What a calendar means for each day's gas.
import ./calendar { Calendar }
import ./costs { Cost, Costs }
import ./delivery { Delivery, Piping }
import ./field { Conditions, EquipmentId, JobId }

pub data Forecast {
  conditions: Conditions,
  out: List<EquipmentId>,  // In order, each once.
  planned: Delivery,
  normal: Delivery,  // The same day with nothing out.
}

pub fn each_day(calendar: Calendar) -> List<Forecast> {
  piping = Piping(calendar.field)
  List.filled_by(calendar.field.day_count, day => one_day(calendar, piping, day))
}

fn one_day(calendar: Calendar, piping: Piping, day: Int) -> Forecast {
  // No gas is sent through equipment that a crew is working on.
  claim every id, job in calendar.field.jobs {
    if calendar.starts[id] <= day < calendar.starts[id] + job.duration {
      every item, amount in result.planned.carried {
        if job.equipment.has(item) { amount == 0 }
      }
    }
  }

  conditions = calendar.field.conditions(day)
  var out = calendar.out_on(day)
  planned = piping.deliver(conditions, out)
  normal = piping.deliver(conditions, [])
  out.sort()
  out.dedup()
  Forecast { conditions, out, planned, normal }
}

// Loss belongs to the day and not to its jobs, so outages that idle the same gas count it once.
pub fn Forecast.lost(self) -> Int { @normal.total - @planned.total }

pub fn Forecast.promised(self) -> Int { @conditions.promises.sum() }

pub fn Forecast.shortfall(self) -> Int { @promised() - @planned.served.sum() }

pub fn Forecast.normal_shortfall(self) -> Int { @promised() - @normal.served.sum() }

// `alone` is what a job would lose on its days if nothing else were out, and `extra` is what it
// adds to the loss of the other jobs.
pub data JobLoss { alone: Int, extra: Int }

pub fn each_job(calendar: Calendar) -> List<JobLoss> {
  field = calendar.field
  jobs = field.job_ids()
  running = List.filled_by(field.day_count, day => jobs.filter(id => calendar.run(id).has(day)))
  nothing_running = List.filled(field.day_count, List<JobId>())
  var costs = Costs(field)
  jobs.map(id => JobLoss {
    alone: Cost.total(costs.added_by(id, calendar.run(id), nothing_running)).lost,
    extra: Cost.total(costs.added_by(id, calendar.run(id), running)).lost,
  })
}
