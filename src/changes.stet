// How a revised calendar differs from the published one, and why.
import ./calendar { Calendar, Rule }
import ./calendar_file { Published }
import ./costs { Costs }
import ./field { Field, JobId }

pub type Why = new | breaks(Rule) | promises | gas

pub fn Why.word(self) -> Str {
  match self {
    :new => "new"
    :breaks(rule) => rule.name
    :promises => "promises"
    :gas => "gas"
  }
}

pub data Change { job: JobId, why: Why }

spec fn has_changed(calendar: Calendar, job: JobId) -> Bool {
  job < calendar.field.jobs.size and calendar.field.jobs[job].published != calendar.starts[job]
}

// The jobs that moved or are new, in the calendar's order. The calendar has to be one that the
// search settled, so that no job moved for nothing.
pub fn moved_or_new(calendar: Calendar) -> List<Change> {
  claim every id: JobId {
    result.count(change => change.job == id) == if has_changed(calendar, id) { 1 } else { 0 }
  }

  claim every change in result {
    calendar.field.jobs.get(change.job) is some(job)
      and (change.why is :new) == (job.published is none)
  }

  field = calendar.field
  running = calendar.jobs_by_day()
  var costs = Costs(field), changes = List<Change>()
  order = calendar.starting_order()
  prove every id: JobId {
    field.job_ids().count(job => job == id) == if id < field.jobs.size { 1 } else { 0 }
  }

  for at, job in order {
    invariant every id: JobId {
      changes.count(change => change.job == id)
        == if has_changed(calendar, id) { order[..at].count(done => done == id) } else { 0 }
    }

    match field.jobs[job].published {
      none => changes.push(Change { job, why: :new })
      some(day) => if day != calendar.starts[job] {
        changes.push(Change { job, why: why_not(calendar, edit costs, running, job, day) })
      }
    }
  }

  changes
}

// The first thing that would go wrong if this job alone went back to that day.
fn why_not(
  calendar: Calendar,
  edit costs: Costs,
  running: [List<JobId>],
  job: JobId,
  day: Int,
) -> Why {
  if calendar.rule_against(job, day) is some(rule) { return :breaks(rule) }

  now = costs.of_run(job, calendar.run(job), running)
  back = costs.of_run(job, calendar.field.jobs[job].run_from(day), running)
  if back.shortfall > now.shortfall { return :promises }
  if back.lost > now.lost { return :gas }
  panic("the search puts back a job that would cost no more on its published day")
}

// The entries whose names are no job's, in the published order.
pub fn dropped(field: Field, published: Published) -> Published {
  claim every name: Text {
    result.get(name)
      == if any job in field.jobs { job.name == name } { none } else { published.get(name) }
  }

  var left = copy published
  left.retain((name, _) => not field.jobs.any(job => job.name == name))
  left
}
