// A calendar in the making, which jobs are placed on and lifted from.
import ./calendar { Calendar, is_out, keeps_rules, workload }
import ./field { Days, Field, Job, JobId }
import ./losses { is_part_of, running_on, runs_on }

part proofs/draft

pub type Draft {
  pub readonly field: read Field,
  pub readonly starts: List<Int?>,
  pub readonly running: List<List<JobId>>,  // Each day's jobs, in order of their ids.
  rivals: List<List<JobId>>,  // For each job, those that a backup keeps it apart from.
  spare: List<List<Int>>,  // For each crew and day, how many more jobs it could take.
}
  claim @starts.size == @field.jobs.size and @running.size == @field.day_count
  claim every day, jobs in @running {
    every id: JobId { jobs.has(id) == runs_on(@field, @starts, id, day) }
  }

  claim every id, others in @rivals {
    every other in others { can_never_overlap(@field, id, other) }
  }

  claim every crew, days in @spare {
    crew < @field.crews.size and every day, spare in days {
      spare == @field.crews[crew].capacity(day) - in_hand(@field, @starts, crew, day)
    }
  }

// Returns a draft with no job placed.
pub fn Draft.new(field: Field) -> Draft {
  Draft {
    field,
    starts: List<Int?>.filled(field.jobs.size, none),
    running: List.filled(field.day_count, List<JobId>()),
    rivals: field.jobs.map(
      job => field.job_ids().filter(id => are_rivals(field, job, field.jobs[id]))
    ),
    spare: field.crews.map(crew => List.filled_by(field.day_count, day => Int(crew.capacity(day)))),
  }
}

// Returns a draft with every job placed. The starts have to keep the rules.
pub fn Draft.of(field: Field, starts: [Int]) -> Draft {
  from field
  claim result.field == field
  claim every id, start in starts { result.starts.get(id) == some(some(start)) }

  var draft = Draft(field)
  for id, start in starts { draft.place(id, start) }
  draft
}

fn are_rivals(field: Field, first: Job, second: Job) -> Bool {
  takes_backup_of(field, first, second) or takes_backup_of(field, second, first)
}

fn takes_backup_of(field: Field, job: Job, other: Job) -> Bool {
  other.equipment.any(
    id => field.equipment[id].backup is some(backup) and job.equipment.has(backup)
  )
}

// Whether placing one job could take a start away from the other.
pub fn Draft.can_obstruct(self, job: JobId, other: JobId) -> Bool {
  @field.jobs[job].crew == @field.jobs[other].crew or @rivals[job].has(other)
}

// The days on which a job that isn't placed could start, in order.
pub fn Draft.open_starts(self, id: JobId) -> List<Int> {
  require @starts[id] is none
  claim every start in result { start >= @field.jobs[id].window.start }
  claim every at in 1..result.size { result[at - 1] < result[at] }

  // No calendar that keeps the placed jobs where they are has any other start for it.
  claim every full: [Int] {
    if keeps_rules(@field, full) and is_part_of(@starts, full) { result.has(full[id]) }
  }

  job = @field.jobs[id]
  spare = @spare[job.crew]
  rival_runs = @rivals[id].filter_map(rival => @run(rival))
  var starts = List<Int>(), free_days = 0
  for day in job.window.start..job.window.end {
    invariant free_days <= day - job.window.start
    invariant every start in starts { job.window.start <= start <= day - job.duration }

    invariant every full: [Int] {
      if keeps_rules(@field, full) and is_part_of(@starts, full) {
        if day < full[id] + job.duration {
          free_days >= day - full[id]
        } else {
          starts.has(full[id])
        }
      }
    }

    is_free = spare[day] > 0 and not rival_runs.any(run => run.has(day))
    prove every full: [Int] {
      if keeps_rules(@field, full)
          and is_part_of(@starts, full)
          and full[id] <= day < full[id] + job.duration {
        is_free
      }
    } by {
      a_calendar_uses_free_days(self, full, id, day)
    }

    free_days = if is_free { free_days + 1 } else { 0 }
    if free_days >= job.duration { starts.push(day + 1 - job.duration) }
  }

  starts
}

// The jobs to lift so that a start in the job's window is open, or none if its crew is away then.
// A crew that has several jobs in hand gives up the one with the least weight.
pub fn Draft.obstacles(self, id: JobId, start: Int, weights: [Int]) -> List<JobId>? {
  require @starts[id] is none

  crew = @field.jobs[id].crew
  run = @field.jobs[id].run_from(start)
  var lifted = @rivals[id].filter(rival => @run(rival) is some(days) and days.overlaps(run))
  for day in run.start..run.end {
    if @spare[crew][day] > 0 { continue }
    if lifted.any(other => @field.jobs[other].crew == crew and @running[day].has(other)) {
      continue
    }

    in_hand = @running[day].filter(other => @field.jobs[other].crew == crew)
    lifted.push(try in_hand.min_by(other => weights[other]))
  }

  lifted
}

// Whether the job is placed on its published day.
pub fn Draft.is_kept(self, id: JobId) -> Bool {
  @starts[id] is not none and @starts[id] == @field.jobs[id].published
}

pub fn Draft.changed_jobs(self) -> List<JobId> { @field.job_ids().filter(id => not @is_kept(id)) }

pub fn Draft.run(self, id: JobId) -> Days? { @field.jobs[id].run_from(try @starts[id]) }

pub fn Draft.placed_run(self, id: JobId) -> Days { @run(id) else panic("the job is placed") }

// `start` has to be one of the job's open starts.
pub fn Draft.place(edit self, id: JobId, start: Int) {
  require @starts[id] is none
  claim @field == old @field and @starts == (old @starts).with_item_at(id, start)

  @starts[id] = start
  for day in start..start + @field.jobs[id].duration {
    invariant is_changed_by(-1, old @spare, @spare, @field.jobs[id].crew, start, day)

    @spare[@field.jobs[id].crew][day] -= 1
    at = @running[day].partition_point(other => other < id)
    @running[day].insert(at, id)
  }

  proof a_job_takes_one_hand(@field, old @starts, id, start)
}

pub fn Draft.lift(edit self, id: JobId) {
  claim @field == old @field and @starts == (old @starts).with_item_at(id, none)

  run = @run(id) else panic("only a placed job is lifted")
  @starts[id] = none
  for day in run.start..run.end {
    invariant is_changed_by(1, old @spare, @spare, @field.jobs[id].crew, run.start, day)

    @spare[@field.jobs[id].crew][day] += 1
    @running[day].retain(other => other != id)
  }

  prove old @starts == @starts.with_item_at(id, run.start)
  proof a_job_takes_one_hand(@field, @starts, id, run.start)
}

// No job outside the group has another start.
pub spec fn moves_only(group: [JobId], before: [Int?], after: [Int?]) -> Bool {
  before.size == after.size and every job, start in after { group.has(job) or start == before[job] }
}

// Gives a group of jobs, placed or not, their starts in a calendar that keeps the rules, and that
// has the other jobs where they are.
pub fn Draft.put_back(edit self, group: [JobId], starts: [Int?]) {
  proved require moves_only(group, starts, @starts)
  claim @field == old @field and @starts == starts

  for job in group {
    if @starts[job] is not none { @lift(job) }
  }

  for at, job in group {
    invariant @field == old @field and moves_only(group[at..], starts, @starts)

    @place(job, starts[job] else panic("the calendar has every job"))
  }
}

pub fn Draft.finish(self) -> Calendar {
  claim result.field == @field
  claim every id, start in result.starts { @starts[id] == start }
  claim every day: Int { result.running_on(day) == running_on(@field, @starts, day) }

  starts = @starts.map(start => start else panic("every job has been placed"))
  Calendar.of(@field, starts) else panic("jobs that are placed at open starts keep the rules")
}
