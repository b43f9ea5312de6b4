// A calendar that keeps the rules. A search only proposes start days, and `Calendar.of` decides.
import ./field { CrewId, Days, EquipmentId, Field, Job, JobId }
import ./losses { marked }

pub type Calendar { pub readonly field: read Field, pub readonly starts: List<Int> }
  claim keeps_rules(@field, @starts)

pub spec fn keeps_rules(field: Field, starts: [Int]) -> Bool {
  starts.size == field.jobs.size
    and (every id, job in field.jobs {
      0 <= job.window.start <= starts[id]
        and starts[id] + job.duration <= job.window.end <= field.day_count
    })
    and every day in 0..field.day_count {
      keeps_backups(field, starts, day) and keeps_crews(field, starts, day)
    }
}

// The published calendar has every job, and still keeps the rules.
pub spec fn can_keep_published(field: Field) -> Bool {
  (every job in field.jobs { job.published is not none })
    and keeps_rules(field, field.jobs.map(job => job.published else 0))
}

spec fn is_running(field: Field, starts: [Int], id: Int, day: Int) -> Bool {
  0 <= id < starts.size
    and id < field.jobs.size
    and starts[id] <= day < starts[id] + field.jobs[id].duration
}

pub spec fn is_out(field: Field, starts: [Int], equipment: EquipmentId, day: Int) -> Bool {
  any id, job in field.jobs {
    is_running(field, starts, id, day) and job.equipment.has(equipment)
  }
}

spec fn keeps_backups(field: Field, starts: [Int], day: Int) -> Bool {
  every id, item in field.equipment {
    if item.backup is some(backup) {
      not (is_out(field, starts, id, day) and is_out(field, starts, backup, day))
    }
  }
}

pub spec fn workload(field: Field, starts: [Int], crew: Int, day: Int) -> Int {
  range_list(0, field.jobs.size)
    .count(id => is_running(field, starts, id, day) and field.jobs[id].crew == crew)
}

spec fn keeps_crews(field: Field, starts: [Int], day: Int) -> Bool {
  every id, crew in field.crews {
    workload(field, starts, id, day) <= crew.jobs_at_once and every absence in crew.away {
      if absence.start <= day < absence.end { workload(field, starts, id, day) == 0 }
    }
  }
}

// Returns none if starting each job on its day would break a rule.
pub fn Calendar.of(field: Field, take starts: List<Int>) -> Calendar? {
  claim (result is not none) == keeps_rules(field, old starts)
  claim if result is some(calendar) { calendar.field == field and calendar.starts == old starts }

  if starts.size != field.jobs.size { return none }
  for id, job in field.jobs {
    if not is_in_window(job, starts[id], field.day_count) { return none }
  }

  for day in 0..field.day_count {
    if not (has_backups(field, starts, day) and has_crews(field, starts, day)) { return none }
  }

  Calendar { field, starts }
}

pub fn Calendar.run(self, job: JobId) -> Days { @field.jobs[job].run_from(@starts[job]) }

// Whether each job is running that day.
pub spec fn Calendar.running_on(self, day: Int) -> [Bool] {
  range_list(0, @field.jobs.size).map(id => is_running(@field, @starts, id, day))
}

// The jobs that are running on each day of the plan, in order of their ids.
pub fn Calendar.jobs_by_day(self) -> List<List<JobId>> {
  claim result.size == @field.day_count
  claim every day, ids in result { marked(@field, ids) == @running_on(day) }

  jobs = @field.job_ids()
  List.filled_by(@field.day_count, day => jobs.filter(id => @run(id).has(day)))
}

pub fn Calendar.starting_order(self) -> List<JobId> {
  @field.job_ids().sorted_by(id => @starts[id])
}

// Equipment that several jobs have out is listed once for each.
pub fn Calendar.out_on(self, day: Int) -> List<EquipmentId> { equipment_out(@field, @starts, day) }

pub type Rule = window | crew | backup

// The first rule that would be broken if this job alone had another start.
pub fn Calendar.rule_against(self, id: JobId, start: Int) -> Rule? {
  job = @field.jobs[id]
  if not is_in_window(job, start, @field.day_count) { return :window }

  var starts = copy @starts
  starts[id] = start
  days = List.filled_by(job.duration, offset => start + offset)
  if not days.all(day => has_crews(@field, starts, day)) { return :crew }
  if not days.all(day => has_backups(@field, starts, day)) { return :backup }
  none
}

fn is_in_window(job: Job, start: Int, day_count: Size) -> Bool {
  0 <= job.window.start <= start <= job.last_start() and job.window.end <= day_count
}

fn equipment_out(field: Field, starts: [Int], day: Int) -> List<EquipmentId> {
  require starts.size == field.jobs.size
  claim every id: EquipmentId { result.has(id) == is_out(field, starts, id, day) }

  var out = List<EquipmentId>()
  for id, job in field.jobs {
    if job.run_from(starts[id]).has(day) { out.extend(job.equipment) }
  }

  out
}

fn has_backups(field: Field, starts: [Int], day: Int) -> Bool {
  require starts.size == field.jobs.size
  claim result == keeps_backups(field, starts, day)

  out = equipment_out(field, starts, day)
  for id, item in field.equipment {
    if item.backup is some(backup) and out.has(id) and out.has(backup) { return false }
  }

  true
}

fn has_crews(field: Field, starts: [Int], day: Int) -> Bool {
  require starts.size == field.jobs.size
  claim result == keeps_crews(field, starts, day)

  for id, crew in field.crews {
    if jobs_in_hand(field, starts, id, day) > crew.capacity(day) { return false }
  }

  true
}

fn jobs_in_hand(field: Field, starts: [Int], crew: CrewId, day: Int) -> Int {
  require starts.size == field.jobs.size
  claim result == workload(field, starts, crew, day)

  var count = 0
  for id, job in field.jobs {
    if job.crew == crew and job.run_from(starts[id]).has(day) { count += 1 }
  }

  count
}
