part of draft

// One of the jobs takes out the backup of something that the other does.
spec fn can_never_overlap(field: Field, id: Int, other: Int) -> Bool {
  0 <= id < field.jobs.size
    and 0 <= other < field.jobs.size
    and (needs_backup_from(field, field.jobs[id], field.jobs[other])
      or needs_backup_from(field, field.jobs[other], field.jobs[id]))
}

spec fn needs_backup_from(field: Field, job: Job, other: Job) -> Bool {
  any id in job.equipment {
    id < field.equipment.size
      and field.equipment[id].backup is some(backup)
      and other.equipment.has(backup)
  }
}

spec fn in_hand(field: Field, starts: [Int?], crew: Int, day: Int) -> Int {
  range_list(0, field.jobs.size)
    .count(id => runs_on(field, starts, id, day) and field.jobs[id].crew == crew)
}

// Just that crew's days from `start` up to `end` have changed.
spec fn is_changed_by(
  change: Int,
  before: [List<Int>],
  after: [List<Int>],
  crew: Int,
  start: Int,
  end: Int,
) -> Bool {
  after.size == before.size and every id, days in after {
    days.size == before[id].size and every day, spare in days {
      spare == before[id][day] + if id == crew and start <= day < end { change } else { 0 }
    }
  }
}

proof fn a_job_takes_one_hand(field: Field, starts: [Int?], id: JobId, start: Int) {
  require id < starts.size == field.jobs.size and starts[id] is none

  spec job = field.jobs[id]
  claim every crew: Int {
    every day: Int {
      in_hand(field, starts.with_item_at(id, start), crew, day) - in_hand(field, starts, crew, day)
        == if crew == job.crew and start <= day < start + job.duration { 1 } else { 0 }
    }
  }
}

// If a job can run on a day in some calendar, the jobs placed so far leave that day free for it.
proof fn a_calendar_uses_free_days(draft: Draft, full: [Int], id: JobId, day: Int) {
  spec field = draft.field

  require keeps_rules(field, full) and is_part_of(draft.starts, full)
  require id < full.size and draft.starts[id] is none
  require full[id] <= day < full[id] + field.jobs[id].duration

  spec crew = field.jobs[id].crew
  claim if crew < field.crews.size {
    in_hand(field, draft.starts, crew, day) < field.crews[crew].capacity(day)
  }

  claim every other: Int {
    if can_never_overlap(field, id, other) { not runs_on(field, draft.starts, other, day) }
  }

  spec placed = draft.starts.with_item_at(id, full[id])
  a_job_takes_one_hand(field, draft.starts, id, full[id])
  prove in_hand(field, placed, crew, day) <= workload(field, full, crew, day)
  prove every other, job in field.jobs {
    if runs_on(field, placed, other, day) {
      every item in job.equipment { is_out(field, full, item, day) }
    }
  }
}
