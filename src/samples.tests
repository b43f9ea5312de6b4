// Small fields for the tests of other modules.
import random
import time
import ./field {
  Commitment, Connection, Crew, CrewId, Days, Equipment, EquipmentId, Field, Job, MoveCost,
  Positive,
}
import ./flow { Volume }
import ./seasons { MonthDay, Rate, Season }

pub const plan_days = 10
pub const junction_count = 4

// A field whose equipment is named E0, E1 and so on. Each promise is an outlet and a volume.
pub fn field_of(
  equipment: [(Connection, Volume)],
  promises: [(EquipmentId, Volume)] = [],
) -> Field {
  Field {
    first_date: time.Date { year: 2027, month: 5, day: 27 },
    day_count: plan_days,
    junction_names: List.filled_by(junction_count, id => "J{id}"),
    equipment: List.filled_by(equipment.size, id => Equipment {
      name: "E{id}",
      connection: equipment[id].0,
      capacity: Rate { usual: equipment[id].1 },
      backup: none,
    }),
    commitments: List.filled_by(promises.size, id => Commitment {
      name: "Buyer {id}",
      outlet: promises[id].0,
      volume: Rate { usual: promises[id].1 },
      days: Days { start: 0, end: plan_days },
    }),
    crews: List.filled_by(3, id => Crew { name: "Crew {id}", jobs_at_once: 1, away: [] }),
  }
}

pub fn summer() -> Season {
  Season {
    name: "summer",
    from: MonthDay.read("06-01") else panic("that's a day"),
    to: MonthDay.read("08-31") else panic("that's a day"),
  }
}

// A tangle that may have loops, dead ends and promises that can't be kept. Summer begins halfway.
pub fn random_field(seed: Int) -> Field {
  var rng = random.new(seed), equipment = List<(Connection, Volume)>()
  for _ in 0..2 {
    equipment.push((:outlet(rng.below(junction_count)), rng.below(40)))
  }

  for _ in 0..3 {
    equipment.push((:well(rng.below(junction_count)), rng.below(20)))
  }

  for _ in 0..6 {
    from = rng.below(junction_count)
    to = (from + rng.between(1, junction_count - 1)) % junction_count
    connection: Connection = if rng.chance(0.3) {
      :compressor(from, to)
    } else {
      :pipe(from, to, rng.chance(0.5))
    }

    equipment.push((connection, rng.below(20)))
  }

  var promises = List<(EquipmentId, Volume)>()
  for _ in 0..rng.below(4) { promises.push((rng.below(2), rng.below(12))) }

  var field = field_of(equipment, promises)
  for edit item in field.equipment {
    if rng.chance(0.3) { item.capacity.seasonal.push((summer(), rng.below(20))) }
  }

  field
}

// Adds a job that's named for its position: Job 0, Job 1 and so on.
pub fn add_job(
  edit field: Field,
  equipment: EquipmentId,
  days: Positive,
  crew: CrewId,
  start: Int = 0,
  end: Int = plan_days,
) {
  name = "Job {field.jobs.size}"
  field.jobs.push(Job {
    name,
    equipment: [equipment],
    duration: days,
    window: Days { start, end },
    crew,
  })
}

// A random field with backups, busy crews and jobs. It may have no calendar.
pub fn random_workload(seed: Int, job_count: Int) -> Field {
  var field = random_field(seed), rng = random.stream(seed, 1)
  count = field.equipment.size
  for id in 0..count {
    if rng.chance(0.6) {
      field.equipment[id].backup = (id + rng.between(1, count - 1)) % count
    }
  }

  for edit crew in field.crews {
    crew.jobs_at_once = rng.between(1, 2)
    start = rng.between(-1, 2 * plan_days)
    crew.away.push(Days { start, end: start + 2 })
  }

  for id in 0..job_count {
    add_job(
      edit field,
      rng.below(count),
      rng.between(1, 4),
      rng.below(3),
      rng.below(4),
      rng.between(7, plan_days),
    )
    other = rng.below(count)
    first = field.jobs[id].equipment[0]
    if field.equipment[first].backup != other and field.equipment[other].backup != first {
      field.jobs[id].equipment.push(other)
    }
  }

  field
}

// A random workload in which most jobs were published, for days that may not work any more.
pub fn random_revision(seed: Int, job_count: Int) -> Field {
  var field = random_workload(seed, job_count), rng = random.stream(seed, 2)
  for edit job in field.jobs {
    if rng.chance(0.8) {
      job.published = rng.between(job.window.start - 1, job.last_start() + 1)
    }
  }

  if rng.chance(0.5) { field.move_cost = MoveCost(rng.below(6)) }
  field
}

// Four or five jobs in up to 31 days. They fill two spells of the same length, each with its own
// promise. Another crew may have one of them, and they may have been published for any days.
pub fn tight_month(seed: Int) -> Field {
  var rng = random.new(seed)
  third = rng.between(1, 20)
  var field = field_of([(:well(0), 30), (:well(0), 10), (:well(0), third), (:outlet(0), 99)])
  field.junction_names.truncate(1)  // The model tries every set of them.
  length = if rng.chance(0.1) { 15 } else { rng.between(4, 8) }
  field.day_count = 2 * length + 1
  field.crews[0].away.push(Days { start: length, end: length + 1 })
  for (start, count) in [(0, 2), (length + 1, rng.between(2, 3))] {
    var left = length, well = rng.below(3)
    for later in reverse 0..count {
      days = if later == 0 { left } else { rng.between(1, left - later) }
      add_job(edit field, well, days, crew: 0, end: field.day_count)
      if rng.chance(0.3) { well = rng.below(3) }
      left -= days
    }

    field.commitments.push(Commitment {
      name: "Buyer {start}",
      outlet: 3,
      volume: Rate { usual: rng.below(50) },
      days: Days { start, end: start + length },
    })
  }

  rng.shuffle(edit field.jobs)
  if rng.chance(0.2) { field.jobs[0].crew = 1 }
  if rng.chance(0.3) { field.equipment[1].backup = 2 }
  if rng.chance(0.5) {
    for edit job in field.jobs { job.published = rng.below(field.day_count) }
  }

  field
}
