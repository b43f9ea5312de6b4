// What jobs cost, for claims. A day's loss comes from the best routing with all of its jobs'
// equipment out together, and never from adding up the jobs, so no gas is counted twice.
import ./field { Conditions, EquipmentId, Field, JobId }
import ./routing { Goal, Limits, Routing, most_gas }

part proofs/losses

// For each of the field's jobs, whether it's one of these.
pub spec fn marked(field: Field, jobs: [JobId]) -> [Bool] {
  range_list(0, field.jobs.size).map(id => jobs.has(id))
}

pub spec fn takes_out(field: Field, is_running: [Bool], equipment: EquipmentId) -> Bool {
  any id, job in field.jobs {
    id < is_running.size and is_running[id] and job.equipment.has(equipment)
  }
}

// A day's seasonal capacities and promises, with no capacity left in what its jobs take out.
pub spec fn limits_on(field: Field, day: Int, is_running: [Bool]) -> Limits {
  if not 0 <= day < field.day_count { return Limits { capacities: [], promises: [] } }
  date = field.first_date.plus_days(day) else return Limits { capacities: [], promises: [] }
  Limits {
    capacities: range_list(0, field.equipment.size).map(id => if takes_out(field, is_running, id) {
      0
    } else {
      Int(field.equipment[id].capacity.on(date))
    }),
    promises: field.commitments.map(promise => if promise.days.start <= day < promise.days.end {
      Int(promise.volume.on(date))
    } else {
      0
    }),
  }
}

pub spec type Gas = promised | all

pub spec fn Gas.goal(self, field: Field) -> Goal {
  match self {
    :promised => :first_promises(field.commitments.size)
    :all => :all_gas
  }
}

pub spec fn deliverable(field: Field, day: Int, is_running: [Bool], gas: Gas) -> Int {
  most_gas(field, limits_on(field, day, is_running), gas.goal(field))
}

pub spec fn loss(field: Field, day: Int, is_running: [Bool], gas: Gas) -> Int {
  deliverable(field, day, [], gas) - deliverable(field, day, is_running, gas)
}

// How much more a day loses with a job than without it.
pub spec fn added_loss(field: Field, day: Int, is_running: [Bool], job: JobId, gas: Gas) -> Int {
  if job >= is_running.size { return 0 }
  loss(field, day, is_running.with_item_at(job, true), gas)
    - loss(field, day, is_running.with_item_at(job, false), gas)
}

// A job that has no start never runs.
pub spec fn runs_on(field: Field, starts: [Int?], job: Int, day: Int) -> Bool {
  0 <= job < starts.size
    and job < field.jobs.size
    and starts[job] is some(start)
    and start <= day < start + field.jobs[job].duration
}

// Every job that has a start so far has the same one in the full calendar.
pub spec fn is_part_of(starts: [Int?], full: [Int]) -> Bool {
  starts.size == full.size and every job, start in starts { start is none or start == full[job] }
}

pub spec fn running_on(field: Field, starts: [Int?], day: Int) -> [Bool] {
  range_list(0, field.jobs.size).map(job => runs_on(field, starts, job, day))
}

pub spec fn loss_before(field: Field, starts: [Int?], end: Int, gas: Gas) -> Int {
  opaque

  if end <= 0 { return 0 }
  loss_before(field, starts, end - 1, gas)
    + loss(field, end - 1, running_on(field, starts, end - 1), gas)
}

pub spec fn plan_loss(field: Field, starts: [Int?], gas: Gas) -> Int {
  loss_before(field, starts, field.day_count, gas)
}

pub spec fn has_moved(field: Field, starts: [Int?], job: Int) -> Bool {
  0 <= job < starts.size
    and job < field.jobs.size
    and starts[job] is some(start)
    and field.jobs[job].published is some(published)
    and start != published
}

pub spec fn moved_jobs(field: Field, starts: [Int?]) -> Int {
  range_list(0, field.jobs.size).count(job => has_moved(field, starts, job))
}

// Whether a plan is no worse for this much more shortfall, lost gas and moved jobs. Promised gas
// decides, and the rest only breaks a tie.
pub spec fn is_no_harm(field: Field, shortfall: Int, lost: Int, moves: Int) -> Bool {
  if shortfall != 0 { return shortfall < 0 }
  match field.move_cost {
    none => moves < 0 or (moves == 0 and lost <= 0)
    some(volume) => lost + volume * moves < 0 or (lost + volume * moves == 0 and moves <= 0)
  }
}

pub spec fn is_no_worse(field: Field, starts: [Int?], other: [Int?]) -> Bool {
  is_no_harm(
    field,
    plan_loss(field, starts, :promised) - plan_loss(field, other, :promised),
    plan_loss(field, starts, :all) - plan_loss(field, other, :all),
    moved_jobs(field, starts) - moved_jobs(field, other),
  )
}

// However many jobs overlap, a day loses no more than it had, and gains nothing.
pub proof fn a_day_loses_no_more_than_it_had(field: Field, day: Int, is_running: [Bool], gas: Gas) {
  claim 0 <= loss(field, day, is_running, gas) <= deliverable(field, day, [], gas)

  spec left = limits_on(field, day, is_running)
  spec normal = limits_on(field, day, [])
  prove every routing: Routing {
    if routing.is_possible(field, left) { routing.is_possible(field, normal) }
  }
}

// A job adds no loss if its equipment is already out, or if the other jobs leave it idle.
pub proof fn idle_equipment_costs_nothing(
  field: Field,
  day: Int,
  is_running: [Bool],
  gas: Gas,
  job: JobId,
  best: Routing,
) {
  require job < is_running.size == field.jobs.size
  require best.is_possible(field, limits_on(field, day, is_running))
  require best.gas_for(field, gas.goal(field)) == deliverable(field, day, is_running, gas)
  require every id in field.jobs[job].equipment { best.carried.get(id) == 0 }
  claim loss(field, day, is_running.with_item_at(job, true), gas)
    == loss(field, day, is_running, gas)

  spec before = limits_on(field, day, is_running)
  spec after = limits_on(field, day, is_running.with_item_at(job, true))

  prove best.is_possible(field, after)
  prove every routing: Routing {
    if routing.is_possible(field, after) { routing.is_possible(field, before) }
  }
}
