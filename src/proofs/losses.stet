part of losses

// The conditions are the day's own.
pub spec fn describes(field: Field, day: Int, conditions: Conditions) -> Bool {
  Limits.of(conditions, []) == limits_on(field, day, [])
}

pub proof fn taking_equipment_out(
  field: Field,
  day: Int,
  is_running: [Bool],
  conditions: Conditions,
  out: [EquipmentId],
) {
  require describes(field, day, conditions)
  require every id in 0..field.equipment.size { out.has(id) == takes_out(field, is_running, id) }
  claim Limits.of(conditions, out) == limits_on(field, day, is_running)
}

// Adding jobs to a plan never lowers what it loses.
pub proof fn more_jobs_lose_no_less(field: Field, starts: [Int?], full: [Int], gas: Gas, end: Int) {
  require is_part_of(starts, full)

  spec all = full.map(start => some(start))
  claim loss_before(field, starts, end, gas) <= loss_before(field, all, end, gas)

  if end > 0 {
    more_jobs_lose_no_less(field, starts, full, gas, end - 1)
    spec fewer = limits_on(field, end - 1, running_on(field, starts, end - 1))
    spec more = limits_on(field, end - 1, running_on(field, all, end - 1))
    prove every routing: Routing {
      if routing.is_possible(field, more) { routing.is_possible(field, fewer) }
    }
  }
}
