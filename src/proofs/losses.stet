part of losses

// The conditions are the day's own.
pub spec fn describes(field: Field, day: Int, conditions: Conditions) -> Bool {
  Limits.of(conditions, []) == limits_on(field, day, [])
}

pub proof fn taking_equipment_out(
  field: Field,
  day: Int,
  is_running: [Bool],
  conditions: Conditions,
  out: [EquipmentId],
) {
  require describes(field, day, conditions)
  require every id in 0..field.equipment.size { out.has(id) == takes_out(field, is_running, id) }
  claim Limits.of(conditions, out) == limits_on(field, day, is_running)
}

pub proof fn like_days_lose_alike(
  field: Field,
  day: Int,
  other: Int,
  conditions: Conditions,
  is_running: [Bool],
) {
  require describes(field, day, conditions) and describes(field, other, conditions)
  claim every gas: Gas {
    loss(field, day, is_running, gas) == loss(field, other, is_running, gas)
  }

  prove limits_on(field, day, is_running) == limits_on(field, other, is_running)
}
