import ./field { Connection }
import ./model
import ./samples { field_of, junction_count, random_field }

fn first_day(field: Field, out: [EquipmentId]) -> Delivery {
  ReportNetwork(field).deliver(field.conditions(0), out)
}

test "wells behind a compressor that's out lose nothing more by being out too" {
  field = field_of([
    (:well(0), 30),
    (:well(0), 40),
    (:compressor(0, 1), 99),
    (:well(1), 5),
    (:outlet(1), 99),
  ])
  expect first_day(field, []).total == 75 and first_day(field, [0]).total == 45
  expect first_day(field, [2]).total == 5 and first_day(field, [0, 1, 2, 2]).total == 5
}

test "promises come before unpromised gas, in the order listed" {
  field = field_of(
    [(:well(0), 30), (:well(0), 40), (:outlet(0), 99), (:outlet(0), 99)],
    [(3, 25), (2, 20)],
  )
  expect first_day(field, []).served == [25, 20] and first_day(field, []).bottleneck == []
  expect first_day(field, [1]).served == [25, 5] and first_day(field, [1]).bottleneck == [0, 1]
}

test "equipment that's full for somebody else isn't the bottleneck" {
  field = field_of(
    [(:well(0), 90), (:pipe(0, 1, false), 10), (:outlet(1), 99), (:well(2), 7), (:outlet(2), 7)],
    [(2, 25), (4, 7)],
  )
  expect first_day(field, []).bottleneck == [1]
}

test "a spur that's out is only part of the bottleneck if a well lies beyond it" {
  var equipment: List<(Connection, Volume)> = [
    (:well(0), 500),
    (:pipe(0, 1, false), 160),
    (:outlet(1), 500),
    (:pipe(1, 2, true), 50),
  ]
  expect first_day(field_of(equipment, [(2, 200)]), [3]).bottleneck == [1]

  equipment.push((:well(2), 30))
  expect first_day(field_of(equipment, [(2, 200)]), [3]).bottleneck == [1, 3]
  expect first_day(field_of(equipment, [(2, 200)]), [3, 4]).bottleneck == [1, 3]
}

test "a well is part of the bottleneck if more from it would free gas for those who go short" {
  field = field_of(
    [(:well(0), 10), (:well(1), 5), (:compressor(0, 1), 99), (:outlet(0), 99), (:outlet(1), 99)],
    [(4, 8), (3, 10)],
  )
  expect first_day(field, []).served == [8, 7] and first_day(field, []).bottleneck == [0, 1]
}

type AnyEquipment = Int where 0 <= it < 11

test "deliveries match the model" (seed: Int, drawn: [AnyEquipment; 2]) {
  field = random_field(seed)
  conditions = field.conditions(0)
  out = drawn.map(id => EquipmentId(id))
  delivery = first_day(field, out)
  expect delivery.total == model.deliverable(field, conditions, out)
  for count in 0..=field.commitments.size {
    expect delivery.served[..count].sum() == model.most_promised_gas(field, conditions, out, count)
  }
}

test "what equipment carries balances at the field's own junctions" (seed: Int, out: AnyEquipment) {
  field = random_field(seed)
  delivery = first_day(field, [out])
  var surplus = List.filled(junction_count, 0), sold = 0
  for id, amount in delivery.carried {
    expect amount >= 0 or field.equipment[id].connection is :pipe(_, _, true)
    match field.equipment[id].connection {
      :well(to) => surplus[to] += amount
      :pipe(from, to, _) | :compressor(from, to) => {
        surplus[from] -= amount
        surplus[to] += amount
      }
      :outlet(from) => {
        surplus[from] -= amount
        sold += amount
      }
    }
  }

  expect surplus.all(amount => amount == 0) and sold == delivery.total
}

test "the bottleneck holds the gas back, and wouldn't if any piece were left off it" (
  seed: Int,
  one: AnyEquipment,
  is_out: [Bool; 11],
) {
  field = random_field(seed)
  many = List.filled_by(is_out.size, id => EquipmentId(id)).filter(id => is_out[id])
  out: List<EquipmentId> = each([one], many)  // With many out, often no gas flows at all.
  delivery = first_day(field, out)
  expect promised_gas_past(field, out, delivery.bottleneck) == delivery.served.sum()
  for piece in delivery.bottleneck {
    others = delivery.bottleneck.filter(id => id != piece)
    expect promised_gas_past(field, out, others) > delivery.served.sum()
  }
}

test "nothing nearer to those who go short would stop more gas from the bottleneck" (
  seed: Int,
  drawn: [AnyEquipment; 2],
) {
  field = random_field(seed)
  conditions = field.conditions(0)
  out = drawn.map(id => EquipmentId(id))
  delivery = first_day(field, out)
  for piece in delivery.bottleneck {
    match field.equipment[piece].connection {
      :well(to) | :compressor(_, to) | :pipe(_, to, false) => expect would_help(field, out, to)
      :pipe(from, to, true) => expect would_help(field, out, from) != would_help(field, out, to)
      :outlet(_) => {
        wanted = field.commitments.filter(promise => promise.outlet == piece)
        capacity = if out.has(piece) { 0 } else { conditions.capacities[piece] }
        expect wanted.sum(promise => promise.volume.usual) > capacity
      }
    }
  }
}

// Whether a new well at the junction would get more promised gas delivered.
fn would_help(field: Field, out: [EquipmentId], junction: JunctionId) -> Bool {
  var drilled = copy field
  drilled.equipment.extend(field_of([(:well(junction), 1)]).equipment)
  count = field.commitments.size
  model.most_promised_gas(drilled, drilled.conditions(0), out, count)
    > model.most_promised_gas(field, field.conditions(0), out, count)
}

// The most promised gas that could be delivered if only `kept` had limits, or could be out.
fn promised_gas_past(field: Field, out: [EquipmentId], kept: [EquipmentId]) -> Int {
  var enlarged = field.conditions(0)
  for id in 0..field.equipment.size {
    if not kept.has(id) { enlarged.capacities[id] = 1_000 }
  }

  model.most_promised_gas(field, enlarged, out.filter(id => kept.has(id)), field.commitments.size)
}
