import ./model
import ./samples { field_of, junction_count, random_field }

fn first_day(field: Field, out: [EquipmentId]) -> Delivery {
  Piping(field).deliver(field.conditions(0), out)
}

test "wells behind a compressor that's out lose nothing more by being out too" {
  field = field_of([
    (:well(0), 30),
    (:well(0), 40),
    (:compressor(0, 1), 99),
    (:well(1), 5),
    (:outlet(1), 99),
  ])
  expect first_day(field, []).total == 75 and first_day(field, [0]).total == 45
  expect first_day(field, [2]).total == 5 and first_day(field, [0, 1, 2, 2]).total == 5
}

test "promises come before unpromised gas, in the order listed" {
  field = field_of(
    [(:well(0), 30), (:well(0), 40), (:outlet(0), 99), (:outlet(0), 99)],
    [(3, 25), (2, 20)],
  )
  expect first_day(field, []).served == [25, 20] and first_day(field, []).bottleneck == []
  expect first_day(field, [1]).served == [25, 5] and first_day(field, [1]).bottleneck == [0, 1]
}

test "equipment that's full for somebody else isn't the bottleneck" {
  field = field_of(
    [(:well(0), 90), (:pipe(0, 1, false), 10), (:outlet(1), 99), (:well(2), 7), (:outlet(2), 7)],
    [(2, 25), (4, 7)],
  )
  expect first_day(field, []).bottleneck == [1]
}

type AnyEquipment = Int where 0 <= it < 11

test "deliveries match the model" (seed: Int, drawn: [AnyEquipment; 2]) {
  field = random_field(seed)
  conditions = field.conditions(0)
  out = drawn.map(id => EquipmentId(id))
  delivery = first_day(field, out)
  expect delivery.total == model.deliverable(field, conditions, out)
  for count in 0..=field.commitments.size {
    expect delivery.served[..count].sum() == model.most_promised_gas(field, conditions, out, count)
  }
}

test "what equipment carries balances at the field's own junctions" (seed: Int, out: AnyEquipment) {
  field = random_field(seed)
  delivery = first_day(field, [out])
  var surplus = List.filled(junction_count, 0), sold = 0
  for id, amount in delivery.carried {
    expect amount >= 0 or field.equipment[id].connection is :pipe(_, _, true)
    match field.equipment[id].connection {
      :well(to) => surplus[to] += amount
      :pipe(from, to, _) | :compressor(from, to) => {
        surplus[from] -= amount
        surplus[to] += amount
      }
      :outlet(from) => {
        surplus[from] -= amount
        sold += amount
      }
    }
  }

  expect surplus.all(amount => amount == 0) and sold == delivery.total
}

test "enlarging everything but the bottleneck delivers no more promised gas" (
  seed: Int,
  out: AnyEquipment,
) {
  field = random_field(seed)
  delivery = first_day(field, [out])
  var enlarged = field.conditions(0)
  enlarged.capacities[out] = 0
  for id in 0..field.equipment.size {
    if not delivery.bottleneck.has(id) { enlarged.capacities[id] = 1_000 }
  }

  expect model.most_promised_gas(field, enlarged, [], field.commitments.size)
    == delivery.served.sum()
}
