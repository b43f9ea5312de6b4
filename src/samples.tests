// Small fields for the tests of other modules.
import random
import time
import ./field { Commitment, Connection, Days, Equipment, EquipmentId, Field }
import ./flow { Volume }
import ./seasons { MonthDay, Rate, Season }

pub const plan_days = 10
pub const junction_count = 4

// A field whose equipment is named E0, E1 and so on. Each promise is an outlet and a volume.
pub fn field_of(
  equipment: [(Connection, Volume)],
  promises: [(EquipmentId, Volume)] = [],
) -> Field {
  Field {
    first_date: time.Date { year: 2027, month: 5, day: 27 },
    day_count: plan_days,
    junction_names: List.filled_by(junction_count, id => "J{id}"),
    equipment: List.filled_by(equipment.size, id => Equipment {
      name: "E{id}",
      connection: equipment[id].0,
      capacity: Rate { usual: equipment[id].1 },
      backup: none,
    }),
    commitments: List.filled_by(promises.size, id => Commitment {
      name: "Buyer {id}",
      outlet: promises[id].0,
      volume: Rate { usual: promises[id].1 },
      days: Days { start: 0, end: plan_days },
    }),
  }
}

// A tangle that may have loops, dead ends and promises that can't be kept. Summer begins halfway.
pub fn random_field(seed: Int) -> Field {
  var rng = random.new(seed), equipment = List<(Connection, Volume)>()
  for _ in 0..2 {
    equipment.push((:outlet(rng.below(junction_count)), rng.below(40)))
  }

  for _ in 0..3 {
    equipment.push((:well(rng.below(junction_count)), rng.below(20)))
  }

  for _ in 0..6 {
    from = rng.below(junction_count)
    to = (from + rng.between(1, junction_count - 1)) % junction_count
    connection: Connection = if rng.chance(0.3) {
      :compressor(from, to)
    } else {
      :pipe(from, to, rng.chance(0.5))
    }

    equipment.push((connection, rng.below(20)))
  }

  var promises = List<(EquipmentId, Volume)>()
  for _ in 0..rng.below(4) { promises.push((rng.below(2), rng.below(12))) }

  summer = Season {
    name: "summer",
    from: MonthDay.read("06-01") else panic("that's a day"),
    to: MonthDay.read("08-31") else panic("that's a day"),
  }

  var field = field_of(equipment, promises)
  for edit item in field.equipment {
    if rng.chance(0.3) { item.capacity.seasonal.push((summer, rng.below(20))) }
  }

  field
}
