// The rules for a day's gas, in the field's own terms. Only claims use this module, and it knows
// nothing of the flow network that the code works with.
import ./field { Conditions, Connection, EquipmentId, Field, JunctionId }

part proofs/routing

// The most that each piece of equipment can carry, and that each commitment can take.
pub spec data Limits { capacities: List<Int>, promises: List<Int> }

// It only matters whether equipment is out, and not how many jobs have it out.
pub spec fn Limits.of(conditions: Conditions, out: [EquipmentId]) -> Limits {
  Limits {
    capacities: range_list(0, conditions.capacities.size)
      .map(id => if out.has(id) { 0 } else { Int(conditions.capacities[id]) }),
    promises: conditions.promises.map(promise => Int(promise)),
  }
}

// What each piece of equipment carries, and what each commitment gets.
pub spec data Routing { carried: List<Int>, served: List<Int> }

pub spec fn Routing.is_possible(self, field: Field, limits: Limits) -> Bool {
  @is_within(field, limits)
    and (every junction in 0..field.junction_names.size { @surplus(field, junction) == 0 })
    and every id, item in field.equipment {
      if item.connection is :outlet(_) { @served_at(field, id) <= @carried[id] }
    }
}

// Only a two-way pipe can carry a negative amount, which goes backward.
pub spec fn Routing.is_within(self, field: Field, limits: Limits) -> Bool {
  @carried.size == limits.capacities.size == field.equipment.size
    and @served.size == limits.promises.size == field.commitments.size
    and (every id, amount in @served { 0 <= amount <= limits.promises[id] })
    and every id, amount in @carried {
      -limits.capacities[id] <= amount <= limits.capacities[id]
        and (amount >= 0 or field.equipment[id].connection is :pipe(_, _, true))
    }
}

// What enters a junction, less what leaves it.
pub spec fn Routing.surplus(self, field: Field, junction: Int) -> Int {
  range_list(0, field.equipment.size)
    .sum(id => brought_to(junction, field.equipment[id].connection, @carried.get(id) else 0))
}

pub spec fn brought_to(junction: Int, connection: Connection, amount: Int) -> Int {
  match connection {
    :well(to) => if junction == to { amount } else { 0 }
    :outlet(from) => if junction == from { -amount } else { 0 }
    :pipe(from, to, _) | :compressor(from, to) =>
      (if junction == to { amount } else { 0 }) - (if junction == from { amount } else { 0 })
  }
}

pub spec fn Routing.served_at(self, field: Field, outlet: Int) -> Int {
  range_list(0, field.commitments.size)
    .sum(id => if field.commitments[id].outlet == outlet { @served.get(id) else 0 } else { 0 })
}

// All that leaves the field by its outlets.
pub spec fn Routing.sold(self, field: Field) -> Int {
  range_list(0, field.equipment.size).sum(id => if field.equipment[id].connection is :outlet(_) {
    @carried.get(id) else 0
  } else {
    0
  })
}

// What a routing is judged by: all that it sells, or what the first few commitments get in all.
pub spec type Goal = all_gas | first_promises(count: Int)

pub spec fn Routing.gas_for(self, field: Field, goal: Goal) -> Int {
  match goal {
    :all_gas => @sold(field)
    :first_promises(count) => range_list(0, count).sum(id => @served.get(id) else 0)
  }
}

// The most gas that any possible routing has for the goal.
pub spec fn most_gas(field: Field, limits: Limits, goal: Goal) -> Int {
  opaque

  claim result >= 0
  claim result == 0 or can_deliver(field, limits, goal, result)
  claim every routing: Routing {
    if routing.is_possible(field, limits) { routing.gas_for(field, goal) <= result }
  } by {
    limits_are_a_ceiling(field, limits, goal, routing)
  }

  most_gas_up_to(field, limits, goal, limits.all_full().gas_for(field, goal))
}

pub spec fn can_deliver(field: Field, limits: Limits, goal: Goal, amount: Int) -> Bool {
  any routing: Routing {
    routing.is_possible(field, limits) and routing.gas_for(field, goal) == amount
  }
}

pub spec fn most_promised_gas(field: Field, limits: Limits) -> Int {
  most_gas(field, limits, :first_promises(field.commitments.size))
}

// However large the other equipment was, and even if none of it was out, these pieces would let no
// more promised gas through.
pub spec fn holds_gas_back(field: Field, limits: Limits, pieces: [EquipmentId]) -> Bool {
  every larger: Limits {
    if larger.promises == limits.promises
        and every id in pieces { larger.capacities.get(id) == limits.capacities.get(id) } {
      most_promised_gas(field, larger) <= most_promised_gas(field, limits)
    }
  }
}

// A well's gas has a way to each piece that passes none of the others. That is, each piece draws on
// any area that the rest of the equipment would keep all of the gas in.
pub spec fn gas_can_get_to_each(field: Field, pieces: [EquipmentId]) -> Bool {
  every area: [JunctionId] {
    if confines_gas(field, pieces, area) {
      every id in pieces {
        id < field.equipment.size and draws_on(area, field.equipment[id].connection)
      }
    }
  }
}

pub spec fn confines_gas(field: Field, shut: [EquipmentId], area: [JunctionId]) -> Bool {
  every id, item in field.equipment {
    if not shut.has(id) and draws_on(area, item.connection) { lies_in(area, item.connection) }
  }
}

// Whether equipment could get gas, if the junctions in an area had some. A well has its own.
pub spec fn draws_on(area: [JunctionId], connection: Connection) -> Bool {
  match connection {
    :well(_) => true
    :pipe(from, to, is_two_way) => area.has(from) or (is_two_way and area.has(to))
    :compressor(from, _) | :outlet(from) => area.has(from)
  }
}

spec fn lies_in(area: [JunctionId], connection: Connection) -> Bool {
  match connection {
    :well(junction) | :outlet(junction) => area.has(junction)
    :pipe(from, to, _) | :compressor(from, to) => area.has(from) and area.has(to)
  }
}
