// How a field's equipment becomes the links of a flow network. There are two such networks:
// - delivery.ReportNetwork says who gets the gas and what holds it back, so it has a link for every
//   piece of equipment and every commitment.
// - throughput.SearchNetwork only says how much gets through. A search asks that a million times,
//   so it has as few links as it can.
//
// They give a junction the same node, and equipment the same ends, except where an outlet leads.
import ./field { Connection, EquipmentId, Field, JunctionId }
import ./flow { Link, Volume, sink, source }

// Both networks begin with the source, the sink and the junctions.
pub fn shared_node_count(field: Field) -> Size { sink + 1 + field.junction_names.size }

fn node_of(field: Field, junction: JunctionId) -> Size {
  require junction < field.junction_names.size

  sink + 1 + junction
}

// If the equipment is an outlet, its link leads to the node `outlet_end`.
pub fn link_for(field: Field, connection: Connection, outlet_end: Size) -> Link {
  claim stands_for(field, result, connection, outlet_end)

  match connection {
    :well(to) => Link { from: source, to: node_of(field, to) }
    :pipe(from, to, is_two_way) => Link {
      from: node_of(field, from),
      to: node_of(field, to),
      is_two_way,
    }
    :compressor(from, to) => Link { from: node_of(field, from), to: node_of(field, to) }
    :outlet(from) => Link { from: node_of(field, from), to: outlet_end }
  }
}

// It only matters whether equipment is out, and not how many jobs have it out.
pub fn available(capacities: [Volume], out: [EquipmentId]) -> List<Volume> {
  claim result.size == capacities.size
  claim every id, capacity in result {
    capacity == if out.has(id) { 0 } else { capacities[id] }
  }

  var left = copy capacities
  for id in out { left[id] = 0 }
  left
}

pub spec fn junction_node(junction: Int) -> Int { sink + 1 + junction }

spec fn is_node_of(field: Field, node: Int, junction: Int) -> Bool {
  junction < field.junction_names.size and node == junction_node(junction)
}

// The link has the equipment's ends and direction.
pub spec fn stands_for(field: Field, link: Link, connection: Connection, outlet_end: Int) -> Bool {
  link.is_two_way == (connection is :pipe(_, _, true)) and match connection {
    :well(to) => link.from == source and is_node_of(field, link.to, to)
    :pipe(from, to, _) | :compressor(from, to) =>
      is_node_of(field, link.from, from) and is_node_of(field, link.to, to)
    :outlet(from) => is_node_of(field, link.from, from) and link.to == outlet_end
  }
}

pub spec fn is_outlet(field: Field, id: Int) -> Bool {
  0 <= id < field.equipment.size and field.equipment[id].connection is :outlet(_)
}
