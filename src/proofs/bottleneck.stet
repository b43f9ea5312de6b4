// Why the equipment that leads out of the upstream nodes is a bottleneck of the field.
part of delivery

// The named equipment is all that leads out of the upstream nodes.
spec fn Piping.are_exits(self, named: [EquipmentId], is_upstream: [Bool]) -> Bool {
  every id: EquipmentId {
    named.has(id)
      == (id < @field.equipment.size and @network.links[id].exit_from(is_upstream) is not none)
  }
}

proof fn no_routing_gets_past(
  piping: Piping,
  flow: Flow,
  limits: Limits,
  is_upstream: [Bool],
  is_downstream: [Bool],
  named: [EquipmentId],
  larger: Limits,
  other: Routing,
) {
  spec field = piping.field
  spec links = piping.network.links
  spec count = field.commitments.size

  require piping.holds(flow, limits) and serves_first(flow.capacities, limits, count)
  require is_bottleneck(links, flow.capacities, flow.amounts, is_downstream)
  require stops_only_at(links, is_upstream, is_downstream) and piping.are_exits(named, is_upstream)
  require larger.promises == limits.promises and other.is_possible(field, larger)
  require every id in named { larger.capacities.get(id) == limits.capacities.get(id) }

  claim other.gas_for(field, :first_promises(count)) <= delivered(links, flow.amounts)

  spec amounts = amounts_of(field, piping.outlets, other, false)

  prove every node: Int {
    if node != source and node != sink { net_inflow(links, amounts, node, links.size) >= 0 }
  } by {
    a_routing_balances(piping, larger, other, false, node)
  }

  only_the_exits_matter(links, flow.capacities, flow.amounts, amounts, is_upstream, is_downstream)
  inflow_to_sink(piping, amounts, other, count, links.size)
}

proof fn the_exits_hold_gas_back(
  piping: Piping,
  flow: Flow,
  limits: Limits,
  is_upstream: [Bool],
  is_downstream: [Bool],
  named: [EquipmentId],
) {
  spec field = piping.field
  spec links = piping.network.links
  spec count = field.commitments.size

  require piping.holds(flow, limits) and serves_first(flow.capacities, limits, count)
  require is_bottleneck(links, flow.capacities, flow.amounts, is_downstream)
  require stops_only_at(links, is_upstream, is_downstream) and piping.are_exits(named, is_upstream)

  claim holds_gas_back(field, limits, named)

  a_full_flow_serves_most(piping, flow, limits, is_downstream, count)
  prove every larger: Limits {
    if larger.promises == limits.promises
        and every id in named { larger.capacities.get(id) == limits.capacities.get(id) } {
      most_promised_gas(field, larger) <= most_promised_gas(field, limits)
    }
  } by {
    prove every other: Routing {
      if other.is_possible(field, larger) {
        other.gas_for(field, :first_promises(count)) <= delivered(links, flow.amounts)
      }
    } by {
      no_routing_gets_past(piping, flow, limits, is_upstream, is_downstream, named, larger, other)
    }
  }
}

proof fn each_exit_draws_on(
  piping: Piping,
  is_upstream: [Bool],
  named: [EquipmentId],
  area: [JunctionId],
) {
  spec field = piping.field
  spec links = piping.network.links

  require is_all_reached(links, is_upstream) and piping.are_exits(named, is_upstream)
  require confines_gas(field, named, area) and source < is_upstream.size

  claim every id in named {
    id < field.equipment.size and draws_on(area, field.equipment[id].connection)
  }

  // The area's nodes, and every node that isn't a junction.
  spec nodes = Nodes {
    is_inside: range_list(0, is_upstream.size).map(
      node => node <= sink or node >= outlet_node(field, 0) or area.has(node - junction_node(0))
    ),
  }

  prove every id, link in links {
    if link.is_among(is_upstream) { link.exit_from(nodes.is_inside) is none }
  } by {
    if id < field.equipment.size {
      prove stands_for(field, link, id, piping.outlets) and not named.has(id)
    } else {
      later_links_drain_outlets(field, links, piping.outlets, id)
    }
  }

  prove nodes.has_all(is_upstream)
  prove every id in named {
    id < field.equipment.size and stands_for(field, links[id], id, piping.outlets)
  }
}

proof fn gas_can_get_to_the_exits(piping: Piping, is_upstream: [Bool], named: [EquipmentId]) {
  spec field = piping.field

  require is_all_reached(piping.network.links, is_upstream) and source < is_upstream.size
  require piping.are_exits(named, is_upstream)

  claim gas_can_get_to_each(field, named)

  prove every area: [JunctionId] {
    if confines_gas(field, named, area) {
      every id in named {
        id < field.equipment.size and draws_on(area, field.equipment[id].connection)
      }
    }
  } by {
    each_exit_draws_on(piping, is_upstream, named, area)
  }
}
