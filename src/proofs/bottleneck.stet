// Why the equipment that leads out of the upstream nodes is a bottleneck of the field.
part of delivery

// The named equipment is all that leads out of the upstream nodes.
spec fn ReportNetwork.are_exits(self, named: [EquipmentId], is_upstream: [Bool]) -> Bool {
  every id: EquipmentId {
    named.has(id)
      == (id < @field.equipment.size and @graph.links[id].exit_from(is_upstream) is not none)
  }
}

proof fn no_routing_gets_past(
  network: ReportNetwork,
  flow: Flow,
  limits: Limits,
  is_upstream: [Bool],
  is_downstream: [Bool],
  named: [EquipmentId],
  larger: Limits,
  other: Routing,
) {
  spec field = network.field
  spec links = network.graph.links
  spec count = field.commitments.size

  require network.holds(flow, limits) and serves_first(flow.capacities, limits, count)
  require is_bottleneck(links, flow.capacities, flow.amounts, is_downstream)
  require stops_only_at(links, is_upstream, is_downstream) and network.are_exits(named, is_upstream)
  require larger.promises == limits.promises and other.is_possible(field, larger)
  require every id in named { larger.capacities.get(id) == limits.capacities.get(id) }

  claim other.gas_for(field, :first_promises(count)) <= delivered(links, flow.amounts)

  spec amounts = amounts_of(field, network.outlets, other, false)

  prove every node: Int {
    if node != source and node != sink { net_inflow(links, amounts, node, links.size) >= 0 }
  } by {
    a_routing_balances(network, larger, other, false, node)
  }

  only_the_exits_matter(links, flow.capacities, flow.amounts, amounts, is_upstream, is_downstream)
  inflow_to_sink(network, amounts, other, count, links.size)
}

proof fn the_exits_hold_gas_back(
  network: ReportNetwork,
  flow: Flow,
  limits: Limits,
  is_upstream: [Bool],
  is_downstream: [Bool],
  named: [EquipmentId],
) {
  spec field = network.field
  spec links = network.graph.links
  spec count = field.commitments.size

  require network.holds(flow, limits) and serves_first(flow.capacities, limits, count)
  require is_bottleneck(links, flow.capacities, flow.amounts, is_downstream)
  require stops_only_at(links, is_upstream, is_downstream) and network.are_exits(named, is_upstream)

  claim holds_gas_back(field, limits, named)

  a_full_flow_serves_most(network, flow, limits, is_downstream, count)
  prove every larger: Limits {
    if larger.promises == limits.promises
        and every id in named { larger.capacities.get(id) == limits.capacities.get(id) } {
      most_promised_gas(field, larger) <= most_promised_gas(field, limits)
    }
  } by {
    prove every other: Routing {
      if other.is_possible(field, larger) {
        other.gas_for(field, :first_promises(count)) <= delivered(links, flow.amounts)
      }
    } by {
      no_routing_gets_past(network, flow, limits, is_upstream, is_downstream, named, larger, other)
    }
  }
}

proof fn each_exit_draws_on(
  network: ReportNetwork,
  is_upstream: [Bool],
  named: [EquipmentId],
  area: [JunctionId],
) {
  spec field = network.field
  spec links = network.graph.links

  require is_all_reached(links, is_upstream) and network.are_exits(named, is_upstream)
  require confines_gas(field, named, area) and source < is_upstream.size

  claim every id in named {
    id < field.equipment.size and draws_on(area, field.equipment[id].connection)
  }

  // The area's nodes, and every node that isn't a junction.
  spec nodes = Nodes {
    is_inside: range_list(0, is_upstream.size).map(
      node => node <= sink or node >= outlet_node(field, 0) or area.has(node - junction_node(0))
    ),
  }

  prove every id, link in links {
    if link.is_among(is_upstream) { link.exit_from(nodes.is_inside) is none }
  } by {
    if id < field.equipment.size {
      prove is_own_link(field, link, id, network.outlets) and not named.has(id)
    } else {
      later_links_drain_outlets(field, links, network.outlets, id)
    }
  }

  prove nodes.has_all(is_upstream)
  prove every id in named {
    id < field.equipment.size and is_own_link(field, links[id], id, network.outlets)
  }
}

proof fn gas_can_get_to_the_exits(
  network: ReportNetwork,
  is_upstream: [Bool],
  named: [EquipmentId],
) {
  spec field = network.field

  require is_all_reached(network.graph.links, is_upstream) and source < is_upstream.size
  require network.are_exits(named, is_upstream)

  claim gas_can_get_to_each(field, named)

  prove every area: [JunctionId] {
    if confines_gas(field, named, area) {
      every id in named {
        id < field.equipment.size and draws_on(area, field.equipment[id].connection)
      }
    }
  } by {
    each_exit_draws_on(network, is_upstream, named, area)
  }
}
