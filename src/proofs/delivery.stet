// Flows through the network and routings of the field are the same thing. Every flow is a possible
// routing, and every routing can be laid on the network, where nothing beats a full flow.
part of delivery

// The network is the field's, as the comment on ReportNetwork describes it.
spec fn is_report_layout(field: Field, links: [Link], outlets: [EquipmentId]) -> Bool {
  links.size == field.equipment.size + field.commitments.size + outlets.size
    and has_equipment_links(field, links, outlets, field.equipment.size)
    and (every id, commitment in field.commitments {
      drains(field, links, field.equipment.size + id, commitment.outlet)
    })
    and every at, outlet in outlets {
      drains(field, links, field.equipment.size + field.commitments.size + at, outlet)
    }
}

spec fn outlet_node(field: Field, at: Int) -> Int { junction_node(field.junction_names.size) + at }

spec fn has_equipment_links(
  field: Field,
  links: [Link],
  outlets: [EquipmentId],
  count: Int,
) -> Bool {
  count <= links.size
    and count <= field.equipment.size
    and (every id in 0..count { is_own_link(field, links[id], id, outlets) })
    and every at, id in outlets {
      id < count and is_outlet(field, id) and links[id].to == outlet_node(field, at)
    }
}

// The link stands for that piece of equipment, and if it's an outlet, leads to that outlet's node.
spec fn is_own_link(field: Field, link: Link, id: Int, outlets: [EquipmentId]) -> Bool {
  0 <= id < field.equipment.size
    and stands_for(field, link, field.equipment[id].connection, outlet_end: link.to)
    and if is_outlet(field, id) {
      outlets.get(link.to - outlet_node(field, 0)) is some(outlet) and outlet == id
    }
}

// Whether a link runs from an outlet's node to the sink.
spec fn drains(field: Field, links: [Link], id: Int, outlet: Int) -> Bool {
  is_outlet(field, outlet)
    and outlet < id < links.size
    and links[id].from == links[outlet].to
    and links[id].to == sink
    and not links[id].is_two_way
}

// The network's amounts begin with the routing's.
spec fn agrees(field: Field, routing: Routing, amounts: [Int]) -> Bool {
  routing.carried.size == field.equipment.size
    and routing.served.size == field.commitments.size
    and amounts.size >= field.equipment.size + field.commitments.size
    and (every id, amount in routing.carried { amounts[id] == amount })
    and every id, amount in routing.served { amounts[field.equipment.size + id] == amount }
}

proof fn inflow_to_junction(
  field: Field,
  links: [Link],
  outlets: [EquipmentId],
  amounts: [Int],
  routing: Routing,
  junction: Int,
  count: Int,
) {
  require is_report_layout(field, links, outlets) and agrees(field, routing, amounts)
  require 0 <= junction < field.junction_names.size and 0 <= count <= links.size == amounts.size
  claim net_inflow(links, amounts, junction_node(junction), count)
    == range_list(0, min(count, field.equipment.size)).sum(
      id => brought_to(junction, field.equipment[id].connection, routing.carried.get(id) else 0)
    )

  if count > 0 {
    inflow_to_junction(field, links, outlets, amounts, routing, junction, count - 1)
    if count > field.equipment.size { later_links_drain_outlets(field, links, outlets, count - 1) }
  }
}

proof fn later_links_drain_outlets(field: Field, links: [Link], outlets: [EquipmentId], id: Int) {
  require is_report_layout(field, links, outlets) and field.equipment.size <= id < links.size
  claim links[id].to == sink and not links[id].is_two_way
  claim outlet_node(field, 0) <= links[id].from < outlet_node(field, outlets.size)
}

proof fn inflow_to_outlet(
  field: Field,
  links: [Link],
  outlets: [EquipmentId],
  amounts: [Int],
  routing: Routing,
  at: Int,
  count: Int,
) {
  require is_report_layout(field, links, outlets) and agrees(field, routing, amounts)
  require 0 <= at < outlets.size and 0 <= count <= links.size == amounts.size

  spec outlet = outlets[at]
  spec first_unpromised = field.equipment.size + field.commitments.size
  spec brought = if outlet < count { amounts[outlet] } else { 0 }
  spec served = range_list(0, max(min(count, first_unpromised) - field.equipment.size, 0))
    .sum(id => if field.commitments[id].outlet == outlet {
      routing.served.get(id) else 0
    } else {
      0
    })

  spec unpromised = if first_unpromised + at < count { amounts[first_unpromised + at] } else { 0 }
  claim net_inflow(links, amounts, outlet_node(field, at), count) == brought - served - unpromised

  if count > 0 {
    spec last = count - 1
    inflow_to_outlet(field, links, outlets, amounts, routing, at, last)
    if field.equipment.size <= last < first_unpromised {
      prove drains(field, links, last, field.commitments[last - field.equipment.size].outlet)
    }
  }
}

// No link's capacity is above the day's limit.
spec fn obeys(capacities: [Volume], limits: Limits) -> Bool {
  capacities.size >= limits.capacities.size + limits.promises.size
    and (every id, limit in limits.capacities { capacities[id] == limit })
    and every id, limit in limits.promises { capacities[limits.capacities.size + id] <= limit }
}

spec fn fits(field: Field, limits: Limits) -> Bool {
  limits.capacities.size == field.equipment.size and limits.promises.size == field.commitments.size
}

spec fn ReportNetwork.holds(self, flow: Flow, limits: Limits) -> Bool {
  flow.network.links == @graph.links and fits(@field, limits) and obeys(flow.capacities, limits)
}

spec fn routing_of(field: Field, amounts: [Int]) -> Routing {
  end = field.equipment.size + field.commitments.size
  if amounts.size < end { return Routing { carried: [], served: [] } }
  Routing { carried: amounts[..field.equipment.size], served: amounts[field.equipment.size..end] }
}

proof fn a_flow_is_a_routing(network: ReportNetwork, flow: Flow, limits: Limits) {
  require network.holds(flow, limits)

  spec field = network.field
  spec links = network.graph.links
  spec routing = routing_of(field, flow.amounts)
  claim routing.is_possible(field, limits)
  claim routing.sold(field) == delivered(links, flow.amounts)

  prove every id in field.equipment.size..links.size { flow.amounts[id] >= 0 }

  prove every junction in 0..field.junction_names.size {
    routing.surplus(field, junction) == 0
  } by {
    inflow_to_junction(field, links, network.outlets, flow.amounts, routing, junction, links.size)
  }

  prove every id in 0..field.equipment.size {
    if is_outlet(field, id) { routing.served_at(field, id) <= routing.carried[id] }
  } by {
    inflow_to_outlet(
      field,
      links,
      network.outlets,
      flow.amounts,
      routing,
      links[id].to - outlet_node(field, 0),
      links.size,
    )
  }

  the_sink_gets_what_is_sold(network, flow.amounts, routing)
}

// The outlets are a cut, with their own nodes and the sink beyond it.
proof fn the_sink_gets_what_is_sold(network: ReportNetwork, amounts: [Int], routing: Routing) {
  spec field = network.field
  spec links = network.graph.links

  require agrees(field, routing, amounts)
    and amounts.size == links.size
    and is_balanced(links, amounts)

  claim routing.sold(field) == delivered(links, amounts)

  spec is_beyond = range_list(0, outlet_node(field, network.outlets.size))
    .map(node => node == sink or node >= outlet_node(field, 0))
  all_that_is_delivered_crosses(links, amounts, is_beyond)
  only_outlets_cross(field, links, network.outlets, amounts, routing, is_beyond, links.size)
}

proof fn only_outlets_cross(
  field: Field,
  links: [Link],
  outlets: [EquipmentId],
  amounts: [Int],
  routing: Routing,
  is_beyond: [Bool],
  count: Int,
) {
  require is_report_layout(field, links, outlets) and agrees(field, routing, amounts)
  require 0 <= count <= links.size == amounts.size
    and is_beyond.size == outlet_node(field, outlets.size)
  require every node, mark in is_beyond { mark == (node == sink or node >= outlet_node(field, 0)) }
  claim inflow_across(links, amounts, is_beyond, count)
    == range_list(0, min(count, field.equipment.size))
      .sum(id => if field.equipment[id].connection is :outlet(_) {
        routing.carried.get(id) else 0
      } else {
        0
      })

  if count > 0 {
    only_outlets_cross(field, links, outlets, amounts, routing, is_beyond, count - 1)
    if count > field.equipment.size { later_links_drain_outlets(field, links, outlets, count - 1) }
  }
}

// The links of the first `count` commitments are fully open, and the later links are closed.
spec fn serves_first(capacities: [Volume], limits: Limits, count: Int) -> Bool {
  0 <= count <= limits.promises.size
    and limits.capacities.size + count <= capacities.size
    and (every id in 0..count {
      capacities[limits.capacities.size + id] == limits.promises[id]
    })
    and every id in limits.capacities.size + count..capacities.size { capacities[id] == 0 }
}

// A routing as the network's amounts, with each outlet's spare gas sold, or else left at its node.
spec fn amounts_of(
  field: Field,
  outlets: [EquipmentId],
  routing: Routing,
  sells_spare: Bool,
) -> [Int] {
  routing.carried + routing.served + outlets.map(outlet => if sells_spare {
    (routing.carried.get(outlet) else 0) - routing.served_at(field, outlet)
  } else {
    0
  })
}

proof fn a_routing_balances(
  network: ReportNetwork,
  limits: Limits,
  routing: Routing,
  sells_spare: Bool,
  node: Int,
) {
  spec field = network.field
  spec links = network.graph.links
  spec amounts = amounts_of(field, network.outlets, routing, sells_spare)

  require routing.is_possible(field, limits) and node != source and node != sink

  claim net_inflow(links, amounts, node, links.size) >= 0
  claim if sells_spare { net_inflow(links, amounts, node, links.size) == 0 }

  if node < 0 or node >= outlet_node(field, network.outlets.size) {
    no_inflow_elsewhere(field, links, network.outlets, amounts, node, links.size)
  } else if node < outlet_node(field, 0) {
    inflow_to_junction(
      field,
      links,
      network.outlets,
      amounts,
      routing,
      node - junction_node(0),
      links.size,
    )
  } else {
    inflow_to_outlet(
      field,
      links,
      network.outlets,
      amounts,
      routing,
      node - outlet_node(field, 0),
      links.size,
    )
  }
}

proof fn no_inflow_elsewhere(
  field: Field,
  links: [Link],
  outlets: [EquipmentId],
  amounts: [Int],
  node: Int,
  count: Int,
) {
  require is_report_layout(field, links, outlets) and count <= links.size
  require node < 0 or node >= outlet_node(field, outlets.size)
  claim net_inflow(links, amounts, node, count) == 0

  if count > 0 {
    no_inflow_elsewhere(field, links, outlets, amounts, node, count - 1)
  }
}

// If only the first `promises` commitments get any gas, that's all that the sink gets.
proof fn inflow_to_sink(
  network: ReportNetwork,
  amounts: [Int],
  routing: Routing,
  promises: Int,
  count: Int,
) {
  spec field = network.field
  spec links = network.graph.links

  require agrees(field, routing, amounts) and 0 <= count <= links.size == amounts.size
  require 0 <= promises <= field.commitments.size
  require every id in field.equipment.size + promises..amounts.size { amounts[id] == 0 }

  claim net_inflow(links, amounts, sink, count)
    == routing.gas_for(field, :first_promises(max(min(count - field.equipment.size, promises), 0)))

  if count > 0 {
    inflow_to_sink(network, amounts, routing, promises, count - 1)
  }
}

spec fn serving_only(routing: Routing, count: Int) -> Routing {
  Routing {
    carried: routing.carried,
    served: range_list(0, routing.served.size)
      .map(id => if id < count { routing.served[id] } else { 0 }),
  }
}

proof fn no_routing_serves_more(
  network: ReportNetwork,
  flow: Flow,
  limits: Limits,
  is_downstream: [Bool],
  count: Int,
  other: Routing,
) {
  spec field = network.field
  spec links = network.graph.links

  require network.holds(flow, limits) and serves_first(flow.capacities, limits, count)
  require is_bottleneck(links, flow.capacities, flow.amounts, is_downstream)
  require other.is_possible(field, limits)

  claim other.gas_for(field, :first_promises(count)) <= delivered(links, flow.amounts)

  // The later commitments' links are closed, so their gas is left at the outlets.
  spec fewer = serving_only(other, count)
  spec amounts = amounts_of(field, network.outlets, fewer, false)
  prove every node: Int {
    if node != source and node != sink { net_inflow(links, amounts, node, links.size) >= 0 }
  } by {
    a_routing_balances(network, limits, fewer, false, node)
  }

  nothing_beats_a_bottleneck(links, flow.capacities, flow.amounts, amounts, is_downstream)
  inflow_to_sink(network, amounts, fewer, count, links.size)
}

proof fn a_full_flow_serves_most(
  network: ReportNetwork,
  flow: Flow,
  limits: Limits,
  is_downstream: [Bool],
  count: Int,
) {
  spec field = network.field
  spec links = network.graph.links
  spec routing = routing_of(field, flow.amounts)

  require network.holds(flow, limits) and serves_first(flow.capacities, limits, count)
  require is_bottleneck(links, flow.capacities, flow.amounts, is_downstream)

  claim delivered(links, flow.amounts) == most_gas(field, limits, :first_promises(count))
  claim delivered(links, flow.amounts) == routing.gas_for(field, :first_promises(count))

  a_flow_is_a_routing(network, flow, limits)
  inflow_to_sink(network, flow.amounts, routing, count, links.size)
  prove every other: Routing {
    if other.is_possible(field, limits) {
      other.gas_for(field, :first_promises(count)) <= delivered(links, flow.amounts)
    }
  } by {
    no_routing_serves_more(network, flow, limits, is_downstream, count, other)
  }
}

// Each outlet's link for unpromised gas is as wide as the outlet.
spec fn ReportNetwork.sells_spare(self, capacities: [Volume], limits: Limits) -> Bool {
  every at, outlet in @outlets {
    capacities.get(limits.capacities.size + limits.promises.size + at) is some(capacity)
      and outlet < limits.capacities.size
      and capacity == limits.capacities[outlet]
  }
}

proof fn no_routing_sells_more(
  network: ReportNetwork,
  flow: Flow,
  limits: Limits,
  is_downstream: [Bool],
  other: Routing,
) {
  spec field = network.field
  spec links = network.graph.links

  require network.holds(flow, limits) and network.sells_spare(flow.capacities, limits)
  require is_bottleneck(links, flow.capacities, flow.amounts, is_downstream)
  require other.is_possible(field, limits)

  claim other.sold(field) <= delivered(links, flow.amounts)

  // All that the other routing sells would fit in the links for unpromised gas.
  spec unpromised = serving_only(other, 0)
  spec amounts = amounts_of(field, network.outlets, unpromised, true)
  prove every node: Int {
    if node != source and node != sink { net_inflow(links, amounts, node, links.size) == 0 }
  } by {
    a_routing_balances(network, limits, unpromised, true, node)
  }

  nothing_beats_a_bottleneck(links, flow.capacities, flow.amounts, amounts, is_downstream)
  the_sink_gets_what_is_sold(network, amounts, unpromised)
}

proof fn a_full_flow_sells_most(
  network: ReportNetwork,
  flow: Flow,
  limits: Limits,
  is_downstream: [Bool],
) {
  spec field = network.field
  spec links = network.graph.links

  require network.holds(flow, limits) and network.sells_spare(flow.capacities, limits)
  require is_bottleneck(links, flow.capacities, flow.amounts, is_downstream)

  claim delivered(links, flow.amounts) == most_gas(field, limits, :all_gas)

  a_flow_is_a_routing(network, flow, limits)
  prove every other: Routing {
    if other.is_possible(field, limits) { other.sold(field) <= delivered(links, flow.amounts) }
  } by {
    no_routing_sells_more(network, flow, limits, is_downstream, other)
  }
}

// Each of the first `done` commitments gets all that it can without taking from an earlier one.
spec fn serves_in_order(field: Field, limits: Limits, amounts: [Int], done: Int) -> Bool {
  every count in 0..=done {
    routing_of(field, amounts).gas_for(field, :first_promises(count))
      >= most_gas(field, limits, :first_promises(count))
  }
}

proof fn filling_keeps_the_order(
  network: ReportNetwork,
  limits: Limits,
  before: [Int],
  after: [Int],
  done: Int,
) {
  spec field = network.field
  spec links = network.graph.links

  require keeps_deliveries(links, before, after) and serves_in_order(field, limits, before, done)

  claim serves_in_order(field, limits, after, done)

  spec was = routing_of(field, before)
  spec now = routing_of(field, after)
  prove every id in 0..field.commitments.size { was.served[id] <= now.served[id] }
}

pub proof fn the_best_serves_most(delivery: Delivery, field: Field, limits: Limits) {
  require delivery.is_best(field, limits)
  claim delivery.served.sum() == most_promised_gas(field, limits)
}
