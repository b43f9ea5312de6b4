// A flow through the small network can be shared out among the equipment, and then among the
// commitments, to make a routing. And any routing adds up to a flow, which can't beat a full one.
part of throughput

// The network is the field's, as the comment on SearchNetwork describes it.
spec fn is_search_layout(field: Field, links: [Link], link_of: [Size]) -> Bool {
  link_of.size == field.equipment.size and every id, link in link_of {
    link < links.size and stands_for(field, links[link], field.equipment[id].connection, sink)
  }
}

spec fn SearchNetwork.holds(self, flow: Flow, capacities: [Int]) -> Bool {
  flow.network.links == @graph.links
    and capacities.size == @link_of.size
    and (every capacity in capacities { capacity >= 0 })
    and as_ints(flow.capacities)
      == totals_of(capacities, @link_of, @graph.links.size, @link_of.size)
}

// The routing keeps to each piece's capacity and direction, and makes no gas. It may leave some at
// a junction, and what it serves doesn't matter.
spec fn can_carry(field: Field, capacities: [Int], routing: Routing) -> Bool {
  routing.carried.size == capacities.size == field.equipment.size
    and (every junction in 0..field.junction_names.size { routing.surplus(field, junction) >= 0 })
    and every id, amount in routing.carried {
      -capacities[id] <= amount <= capacities[id]
        and (amount >= 0 or field.equipment[id].connection is :pipe(_, _, true))
    }
}

spec fn sells_just(field: Field, capacities: [Int], routing: Routing, amount: Int) -> Bool {
  can_carry(field, capacities, routing)
    and routing.sold(field) == amount
    and every junction in 0..field.junction_names.size { routing.surplus(field, junction) == 0 }
}

// The equipment can sell that much, and no more.
spec fn is_throughput(field: Field, capacities: [Int], amount: Int) -> Bool {
  (any routing: Routing { sells_just(field, capacities, routing, amount) })
    and every routing: Routing {
      if can_carry(field, capacities, routing) { routing.sold(field) <= amount }
    }
}

proof fn one_link_carries_more(
  links: [Link],
  amounts: [Int],
  id: Int,
  more: Int,
  node: Int,
  count: Int,
) {
  require 0 <= id < amounts.size == links.size and 0 <= count <= links.size

  spec brought = if id < count and links[id].to == node { more } else { 0 }
  spec taken = if id < count and links[id].from == node { more } else { 0 }
  claim net_inflow(links, amounts.with_item_at(id, amounts[id] + more), node, count)
    == net_inflow(links, amounts, node, count) + brought - taken

  if count > 0 {
    one_link_carries_more(links, amounts, id, more, node, count - 1)
  }
}

proof fn idle_links_bring_nothing(links: [Link], amounts: [Int], node: Int, count: Int) {
  require every amount in amounts { amount == 0 }
  claim net_inflow(links, amounts, node, count) == 0

  if count > 0 { idle_links_bring_nothing(links, amounts, node, count - 1) }
}

// A node gets the same from the links as from the first `count` pieces that they stand for.
proof fn links_bring_the_same(network: SearchNetwork, routing: Routing, node: Int, count: Int) {
  spec field = network.field
  spec links = network.graph.links

  require 0 <= count <= routing.carried.size == field.equipment.size and node != source

  spec amounts = totals_of(routing.carried, network.link_of, links.size, count)
  spec inflow = net_inflow(links, amounts, node, links.size)
  spec junction = node - sink - 1
  claim if node == sink {
    inflow == range_list(0, count).sum(id => if field.equipment[id].connection is :outlet(_) {
      routing.carried.get(id) else 0
    } else {
      0
    })
  }

  claim if 0 <= junction < field.junction_names.size {
    inflow == range_list(0, count).sum(
      id => brought_to(junction, field.equipment[id].connection, routing.carried.get(id) else 0)
    )
  }

  claim if node != sink and not 0 <= junction < field.junction_names.size { inflow == 0 }

  if count > 0 {
    spec link = network.link_of[count - 1]
    spec more = routing.carried[count - 1]
    spec before = totals_of(routing.carried, network.link_of, links.size, count - 1)
    links_bring_the_same(network, routing, node, count - 1)
    prove amounts == before.with_item_at(link, before[link] + more)
    one_link_carries_more(links, before, link, more, node, links.size)
  } else {
    idle_links_bring_nothing(links, amounts, node, links.size)
  }
}

proof fn a_flow_can_be_shared_out(
  network: SearchNetwork,
  flow: Flow,
  capacities: [Int],
  routing: Routing,
) {
  spec field = network.field
  spec links = network.graph.links
  spec count = capacities.size

  require network.holds(flow, capacities)
  require routing.carried == shares(flow.amounts, capacities, network.link_of)

  claim sells_just(field, capacities, routing, delivered(links, flow.amounts))

  prove every link in 0..links.size {
    total_of(routing.carried, network.link_of, link, count) == flow.amounts[link]
  } by {
    shares_add_up(flow.amounts, capacities, network.link_of, link, count)
  }

  prove flow.amounts == totals_of(routing.carried, network.link_of, links.size, count)
  prove every junction in 0..field.junction_names.size {
    routing.surplus(field, junction) == 0
  } by {
    links_bring_the_same(network, routing, sink + 1 + junction, count)
  }

  prove every id, amount in routing.carried {
    -capacities[id] <= amount <= capacities[id]
      and (amount >= 0 or field.equipment[id].connection is :pipe(_, _, true))
  } by {
    shares_add_up(flow.amounts, capacities, network.link_of, network.link_of[id], id)
  }

  links_bring_the_same(network, routing, sink, count)
}

proof fn no_routing_beats_a_full_flow(
  network: SearchNetwork,
  flow: Flow,
  capacities: [Int],
  is_downstream: [Bool],
  routing: Routing,
) {
  spec links = network.graph.links
  spec count = capacities.size

  require network.holds(flow, capacities) and can_carry(network.field, capacities, routing)
  require is_bottleneck(links, flow.capacities, flow.amounts, is_downstream)

  claim routing.sold(network.field) <= delivered(links, flow.amounts)

  spec amounts = totals_of(routing.carried, network.link_of, links.size, count)
  prove every id, link in links {
    -flow.capacities[id] <= amounts[id] <= flow.capacities[id]
      and (link.is_two_way or amounts[id] >= 0)
  }

  prove every node: Int {
    if node != source and node != sink { net_inflow(links, amounts, node, links.size) >= 0 }
  } by {
    links_bring_the_same(network, routing, node, count)
    prove if 0 <= node - sink - 1 < network.field.junction_names.size {
      net_inflow(links, amounts, node, links.size)
        == routing.surplus(network.field, node - sink - 1)
    }
  }

  nothing_beats_a_bottleneck(links, flow.capacities, flow.amounts, amounts, is_downstream)
  links_bring_the_same(network, routing, sink, count)
}

proof fn a_full_flow_is_the_throughput(
  network: SearchNetwork,
  flow: Flow,
  capacities: [Int],
  is_downstream: [Bool],
) {
  spec amount = delivered(network.graph.links, flow.amounts)

  require network.holds(flow, capacities)
  require is_bottleneck(network.graph.links, flow.capacities, flow.amounts, is_downstream)

  claim is_throughput(network.field, capacities, amount)

  spec split = Routing { carried: shares(flow.amounts, capacities, network.link_of), served: [] }
  a_flow_can_be_shared_out(network, flow, capacities, split)
  prove every routing: Routing {
    if can_carry(network.field, capacities, routing) { routing.sold(network.field) <= amount }
  } by {
    no_routing_beats_a_full_flow(network, flow, capacities, is_downstream, routing)
  }
}

spec fn outlets_of(field: Field) -> [Size] { field.commitments.map(promise => promise.outlet) }

spec fn has_valid_promises(field: Field, limits: Limits) -> Bool {
  limits.capacities.size == field.equipment.size
    and limits.promises.size == field.commitments.size
    and (every promise in limits.promises { promise >= 0 })
    and every commitment in field.commitments { is_outlet(field, commitment.outlet) }
}

// Each outlet's capacity is cut down to what's promised there.
spec fn cut_to_promises(field: Field, limits: Limits) -> [Int] {
  range_list(0, limits.capacities.size).map(id => if is_outlet(field, id) {
    min(
      limits.capacities[id],
      total_of(limits.promises, outlets_of(field), id, limits.promises.size),
    )
  } else {
    limits.capacities[id]
  })
}

// What the first `count` commitments get, by outlet and in all.
proof fn outlets_serve_the_commitments(field: Field, routing: Routing, count: Int) {
  require 0 <= count <= routing.served.size == field.commitments.size
  require every commitment in field.commitments { is_outlet(field, commitment.outlet) }

  spec totals = totals_of(routing.served, outlets_of(field), field.equipment.size, count)
  claim Routing { carried: totals, served: [] }.sold(field)
    == routing.gas_for(field, :first_promises(count))

  if count > 0 {
    spec outlet = field.commitments[count - 1].outlet
    spec before = totals_of(routing.served, outlets_of(field), field.equipment.size, count - 1)
    outlets_serve_the_commitments(field, routing, count - 1)
    prove totals == before.with_item_at(outlet, before[outlet] + routing.served[count - 1])
  }
}

proof fn served_at_is_a_total(field: Field, routing: Routing, outlet: Int, count: Int) {
  require 0 <= count <= routing.served.size == field.commitments.size
  claim total_of(routing.served, outlets_of(field), outlet, count)
    == range_list(0, count).sum(id => if field.commitments[id].outlet == outlet {
      routing.served.get(id) else 0
    } else {
      0
    })

  if count > 0 { served_at_is_a_total(field, routing, outlet, count - 1) }
}

proof fn throughput_is_most_gas(field: Field, limits: Limits, amount: Int) {
  require has_valid_promises(field, limits) and is_throughput(field, limits.capacities, amount)
  claim amount == most_gas(field, limits, :all_gas)

  prove every routing: Routing {
    if sells_just(field, limits.capacities, routing, amount) {
      0 <= amount <= most_gas(field, limits, :all_gas)
    }
  } by {
    spec unpromised = Routing { carried: routing.carried, served: limits.promises.map(_ => 0) }
    prove unpromised.is_possible(field, limits)
  }
}

// The outlets' gas is shared out among their commitments.
proof fn cut_gas_is_all_promised(field: Field, limits: Limits, routing: Routing, amount: Int) {
  require has_valid_promises(field, limits)
  require sells_just(field, cut_to_promises(field, limits), routing, amount)
  claim 0 <= amount <= most_promised_gas(field, limits)

  spec outlets = outlets_of(field)
  spec count = outlets.size
  spec served = shares(routing.carried, limits.promises, outlets)
  spec split = Routing { carried: routing.carried, served }
  prove every id in 0..field.equipment.size {
    if is_outlet(field, id) {
      split.served_at(field, id) == total_of(served, outlets, id, count) == routing.carried[id]
    }
  } by {
    shares_add_up(routing.carried, limits.promises, outlets, id, count)
    served_at_is_a_total(field, split, id, count)
  }

  prove every id, volume in served { 0 <= volume <= limits.promises[id] }

  prove split.is_possible(field, limits)
  outlets_serve_the_commitments(field, split, count)
  prove split.gas_for(field, :first_promises(count)) == amount
}

// The unpromised gas is left at the outlets' junctions.
proof fn promised_gas_fits_the_cut(field: Field, limits: Limits, routing: Routing, amount: Int) {
  spec count = field.commitments.size

  require has_valid_promises(field, limits) and routing.is_possible(field, limits)
  require is_throughput(field, cut_to_promises(field, limits), amount)

  claim routing.gas_for(field, :first_promises(count)) <= amount

  spec outlets = outlets_of(field)
  spec carried = range_list(0, field.equipment.size).map(id => if is_outlet(field, id) {
    total_of(routing.served, outlets, id, count)
  } else {
    routing.carried[id]
  })

  spec promised = Routing { carried, served: [] }
  prove every id in 0..field.equipment.size {
    if is_outlet(field, id) {
      0 <= carried[id] <= min(routing.carried[id], cut_to_promises(field, limits)[id])
    }
  } by {
    served_at_is_a_total(field, routing, id, count)
  }

  prove every junction in 0..field.junction_names.size {
    promised.surplus(field, junction) >= routing.surplus(field, junction)
  }

  outlets_serve_the_commitments(field, routing, count)
  prove promised.sold(field) == routing.gas_for(field, :first_promises(count))
}

proof fn cut_throughput_is_most_promised_gas(field: Field, limits: Limits, amount: Int) {
  spec capacities = cut_to_promises(field, limits)

  require has_valid_promises(field, limits) and is_throughput(field, capacities, amount)

  claim amount == most_promised_gas(field, limits)

  prove every routing: Routing {
    if sells_just(field, capacities, routing, amount) {
      0 <= amount <= most_promised_gas(field, limits)
    }
  } by {
    cut_gas_is_all_promised(field, limits, routing, amount)
  }

  prove every routing: Routing {
    if routing.is_possible(field, limits) {
      routing.gas_for(field, :first_promises(field.commitments.size)) <= amount
    }
  } by {
    promised_gas_fits_the_cut(field, limits, routing, amount)
  }
}
