// What a field can deliver in one day, while some of its equipment is out, in the detail that the
// report needs: who gets the gas, by which routes, and what holds the rest back.
import ./field { Conditions, EquipmentId, Field, JunctionId }
import ./flow {
  Flow, Link, Network, Nodes, Volume, all_that_is_delivered_crosses, delivered, inflow_across,
  is_all_reached, is_balanced, is_bottleneck, keeps_deliveries, net_inflow,
  nothing_beats_a_bottleneck, only_the_exits_matter, sink, source, stops_only_at,
}
import ./networks { available, is_outlet, junction_node, link_for, shared_node_count, stands_for }
import ./routing {
  Limits, Routing, brought_to, confines_gas, draws_on, gas_can_get_to_each, holds_gas_back,
  most_gas, most_promised_gas,
}

part proofs/bottleneck, proofs/delivery

// Each piece of equipment is the link with its own id, and an outlet leads to a node of its own.
// From there to the sink run a link for each commitment, numbered after the equipment, and last of
// all a link for each outlet's unpromised gas.
pub type ReportNetwork {
  pub readonly field: read Field,
  graph: Network,
  outlets: List<EquipmentId>,
}
  claim is_report_layout(@field, @graph.links, @outlets)

pub fn ReportNetwork.new(field: Field) -> ReportNetwork {
  claim result.field == field

  var links = List<Link>(), outlets = List<EquipmentId>()
  first_outlet_node = shared_node_count(field)
  for id, item in field.equipment {
    invariant links.size == id and has_equipment_links(field, links, outlets, id)

    links.push(link_for(field, item.connection, outlet_end: first_outlet_node + outlets.size))
    if item.connection is :outlet(_) { outlets.push(id) }
  }

  promised = field.commitments.map(commitment => link_to_sink(field, links, commitment.outlet))
  unpromised = outlets.map(outlet => link_to_sink(field, links, outlet))
  graph = Network(first_outlet_node + outlets.size, links + promised + unpromised)
  ReportNetwork { field, graph, outlets }
}

fn link_to_sink(field: Field, links: [Link], outlet: EquipmentId) -> Link {
  require outlet < field.equipment.size and field.equipment[outlet].connection is :outlet(_)

  Link { from: links[outlet].to, to: sink }
}

// The outlets that are promised gas but have no route from any well. No equipment is to blame.
pub fn ReportNetwork.cut_off_outlets(self, promises: [Volume]) -> List<EquipmentId> {
  var is_owed = List.filled(@field.equipment.size, false)
  for id, commitment in @field.commitments {
    if promises[id] > 0 { is_owed[commitment.outlet] = true }
  }

  is_reached = @graph.reach(List.filled(@graph.node_count(), false))
  @outlets.filter(outlet => is_owed[outlet] and not is_reached[@graph.links[outlet].from])
}

pub data Delivery {
  total: Int,
  served: List<Int>,              // What each commitment gets.
  carried: List<Int>,             // What each piece of equipment carries.
  bottleneck: List<EquipmentId>,  // What holds back promised gas, nearest to those who go short.
}

pub spec fn Delivery.routing(self) -> Routing { Routing { carried: @carried, served: @served } }

// The gas balances at every junction, and keeps to each piece's capacity and direction. No routing
// sells more, or gives more to the first commitment, to the first two together, and so on.
pub spec fn Delivery.is_best(self, field: Field, limits: Limits) -> Bool {
  @routing().is_possible(field, limits)
    and @total == @routing().sold(field) == most_gas(field, limits, :all_gas)
    and (every count in 0..=@served.size {
      @served[..count].sum() == most_gas(field, limits, :first_promises(count))
    })
    and holds_gas_back(field, limits, @bottleneck)
    and gas_can_get_to_each(field, @bottleneck)
}

// Serves each commitment in turn, and then sends all the unpromised gas that still fits.
pub fn ReportNetwork.deliver(self, conditions: Conditions, out: [EquipmentId]) -> Delivery {
  require conditions.capacities.size == @field.equipment.size
  require conditions.promises.size == @field.commitments.size

  spec limits = Limits.of(conditions, out)
  claim result.is_best(@field, limits)
  claim result.carried.size == conditions.capacities.size
  claim every id, amount in result.carried {
    -conditions.capacities[id] <= amount <= conditions.capacities[id]
      and if out.has(id) { amount == 0 }
  }

  first_promise = conditions.capacities.size
  var flow = @closed_flow(conditions, out)
  is_downstream = @serve_in_order(edit flow, conditions.promises, proof_only(limits))
  bottleneck = @bottleneck(flow, is_downstream, proof_only(limits))
  spec promised = flow.amounts
  @send_unpromised(edit flow, proof_only(limits))
  proof filling_keeps_the_order(self, limits, promised, flow.amounts, conditions.promises.size)
  proof a_flow_is_a_routing(self, flow, limits)
  Delivery {
    total: flow.total(),
    served: flow.amounts[first_promise..first_promise + conditions.promises.size],
    carried: flow.amounts[..first_promise],
    bottleneck,
  }
}

// Returns whether each node could still pass more gas to someone who's short.
fn ReportNetwork.serve_in_order(
  self,
  edit flow: Flow,
  promises: [Volume],
  limits: ProofOnly<Limits>,
) -> List<Bool> {
  proved require @holds(flow, limits) and serves_first(flow.capacities, limits, 0)
  proved require limits.promises == promises.map(promise => Int(promise))
  claim @holds(flow, limits) and serves_first(flow.capacities, limits, promises.size)
  claim serves_in_order(@field, limits, flow.amounts, promises.size)
  claim is_bottleneck(@graph.links, flow.capacities, flow.amounts, result)

  var is_downstream = flow.fill()
  for id, promise in promises {
    spec before = flow.amounts
    if promise > 0 {
      flow.widen(@field.equipment.size + id, promise)
      is_downstream = flow.fill()
    }

    proof filling_keeps_the_order(self, limits, before, flow.amounts, id)
    proof a_full_flow_serves_most(self, flow, limits, is_downstream, id + 1)
  }

  is_downstream
}

// Returns a flow with the day's capacities, in which every link to the sink is still closed.
fn ReportNetwork.closed_flow(self, conditions: Conditions, out: [EquipmentId]) -> Flow {
  var capacities = available(conditions.capacities, out)
  capacities.grow_to(@graph.links.size, 0)
  Flow(@graph, capacities)
}

fn ReportNetwork.send_unpromised(self, edit flow: Flow, limits: ProofOnly<Limits>) {
  proved require @holds(flow, limits)
  claim @holds(flow, limits) and keeps_deliveries(@graph.links, old flow.amounts, flow.amounts)
  claim delivered(@graph.links, flow.amounts) == most_gas(@field, limits, :all_gas)

  first_link = @field.equipment.size + @field.commitments.size
  for at, outlet in @outlets { flow.widen(first_link + at, flow.capacities[outlet]) }
  is_downstream = flow.fill()
  proof a_full_flow_sells_most(self, flow, limits, is_downstream)
}

// The equipment by which the wells' gas would first enter the downstream nodes. Other equipment
// that leads there holds nothing back, even if it's out, since no gas could get to it.
fn ReportNetwork.bottleneck(
  self,
  flow: Flow,
  is_downstream: [Bool],
  limits: ProofOnly<Limits>,
) -> List<EquipmentId> {
  proved require @holds(flow, limits)
    and serves_first(flow.capacities, limits, @field.commitments.size)
  proved require is_bottleneck(@graph.links, flow.capacities, flow.amounts, is_downstream)
  claim holds_gas_back(@field, limits, result) and gas_can_get_to_each(@field, result)

  is_upstream = flow.network.reach(is_downstream)
  var named = List<EquipmentId>()
  for id in 0..@field.equipment.size {
    if @graph.links[id].can_leave(is_upstream) { named.push(id) }
  }

  proof the_exits_hold_gas_back(self, flow, limits, is_upstream, is_downstream, named)
  proof gas_can_get_to_the_exits(self, is_upstream, named)
  named
}
