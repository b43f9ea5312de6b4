// What a field can deliver in one day, while some of its equipment is out.
import ./field { Conditions, EquipmentId, Field, JunctionId }
import ./flow {
  Flow, Link, Network, Volume, all_that_is_delivered_crosses, delivered, inflow_across, is_balanced,
  net_inflow, sink, source,
}
import ./routing { Limits, Routing, brought_to }

part proofs/delivery

// The field as a flow network. Each piece of equipment is the link with its own id, and an outlet
// leads to a node of its own. From there to the sink run a link for each commitment, numbered after
// the equipment, and last of all a link for each outlet's unpromised gas.
pub type Piping { pub readonly field: read Field, network: Network, outlets: List<EquipmentId> }
  claim is_layout(@field, @network.links, @outlets)

fn node_of(field: Field, junction: JunctionId) -> Size {
  require junction < field.junction_names.size

  sink + 1 + junction
}

pub fn Piping.new(field: Field) -> Piping {
  claim result.field == field

  var links = List<Link>(), outlets = List<EquipmentId>()
  first_outlet_node = sink + 1 + field.junction_names.size
  for id, item in field.equipment {
    invariant links.size == id and has_equipment_links(field, links, outlets, id)

    match item.connection {
      :well(to) => links.push(Link { from: source, to: node_of(field, to) })
      :pipe(from, to, is_two_way) =>
        links.push(Link { from: node_of(field, from), to: node_of(field, to), is_two_way })
      :compressor(from, to) =>
        links.push(Link { from: node_of(field, from), to: node_of(field, to) })
      :outlet(from) => {
        links.push(Link { from: node_of(field, from), to: first_outlet_node + outlets.size })
        outlets.push(id)
      }
    }
  }

  promised = field.commitments.map(commitment => link_to_sink(field, links, commitment.outlet))
  unpromised = outlets.map(outlet => link_to_sink(field, links, outlet))
  network = Network(first_outlet_node + outlets.size, links + promised + unpromised)
  Piping { field, network, outlets }
}

fn link_to_sink(field: Field, links: [Link], outlet: EquipmentId) -> Link {
  require outlet < field.equipment.size and field.equipment[outlet].connection is :outlet(_)

  Link { from: links[outlet].to, to: sink }
}

pub data Delivery {
  total: Int,
  served: List<Int>,              // What each commitment gets.
  carried: List<Int>,             // What each piece of equipment carries.
  bottleneck: List<EquipmentId>,  // What holds back promised gas, nearest to those who go short.
}

pub spec fn Delivery.routing(self) -> Routing { Routing { carried: @carried, served: @served } }

// Serves each commitment in turn, and then sends all the unpromised gas that still fits.
pub fn Piping.deliver(self, conditions: Conditions, out: [EquipmentId]) -> Delivery {
  require conditions.capacities.size == @field.equipment.size
  require conditions.promises.size == @field.commitments.size

  spec limits = Limits.of(conditions, out)
  claim result.routing().is_possible(@field, limits)
  claim result.total == result.routing().sold(@field)
  claim result.carried.size == conditions.capacities.size
  claim every id, amount in result.carried {
    -conditions.capacities[id] <= amount <= conditions.capacities[id]
      and if out.has(id) { amount == 0 }
  }

  first_promise = conditions.capacities.size
  var flow = @closed_flow(conditions, out), is_downstream = flow.fill()
  for id, promise in conditions.promises {
    invariant @holds(flow, limits)

    flow.widen(first_promise + id, promise)
    is_downstream = flow.fill()
  }

  @send_unpromised(edit flow, conditions)
  proof a_flow_is_a_routing(self, flow, limits)
  Delivery {
    total: flow.total(),
    served: flow.amounts[first_promise..first_promise + conditions.promises.size],
    carried: flow.amounts[..first_promise],
    bottleneck: @bottleneck(first_promise, is_downstream),
  }
}

pub data Totals { served: Int, total: Int }

// The totals of `deliver`, found sooner by serving all of the commitments at once.
pub fn Piping.totals(self, conditions: Conditions, out: [EquipmentId]) -> Totals {
  var flow = @closed_flow(conditions, out)
  for id, promise in conditions.promises { flow.widen(conditions.capacities.size + id, promise) }
  _ = flow.fill()
  served = flow.total()
  @send_unpromised(edit flow, conditions)
  Totals { served, total: flow.total() }
}

// Returns a flow with the day's capacities, in which every link to the sink is still closed.
fn Piping.closed_flow(self, conditions: Conditions, out: [EquipmentId]) -> Flow {
  var capacities = available(conditions.capacities, out)
  capacities.grow_to(@network.links.size, 0)
  Flow(@network, capacities)
}

// It only matters whether equipment is out, and not how many jobs have it out.
fn available(capacities: [Volume], out: [EquipmentId]) -> List<Volume> {
  claim result.size == capacities.size
  claim every id, capacity in result {
    capacity == if out.has(id) { 0 } else { capacities[id] }
  }

  var left = copy capacities
  for id in out { left[id] = 0 }
  left
}

fn Piping.send_unpromised(self, edit flow: Flow, conditions: Conditions) {
  claim flow.network.links == old flow.network.links
  claim every id, capacity in flow.capacities {
    if id < conditions.capacities.size + conditions.promises.size {
      capacity == (old flow.capacities)[id]
    }
  }

  first_link = conditions.capacities.size + conditions.promises.size
  for at, outlet in @outlets { flow.widen(first_link + at, conditions.capacities[outlet]) }
  _ = flow.fill()
}

// The equipment by which the wells' gas would first enter the downstream nodes. Other equipment
// that leads there holds nothing back, even if it's out, since no gas could get to it.
fn Piping.bottleneck(self, equipment_count: Size, is_downstream: [Bool]) -> List<EquipmentId> {
  is_upstream = @network.reach(is_downstream)
  var named = List<EquipmentId>()
  for id in 0..equipment_count {
    if @network.links[id].can_leave(is_upstream) { named.push(id) }
  }

  named
}
