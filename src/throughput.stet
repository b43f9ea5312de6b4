// How much gas a day can deliver, without saying who gets it. That's all that the search needs.
import ./field { EquipmentId, Field, JobId }
import ./flow {
  Flow, Link, Network, Volume, delivered, is_bottleneck, net_inflow, nothing_beats_a_bottleneck,
  sink, source,
}
import ./losses { deliverable, limits_on, marked, takes_out }
import ./networks { available, is_outlet, link_for, shared_node_count, stands_for }
import ./routing { Limits, Routing, brought_to, most_gas, most_promised_gas }

part proofs/shares, proofs/throughput

// Each piece of equipment's capacity on some day. For promised gas, an outlet takes no more than
// the sum of its commitments.
pub data Capacities { for_promised: List<Volume>, for_all: List<Volume> }

pub spec fn Capacities.describe(self, field: Field, day: Int) -> Bool {
  limits = limits_on(field, day, [])
  has_valid_promises(field, limits)
    and as_ints(@for_all) == limits.capacities
    and as_ints(@for_promised) == cut_to_promises(field, limits)
}

pub fn Capacities.on(field: Field, day: Int) -> Capacities {
  require 0 <= day < field.day_count
  require every promise in field.commitments {
    promise.outlet < field.equipment.size
      and field.equipment[promise.outlet].connection is :outlet(_)
  }

  claim result.describe(field, day)

  conditions = field.conditions(day)
  outlets: List<Size> = field.commitments.map(commitment => commitment.outlet)
  owed = add_up(conditions.promises, outlets, field.equipment.size)
  prove outlets == outlets_of(field)
  Capacities {
    for_promised: List.filled_by(owed.size, id => if field.equipment[id].connection is :outlet(_) {
      min(conditions.capacities[id], owed[id])
    } else {
      conditions.capacities[id]
    }),
    for_all: conditions.capacities,
  }
}

// The total of each group's volumes.
fn add_up(volumes: [Volume], groups: [Size], group_count: Size) -> List<Volume> {
  require volumes.size == groups.size
  claim as_ints(result) == totals_of(as_ints(volumes), groups, group_count, groups.size)

  var totals = List<Volume>.filled(group_count, 0)
  for id, group in groups { totals[group] += volumes[id] }

  totals
}

// Commitments have no links, and outlets lead straight to the sink. Equipment that runs between the
// same two nodes shares one link, which includes all of a junction's wells, and all of its outlets.
// `link_of` has each piece of equipment's link.
pub type SearchNetwork { pub readonly field: read Field, graph: Network, link_of: List<Size> }
  claim is_search_layout(@field, @graph.links, @link_of)

pub fn SearchNetwork.new(field: Field) -> SearchNetwork {
  claim result.field == field

  var ids = Map<Link, Size>(), link_of = List<Size>()
  for at, item in field.equipment {
    invariant link_of.size == at
    invariant every earlier, id in link_of {
      id < ids.size
        and stands_for(field, ids.entry_list()[id].key, field.equipment[earlier].connection, sink)
    }

    invariant every id, entry in ids.entry_list() { entry.value == id }

    next_id = ids.size
    link_of.push(ids.get_or_insert(link_for(field, item.connection, outlet_end: sink), next_id))
  }

  SearchNetwork { field, graph: Network(shared_node_count(field), ids.keys()), link_of }
}

// The most promised gas that can be delivered, and the most gas of any kind.
pub data Totals { served: Int, total: Int }

pub spec fn Totals.are_right_for(self, field: Field, day: Int, is_running: [Bool]) -> Bool {
  @served == deliverable(field, day, is_running, :promised)
    and @total == deliverable(field, day, is_running, :all)
}

pub fn SearchNetwork.totals(self, capacities: Capacities, jobs: [JobId]) -> Totals {
  claim every day: Int {
    if capacities.describe(@field, day) { result.are_right_for(@field, day, marked(@field, jobs)) }
  }

  out = jobs.flat_map(job => @field.jobs[job].equipment)
  for_promised = available(capacities.for_promised, out)
  var flow = Flow(@graph, add_up(for_promised, @link_of, @graph.links.size))
  served = @fill(edit flow, proof_only(as_ints(for_promised)))

  for_all = available(capacities.for_all, out)
  wider = add_up(for_all, @link_of, @graph.links.size)
  for id, capacity in wider {
    invariant flow.network.links == @graph.links
    invariant every done in 0..id { flow.capacities[done] == wider[done] }

    flow.widen(id, capacity)
  }

  prove flow.capacities == wider
  total = @fill(edit flow, proof_only(as_ints(for_all)))

  prove every day: Int {
    if capacities.describe(@field, day) {
      Totals { served, total }.are_right_for(@field, day, marked(@field, jobs))
    }
  } by {
    spec limits = limits_on(@field, day, marked(@field, jobs))
    prove every id in 0..@field.equipment.size {
      out.has(id) == takes_out(@field, marked(@field, jobs), id)
    }

    prove limits.promises == limits_on(@field, day, []).promises
    prove as_ints(for_all) == limits.capacities
    prove as_ints(for_promised) == cut_to_promises(@field, limits)
    throughput_is_most_gas(@field, limits, total)
    cut_throughput_is_most_promised_gas(@field, limits, served)
  }

  Totals { served, total }
}

// Returns how much the flow delivers once it's full.
fn SearchNetwork.fill(self, edit flow: Flow, capacities: ProofOnly<List<Int>>) -> Int {
  proved require @holds(flow, capacities)
  claim flow.network.links == @graph.links and is_throughput(@field, capacities, result)

  is_downstream = flow.fill(takes_detours: true)
  proof a_full_flow_is_the_throughput(self, flow, capacities, is_downstream)
  flow.total()
}
