part of flow

// The queue holds just the nodes that have routes, each with its route's length.
spec fn are_routed(queue: [(Size, Size)], routes: [Route?]) -> Bool {
  every entry in queue { has_length(routes, entry.0, entry.1) } and every node, route in routes {
    if route is not none {
      any entry in queue { entry.0 == node }
    }
  }
}

spec fn Flow.are_searched(self, queue: [(Size, Size)], done: Int, routes: [Route?]) -> Bool {
  every at, entry in queue {
    if at < done and entry.0 < @network.links_at.size {
      every id in @network.links_at[entry.0] { @is_followed(id, entry.0, routes) }
    }
  }
}

// Every junction balances, except that an amount has reached `at` and hasn't yet left it.
spec fn is_waiting_at(links: [Link], amounts: [Int], at: Int, amount: Int) -> Bool {
  every node: Int {
    if node != source and node != sink {
      net_inflow(links, amounts, node, links.size) == if node == at { amount } else { 0 }
    }
  }
}

// Whether `node` is at least as near to the sink as `other` is.
spec fn is_ahead(routes: [Route?], node: Size, other: Size) -> Bool {
  node < routes.size
    and other < routes.size
    and routes[node] is some(near)
    and routes[other] is some(far)
    and near.length <= far.length
}

spec fn exact_room(link: Link, node: Int, capacity: Int, amount: Int) -> Int {
  if node == link.from {
    capacity - amount
  } else if link.is_two_way {
    capacity + amount
  } else {
    amount
  }
}

// Whether every link from `node` to the sink has room for the amount.
spec fn fits_route(
  links: [Link],
  capacities: [Volume],
  amounts: [Int],
  routes: [Route?],
  node: Size,
  amount: Int,
) -> Bool {
  decreases if node < routes.size and routes[node] is some(found) { found.length } else { 0 }

  if node == sink { return true }
  if node >= routes.size { return false }
  route = routes[node] else return false
  id = route.first_link
  id < links.size
    and id < capacities.size
    and id < amounts.size
    and amount <= exact_room(links[id], node, capacities[id], amounts[id])
    and has_length(routes, links[id].other_end(node), route.length - 1)
    and fits_route(links, capacities, amounts, routes, links[id].other_end(node), amount)
}

// What the first `count` links bring to the marked nodes among the first `nodes`.
spec fn net_inflow_to_all(
  links: [Link],
  amounts: [Int],
  is_marked: [Bool],
  nodes: Int,
  count: Int,
) -> Int {
  if nodes <= 0 or nodes > is_marked.size { return 0 }
  last = if is_marked[nodes - 1] { net_inflow(links, amounts, nodes - 1, count) } else { 0 }
  net_inflow_to_all(links, amounts, is_marked, nodes - 1, count) + last
}

// Counted by nodes, all that enters the sink's side of a cut ends up in the sink.
proof fn only_the_sink_keeps_gas(links: [Link], amounts: [Int], is_marked: [Bool], nodes: Int) {
  require is_balanced(links, amounts) and nodes <= is_marked.size
  require is_marked.size > sink and is_marked[sink] and not is_marked[source]
  claim net_inflow_to_all(links, amounts, is_marked, nodes, links.size)
    == if nodes > sink { delivered(links, amounts) } else { 0 }

  if nodes > 0 {
    only_the_sink_keeps_gas(links, amounts, is_marked, nodes - 1)
  }
}

// Gas may be left at a node, but it only comes from the source.
pub spec fn makes_no_gas(links: [Link], amounts: [Int]) -> Bool {
  every node: Int {
    if node != source and node != sink { net_inflow(links, amounts, node, links.size) >= 0 }
  }
}

proof fn the_sink_gets_no_more(links: [Link], amounts: [Int], is_marked: [Bool], nodes: Int) {
  require makes_no_gas(links, amounts) and nodes <= is_marked.size
  require is_marked.size > sink and is_marked[sink] and not is_marked[source]
  claim net_inflow_to_all(links, amounts, is_marked, nodes, links.size)
    >= if nodes > sink { delivered(links, amounts) } else { 0 }

  if nodes > 0 { the_sink_gets_no_more(links, amounts, is_marked, nodes - 1) }
}

// Counted by links, only those that cross the cut add anything.
proof fn one_more_link(links: [Link], amounts: [Int], is_marked: [Bool], nodes: Int, id: Int) {
  require amounts.size == links.size and 0 <= id < links.size and nodes <= is_marked.size

  spec brought = if links[id].to < nodes and is_marked[links[id].to] { amounts[id] } else { 0 }
  spec taken = if links[id].from < nodes and is_marked[links[id].from] { amounts[id] } else { 0 }
  claim net_inflow_to_all(links, amounts, is_marked, nodes, id + 1)
    == net_inflow_to_all(links, amounts, is_marked, nodes, id) + brought - taken

  if nodes > 0 { one_more_link(links, amounts, is_marked, nodes - 1, id) }
}

// What the first `count` links bring to the marked nodes from the others, less what they take back.
pub spec fn inflow_across(links: [Link], amounts: [Int], is_marked: [Bool], count: Int) -> Int {
  if count <= 0 or count > links.size or count > amounts.size { return 0 }
  link = links[count - 1]
  brought = if link.to < is_marked.size and is_marked[link.to] { amounts[count - 1] } else { 0 }
  taken = if link.from < is_marked.size and is_marked[link.from] { amounts[count - 1] } else { 0 }
  inflow_across(links, amounts, is_marked, count - 1) + brought - taken
}

proof fn both_counts_agree(links: [Link], amounts: [Int], is_marked: [Bool], count: Int) {
  require amounts.size == links.size and 0 <= count <= links.size
  claim net_inflow_to_all(links, amounts, is_marked, is_marked.size, count)
    == inflow_across(links, amounts, is_marked, count)

  if count > 0 {
    both_counts_agree(links, amounts, is_marked, count - 1)
    one_more_link(links, amounts, is_marked, is_marked.size, count - 1)
  }
}

pub proof fn all_that_is_delivered_crosses(links: [Link], amounts: [Int], is_marked: [Bool]) {
  require amounts.size == links.size and is_balanced(links, amounts)
  require is_marked.size > sink and is_marked[sink] and not is_marked[source]
  claim delivered(links, amounts) == inflow_across(links, amounts, is_marked, links.size)

  only_the_sink_keeps_gas(links, amounts, is_marked, is_marked.size)
  both_counts_agree(links, amounts, is_marked, links.size)
}

proof fn full_links_bring_most(
  links: [Link],
  capacities: [Volume],
  full: [Int],
  other: [Int],
  is_marked: [Bool],
  count: Int,
) {
  require is_within_capacity(links, capacities, other) and full.size == links.size
  require is_bottleneck(links, capacities, full, is_marked) and 0 <= count <= links.size
  claim inflow_across(links, other, is_marked, count)
    <= inflow_across(links, full, is_marked, count)

  if count > 0 {
    full_links_bring_most(links, capacities, full, other, is_marked, count - 1)
  }
}

pub proof fn nothing_beats_a_bottleneck(
  links: [Link],
  capacities: [Volume],
  full: [Int],
  other: [Int],
  is_marked: [Bool],
) {
  require is_within_capacity(links, capacities, full) and is_balanced(links, full)
  require is_within_capacity(links, capacities, other) and makes_no_gas(links, other)
  require is_bottleneck(links, capacities, full, is_marked)
  claim delivered(links, other) <= delivered(links, full)

  // The full flow delivers all that it carries across the cut, and the other no more than that.
  all_that_is_delivered_crosses(links, full, is_marked)
  the_sink_gets_no_more(links, other, is_marked, is_marked.size)
  both_counts_agree(links, other, is_marked, links.size)
  full_links_bring_most(links, capacities, full, other, is_marked, links.size)
}

// The amounts keep to every link's direction, but only to the capacities of the links that leave.
pub spec fn fits_exits(
  links: [Link],
  capacities: [Volume],
  amounts: [Int],
  is_inside: [Bool],
) -> Bool {
  capacities.size == links.size and amounts.size == links.size and every id, link in links {
    (link.is_two_way or amounts[id] >= 0)
      and if link.exit_from(is_inside) is not none {
        -capacities[id] <= amounts[id] <= capacities[id]
      }
  }
}

proof fn exits_bring_no_more(
  links: [Link],
  capacities: [Volume],
  full: [Int],
  other: [Int],
  is_upstream: [Bool],
  is_downstream: [Bool],
  count: Int,
) {
  require full.size == links.size and is_bottleneck(links, capacities, full, is_downstream)
  require stops_only_at(links, is_upstream, is_downstream)
  require fits_exits(links, capacities, other, is_upstream) and 0 <= count <= links.size
  claim inflow_across(links, other, is_upstream.map(mark => not mark), count)
    <= inflow_across(links, full, is_downstream, count)

  if count > 0 {
    exits_bring_no_more(links, capacities, full, other, is_upstream, is_downstream, count - 1)
  }
}

// The links of a bottleneck that the source can't reach make no difference.
pub proof fn only_the_exits_matter(
  links: [Link],
  capacities: [Volume],
  full: [Int],
  other: [Int],
  is_upstream: [Bool],
  is_downstream: [Bool],
) {
  require full.size == links.size and is_balanced(links, full)
  require is_bottleneck(links, capacities, full, is_downstream)
  require stops_only_at(links, is_upstream, is_downstream)
  require fits_exits(links, capacities, other, is_upstream) and makes_no_gas(links, other)
  claim delivered(links, other) <= delivered(links, full)

  spec is_beyond = is_upstream.map(mark => not mark)
  all_that_is_delivered_crosses(links, full, is_downstream)
  the_sink_gets_no_more(links, other, is_beyond, is_beyond.size)
  both_counts_agree(links, other, is_beyond, links.size)
  exits_bring_no_more(links, capacities, full, other, is_upstream, is_downstream, links.size)
}
