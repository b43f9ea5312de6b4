// Flow through a network of numbered nodes, from one source to one sink.
//
// The graph library's max_flow always starts from nothing. Here a flow can be widened and filled
// again, which is how promised gas gets its room before any other.

part proofs/flow

pub const source = 0
pub const sink = 1

pub type Volume = Int where it >= 0

// A two-way link may carry a negative amount, which goes from `to` to `from`.
pub data Link { from: Size, to: Size, is_two_way: Bool = false } where from != to

fn Link.touches(self, node: Int) -> Bool { @from == node or @to == node }

fn Link.other_end(self, node: Int) -> Size {
  if node == @from { @to } else { @from }
}

spec fn is_in(is_inside: [Bool], node: Size) -> Bool { node < is_inside.size and is_inside[node] }

// The outside node that the link could take gas to, from one that's inside.
pub spec fn Link.exit_from(self, is_inside: [Bool]) -> Size? {
  if is_in(is_inside, @from) and not is_in(is_inside, @to) { return @to }
  if @is_two_way and is_in(is_inside, @to) and not is_in(is_inside, @from) { return @from }
  none
}

pub fn Link.can_leave(self, is_inside: [Bool]) -> Bool {
  claim result == (@exit_from(is_inside) is not none)

  is_inside[@from] != is_inside[@to] and (is_inside[@from] or @is_two_way)
}

// How much more the link can carry away from one of its ends.
fn Link.room(self, node: Int, capacity: Volume, amount: Int) -> Int {
  if node == @from { capacity - amount } else if @is_two_way { capacity + amount } else { amount }
}

pub type Network { pub readonly links: List<Link>, links_at: List<List<Size>> }
  claim @links_at.size > sink
  claim every link in @links { link.from < @links_at.size and link.to < @links_at.size }
  claim every id, link in @links { @links_at[link.from].has(id) and @links_at[link.to].has(id) }
  claim every node, ids in @links_at {
    every id in ids { id < @links.size and @links[id].touches(node) }
  }

pub fn Network.new(node_count: Size, take links: List<Link>) -> Network {
  require node_count > sink
  require links.all(link => link.from < node_count and link.to < node_count)
  claim result.links == old links

  var links_at = List.filled(node_count, List<Size>())
  for id, link in links {
    links_at[link.from].push(id)
    links_at[link.to].push(id)
  }

  Network { links, links_at }
}

pub fn Network.node_count(self) -> Size { @links_at.size }

// The reached nodes include the source, and all that leads out of them leads to an avoided node.
pub spec fn stops_only_at(links: [Link], is_reached: [Bool], is_avoided: [Bool]) -> Bool {
  is_reached.size == is_avoided.size
    and is_in(is_reached, source)
    and (every node, mark in is_reached { not (mark and is_avoided[node]) })
    and every link in links {
      if link.exit_from(is_reached) is some(node) { is_in(is_avoided, node) }
    }
}

pub spec data Nodes { is_inside: List<Bool> }

pub spec fn Nodes.has_all(self, is_marked: [Bool]) -> Bool {
  every node, mark in is_marked {
    if mark { node < @is_inside.size and @is_inside[node] }
  }
}

pub spec fn Link.is_among(self, is_inside: [Bool]) -> Bool {
  is_in(is_inside, @from) and is_in(is_inside, @to)
}

// Following just the links between the marked nodes leads from the source to all of them.
pub spec fn is_all_reached(links: [Link], is_marked: [Bool]) -> Bool {
  every nodes: Nodes {
    if is_in(nodes.is_inside, source) and every link in links {
      if link.is_among(is_marked) { link.exit_from(nodes.is_inside) is none }
    } {
      nodes.has_all(is_marked)
    }
  }
}

// Whether links lead from the source to each node, whatever their capacities, and without entering
// any of the avoided nodes.
pub fn Network.reach(self, is_avoided: [Bool]) -> List<Bool> {
  require is_avoided.size == @links_at.size and not is_avoided[source]
  claim stops_only_at(@links, result, is_avoided) and is_all_reached(@links, result)

  var is_reached = List.filled(@links_at.size, false), pending: List<Size> = [source]
  is_reached[source] = true
  while pending.pop() is some(node) {
    invariant every link in @links {
      if link.exit_from(is_reached) is some(end) {
        is_in(is_avoided, end) or pending.has(link.other_end(end))
      }
    }

    for at, id in @links_at[node] {
      invariant is_all_reached(@links, is_reached) and is_in(is_reached, node)
      invariant every other, exit in @links {
        if exit.exit_from(is_reached) is some(end) {
          is_in(is_avoided, end)
            or pending.has(exit.other_end(end))
            or (exit.other_end(end) == node and @links_at[node][at..].has(other))
        }
      }

      link = @links[id]
      next = link.other_end(node)
      if (node == link.from or link.is_two_way) and not is_avoided[next] and not is_reached[next] {
        is_reached[next] = true
        pending.push(next)
      }
    }
  }

  is_reached
}

// What the first `count` links bring to a node, less what they take from it.
pub spec fn net_inflow(links: [Link], amounts: [Int], node: Int, count: Int) -> Int {
  if count <= 0 or count > links.size or count > amounts.size { return 0 }
  link = links[count - 1]
  brought = if link.to == node { amounts[count - 1] } else { 0 }
  taken = if link.from == node { amounts[count - 1] } else { 0 }
  net_inflow(links, amounts, node, count - 1) + brought - taken
}

pub spec fn is_balanced(links: [Link], amounts: [Int]) -> Bool {
  every node: Int {
    if node != source and node != sink { net_inflow(links, amounts, node, links.size) == 0 }
  }
}

spec fn Link.least(self, capacity: Int) -> Int {
  if @is_two_way { -capacity } else { 0 }
}

pub spec fn is_within_capacity(links: [Link], capacities: [Volume], amounts: [Int]) -> Bool {
  capacities.size == links.size
    and amounts.size == links.size
    and every id, link in links { link.least(capacities[id]) <= amounts[id] <= capacities[id] }
}

pub spec fn delivered(links: [Link], amounts: [Int]) -> Int {
  net_inflow(links, amounts, sink, links.size)
}

// No link into the sink carries less than it did.
pub spec fn keeps_deliveries(links: [Link], before: [Int], after: [Int]) -> Bool {
  before.size == links.size and after.size == links.size and every id, link in links {
    if link.to == sink { after[id] >= before[id] }
  }
}

// The marked nodes include the sink and not the source, and no link can carry more into them.
pub spec fn is_bottleneck(
  links: [Link],
  capacities: [Volume],
  amounts: [Int],
  is_downstream: [Bool],
) -> Bool {
  is_downstream.size > sink
    and is_downstream[sink]
    and not is_downstream[source]
    and every id, link in links {
      link.from < is_downstream.size
        and link.to < is_downstream.size
        and if is_downstream[link.from] != is_downstream[link.to] {
          amounts[id]
            == if is_downstream[link.to] { capacities[id] } else { link.least(capacities[id]) }
        }
    }
}

// A capacity and an amount for each of the network's links.
pub type Flow {
  pub readonly network: read Network,
  pub readonly capacities: List<Volume>,
  pub readonly amounts: List<Int>,
}
  claim is_within_capacity(@network.links, @capacities, @amounts)
  claim is_balanced(@network.links, @amounts)

// Returns the flow in which nothing moves yet.
pub fn Flow.new(network: Network, take capacities: List<Volume>) -> Flow {
  require capacities.size == network.links.size

  Flow { network, capacities, amounts: List.filled(network.links.size, 0) }
}

pub fn Flow.widen(edit self, id: Size, capacity: Volume) {
  require id < @capacities.size, capacity >= @capacities[id]

  @capacities[id] = capacity
}

// How much reaches the sink.
pub fn Flow.total(self) -> Int {
  claim result == delivered(@network.links, @amounts)

  var total = 0
  for id, link in @network.links {
    if link.to == sink { total += @amounts[id] }
    if link.from == sink { total -= @amounts[id] }
  }

  total
}

// Sends as much more as will go. That may reroute gas, but takes none from a link into the sink.
//
// Returns whether each node could still pass more to the sink. The links into those nodes from the
// others are the bottleneck that's nearest to the sink.
//
// With `takes_detours`, it needs far fewer searches if many small links fill up one after another.
// It sends as much either way, but may send it by other routes. The search only uses the total, so
// it takes them. The report doesn't, since `--flows` prints the routes, and those would change. It
// only routes each day twice, so it has little time to save.
pub fn Flow.fill(edit self, takes_detours: Bool = false) -> List<Bool> {
  claim @capacities == old @capacities and @network.links == old @network.links
  claim keeps_deliveries(@network.links, old @amounts, @amounts)
  claim is_bottleneck(@network.links, @capacities, @amounts, result)

  // No other way of routing the gas delivers more.
  claim every other: [Int] {
    if is_within_capacity(@network.links, @capacities, other)
        and is_balanced(@network.links, other) {
      delivered(@network.links, other) <= delivered(@network.links, @amounts)
    }
  } by {
    nothing_beats_a_bottleneck(@network.links, @capacities, @amounts, other, result)
  }

  loop {
    var routes = @find_routes()
    inlets = @network.links_at[source]
    if not inlets.any(id => @can_send(id, routes)) { return routes.map(route => route is not none) }

    // A field has many wells and few junctions, so one search serves all of the source's links.
    for id in inlets {
      if @can_send(id, routes) { @send(id, routes) }
    }

    if takes_detours { @send_by_detours(edit routes) }
  }
}

// Goes on sending around the links that have filled, by other routes that are just as short. This
// is the blocking flow of Dinic's algorithm.
fn Flow.send_by_detours(edit self, edit routes: List<Route?>) {
  proved require leads_to_sink(@network.links, routes)
  claim @capacities == old @capacities and @network.links == old @network.links
  claim keeps_deliveries(@network.links, old @amounts, @amounts)

  var tried = List<Size>.filled(routes.size, 0)
  for id in @network.links_at[source] {
    start = @network.links[id].other_end(source)
    while @can_send(id, routes) and @find_detour(start, edit routes, edit tried) {
      @send(id, routes)
    }
  }
}

// Changes routes so that the one from `start` has room, or returns false. `tried` counts each
// node's links that are known to be no use, and a node that has no others is a dead end.
fn Flow.find_detour(self, start: Size, edit routes: List<Route?>, edit tried: List<Size>) -> Bool {
  proved require leads_to_sink(@network.links, routes)
  claim leads_to_sink(@network.links, routes)

  var node = start, behind = List<Size>()
  while node != sink {
    length = (routes[node] else panic("a route leads to the sink")).length
    id = @network.links_at[node].get(tried[node]) else {
      node = behind.pop() else return false
      continue
    }

    next = @network.links[id].other_end(node)
    is_nearer = routes[next] is some(onward) and onward.length == length - 1
    if is_nearer and tried[next] < @network.links_at[next].size and @room(id, node) > 0 {
      routes[node] = Route { first_link: id, length }
      behind.push(node)
      node = next
    } else {
      tried[node] += 1
    }
  }

  true
}

fn Flow.can_send(self, inlet: Size, routes: [Route?]) -> Bool {
  @room(inlet, source) > 0 and routes[@network.links[inlet].other_end(source)] is not none
}

fn Flow.room(self, id: Size, node: Size) -> Int {
  @network.links[id].room(node, @capacities[id], @amounts[id])
}

// A node's way to the sink, which is `length` links long. The sink's own has no first link.
data Route { first_link: Size, length: Size }

spec fn has_length(routes: [Route?], node: Int, length: Int) -> Bool {
  0 <= node < routes.size and routes[node] is some(route) and route.length == length
}

// Each route's first link ends one step nearer to the sink, so no route uses a link twice.
spec fn leads_to_sink(links: [Link], routes: [Route?]) -> Bool {
  has_length(routes, sink, 0) and routes[source] is none and every node, found in routes {
    if node != sink and found is some(route) {
      route.first_link < links.size
        and links[route.first_link].touches(node)
        and has_length(routes, links[route.first_link].other_end(node), route.length - 1)
    }
  }
}

// If the link has room toward `node`, its other end has a route, or is the source.
spec fn Flow.is_followed(self, id: Size, node: Int, routes: [Route?]) -> Bool {
  link = @network.links.get(id) else return false
  neighbor = if node == link.from { link.to } else { link.from }
  neighbor == source
    or (neighbor < routes.size and routes[neighbor] is not none)
    or @amounts[id] == if node == link.to { @capacities[id] } else { link.least(@capacities[id]) }
}

// Finds each node's shortest route to the sink over links with room, never through the source.
fn Flow.find_routes(self) -> List<Route?> {
  claim result.size == @network.links_at.size and leads_to_sink(@network.links, result)
  claim every node, route in result {
    if route is not none {
      every id in @network.links_at[node] { @is_followed(id, node, result) }
    }
  }

  var routes = List<Route?>.filled(@network.links_at.size, none)
  routes[sink] = Route { first_link: 0, length: 0 }
  var queue: List<(Size, Size)> = [(sink, 0)], done = 0
  while done < queue.size {
    (node, length) = queue[done]
    for at, id in @network.links_at[node] {
      invariant are_routed(queue, routes)
      invariant @are_searched(queue, done, routes)
      invariant every seen in @network.links_at[node][..at] { @is_followed(seen, node, routes) }

      neighbor = @network.links[id].other_end(node)
      if neighbor != source and routes[neighbor] is none and @room(id, neighbor) > 0 {
        routes[neighbor] = Route { first_link: id, length: length + 1 }
        queue.push((neighbor, length + 1))
      }
    }

    done += 1
  }

  routes
}

// Sends all that fits through one of the source's links, and on by the route from its other end.
fn Flow.send(edit self, inlet: Size, routes: [Route?]) {
  proved require leads_to_sink(@network.links, routes)
  proved require inlet < @network.links.size and @network.links[inlet].touches(source)
  claim keeps_deliveries(@network.links, old @amounts, @amounts)

  start = @network.links[inlet].other_end(source)
  amount = @room_on_route(start, routes, @room(inlet, source))
  if amount == 0 { return }

  carry(@network.links, edit @amounts, inlet, source, amount)
  var node = start
  while node != sink {
    invariant is_waiting_at(@network.links, @amounts, node, amount)
    invariant fits_route(@network.links, @capacities, old @amounts, routes, node, amount)
    invariant every id, link in @network.links {
      if is_ahead(routes, link.from, node) and is_ahead(routes, link.to, node) {
        @amounts[id] == (old @amounts)[id]
      }
    }

    route = routes[node] else panic("a route leads to the sink")
    carry(@network.links, edit @amounts, route.first_link, node, amount)
    node = @network.links[route.first_link].other_end(node)
  }
}

// How much of `wanted` fits through every link from `start` to the sink.
fn Flow.room_on_route(self, start: Size, routes: [Route?], wanted: Volume) -> Volume {
  proved require leads_to_sink(@network.links, routes)
  claim result <= wanted
  claim fits_route(@network.links, @capacities, @amounts, routes, start, result)

  var node = start, amount = wanted
  while node != sink {
    invariant every less: Int {
      if less <= amount and fits_route(@network.links, @capacities, @amounts, routes, node, less) {
        fits_route(@network.links, @capacities, @amounts, routes, start, less)
      }
    }

    route = routes[node] else panic("a route leads to the sink")
    amount = min(amount, @room(route.first_link, node))
    node = @network.links[route.first_link].other_end(node)
  }

  amount
}

// Moves an amount across a link, away from `node`.
fn carry(links: [Link], edit amounts: List<Int>, id: Size, node: Size, amount: Volume) {
  proved require id < links.size and amounts.size == links.size and links[id].touches(node)
  claim amounts == (old amounts).with_item_at(id, amounts[id])
  claim amounts[id] == (old amounts)[id] + if node == links[id].from { amount } else { -amount }
  claim if is_waiting_at(links, old amounts, node, amount) {
    is_waiting_at(links, amounts, links[id].other_end(node), amount)
  }

  amounts[id] += if node == links[id].from { amount } else { -amount }
}
