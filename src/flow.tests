fn one_way(nodes: Size, ends: [(Size, Size)]) -> Network {
  Network(nodes, ends.map(((from, to)) => Link { from, to }))
}

test "the narrowest link of a chain is its bottleneck" {
  network = one_way(4, [(source, 2), (2, 3), (3, sink)])
  var flow = Flow(network, [9, 4, 7])
  expect flow.fill() == [false, true, false, true]
  expect flow.amounts == [4, 4, 4] and flow.total() == 4
}

test "widening a link reroutes gas, and takes none from a link into the sink" {
  // Node 2 can feed either customer, and node 3 only the first.
  network = one_way(6, [(source, 2), (source, 3), (2, 4), (2, 5), (3, 4), (4, sink), (5, sink)])
  var flow = Flow(network, [5, 3, 9, 9, 9, 5, 0])
  _ = flow.fill()
  expect flow.amounts == [5, 0, 5, 0, 0, 5, 0]

  flow.widen(6, 9)
  _ = flow.fill()
  expect flow.amounts == [5, 3, 2, 3, 3, 5, 3]
}

test "only a two-way link carries gas backward" {
  is_two_way = each(false, true)
  network = Network(4, [
    Link { from: source, to: 2 },
    Link { from: 3, to: 2, is_two_way },
    Link { from: 3, to: sink },
  ])
  var flow = Flow(network, [9, 4, 7])
  _ = flow.fill()
  expect flow.amounts == if is_two_way { [4, -4, 4] } else { [0, 0, 0] }
}

const node_count = 6
type Node = Int where 0 <= it < node_count
data Drawn { from: Node, to: Node, is_two_way: Bool, capacity: u8 }

// The most that the links can carry into a set of nodes.
fn capacity_into(links: [Drawn], is_inside: fn(Int) -> Bool) -> Int {
  links.sum(link => {
    enters = is_inside(link.to) and not is_inside(link.from)
    leaves = is_inside(link.from) and not is_inside(link.to)
    if enters or (leaves and link.is_two_way) { Int(link.capacity) } else { 0 }
  })
}

test "a filled flow is as large as the narrowest of all cuts" (drawn: [Drawn; 12]) {
  links = drawn.filter(link => link.from != link.to)
  network = Network(node_count, links.map(link => Link {
    from: link.from,
    to: link.to,
    is_two_way: link.is_two_way,
  }))

  var flow = Flow(network, links.map(link => Volume(link.capacity)))
  is_downstream = flow.fill(takes_detours: each(false, true))

  // Each number's bits are a set of nodes that has the sink and not the source.
  cuts = List.filled_by(1 << (node_count - 2), others => others * 4 + 2)
  narrowest = cuts.map(bits => capacity_into(links, node => ((bits >> node) & 1) == 1)).min()
  expect flow.total() == narrowest
  expect flow.total() == capacity_into(links, node => is_downstream[node])
}

test "with detours, one search fills every spur" {
  var ends: List<(Size, Size)> = [(source, 2)]
  for spur in 3..23 { ends.extend([(2, spur), (spur, sink)]) }
  network = one_way(23, ends)
  var flow = Flow(network, [99] + List<Volume>.filled(40, 2))
  var routes = flow.find_routes()
  flow.send_by_detours(edit routes)
  expect flow.total() == 40
}
