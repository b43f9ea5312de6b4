part of flow

proof fn stillness_balances(links: [Link], amounts: [Int], count: Int) {
  require every amount in amounts { amount == 0 }
  claim every node: Int { net_inflow(links, amounts, node, count) == 0 }

  if count > 0 { stillness_balances(links, amounts, count - 1) }
}

// Changing one link's amount moves the difference from one of its ends to the other.
proof fn one_link_changes(links: [Link], before: [Int], after: [Int], id: Int, count: Int) {
  require before.size == links.size and 0 <= id < links.size and count <= links.size
  require after.size == links.size and after == before.with_item_at(id, after[id])

  spec change = if id < count { after[id] - before[id] } else { 0 }
  claim every node: Int {
    net_inflow(links, after, node, count) - net_inflow(links, before, node, count)
      == if node == links[id].to { change } else if node == links[id].from { -change } else { 0 }
  }

  if count > 0 { one_link_changes(links, before, after, id, count - 1) }
}

spec fn are_routed(queue: [(Size, Size)], routes: [Route?]) -> Bool {
  every entry in queue { has_length(routes, entry.0, entry.1) }
}

// Every junction balances, except that an amount has reached `at` and hasn't yet left it.
spec fn is_waiting_at(links: [Link], amounts: [Int], at: Int, amount: Int) -> Bool {
  every node: Int {
    if node != source and node != sink {
      net_inflow(links, amounts, node, links.size) == if node == at { amount } else { 0 }
    }
  }
}

// Whether `node` is at least as near to the sink as `other` is.
spec fn is_ahead(routes: [Route?], node: Size, other: Size) -> Bool {
  node < routes.size
    and other < routes.size
    and routes[node] is some(near)
    and routes[other] is some(far)
    and near.length <= far.length
}

spec fn exact_room(link: Link, node: Int, capacity: Int, amount: Int) -> Int {
  if node == link.from {
    capacity - amount
  } else if link.is_two_way {
    capacity + amount
  } else {
    amount
  }
}

// Whether every link from `node` to the sink has room for the amount.
spec fn fits_route(
  links: [Link],
  capacities: [Volume],
  amounts: [Int],
  routes: [Route?],
  node: Size,
  amount: Int,
) -> Bool {
  decreases if node < routes.size and routes[node] is some(found) { found.length } else { 0 }

  if node == sink { return true }
  if node >= routes.size { return false }
  route = routes[node] else return false
  id = route.first_link
  id < links.size
    and id < capacities.size
    and id < amounts.size
    and amount <= exact_room(links[id], node, capacities[id], amounts[id])
    and has_length(routes, links[id].other_end(node), route.length - 1)
    and fits_route(links, capacities, amounts, routes, links[id].other_end(node), amount)
}
