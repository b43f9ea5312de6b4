// Adding up the members of groups, and sharing each group's total out again.
part of throughput

spec fn as_ints(volumes: [Volume]) -> [Int] { volumes.map(volume => Int(volume)) }

// The total of a group's members among the first `count`.
spec fn total_of(amounts: [Int], groups: [Size], group: Int, count: Int) -> Int {
  if count <= 0 or count > amounts.size or count > groups.size { return 0 }
  own = if groups[count - 1] == group { amounts[count - 1] } else { 0 }
  total_of(amounts, groups, group, count - 1) + own
}

spec fn totals_of(amounts: [Int], groups: [Size], group_count: Int, count: Int) -> [Int] {
  range_list(0, group_count).map(group => total_of(amounts, groups, group, count))
}

spec fn within(amount: Int, limit: Int) -> Int { max(min(amount, limit), -limit) }

// Each member in turn takes all that it can of what's left of its group's total.
spec fn shares(totals: [Int], limits: [Int], groups: [Size]) -> [Int] {
  range_list(0, limits.size).map(id => share(totals, limits, groups, id))
}

spec fn share(totals: [Int], limits: [Int], groups: [Size], id: Int) -> Int {
  group = groups.get(id) else return 0
  total = totals.get(group) else 0
  within(total - within(total, total_of(limits, groups, group, id)), limits.get(id) else 0)
}

proof fn shares_add_up(totals: [Int], limits: [Int], groups: [Size], group: Int, count: Int) {
  require 0 <= count <= limits.size == groups.size and 0 <= group < totals.size
  require every limit in limits { limit >= 0 }
  claim total_of(limits, groups, group, count) >= 0
  claim total_of(shares(totals, limits, groups), groups, group, count)
    == within(totals[group], total_of(limits, groups, group, count))

  if count > 0 { shares_add_up(totals, limits, groups, group, count - 1) }
}
