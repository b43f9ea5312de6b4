part of routing

spec fn Limits.all_full(self) -> Routing { Routing { carried: @capacities, served: @promises } }

spec fn most_gas_up_to(field: Field, limits: Limits, goal: Goal, ceiling: Int) -> Int {
  claim result >= 0
  claim result == 0 or can_deliver(field, limits, goal, result)
  claim every routing: Routing {
    if routing.is_possible(field, limits) and routing.gas_for(field, goal) <= ceiling {
      routing.gas_for(field, goal) <= result
    }
  }

  if ceiling <= 0 { return 0 }
  if can_deliver(field, limits, goal, ceiling) { return ceiling }
  most_gas_up_to(field, limits, goal, ceiling - 1)
}

proof fn limits_are_a_ceiling(field: Field, limits: Limits, goal: Goal, routing: Routing) {
  require routing.is_within(field, limits)
  claim routing.gas_for(field, goal) <= limits.all_full().gas_for(field, goal)
}
