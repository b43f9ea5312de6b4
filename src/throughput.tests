import ./model
import ./samples { field_of, random_workload }

test "wells at one junction share a link, as do outlets, and commitments have none" {
  field = field_of(
    [(:well(0), 30), (:well(0), 40), (:pipe(0, 1, false), 60), (:outlet(1), 9), (:outlet(1), 99)],
    [(3, 5), (4, 20), (3, 5)],
  )
  network = SearchNetwork(field)
  expect network.link_of == [0, 0, 1, 2, 2]

  // One outlet's spare room is no use to another's customers.
  expect network.totals(Capacities.on(field, 0), []) == Totals { served: 29, total: 60 }
}

test "the totals match the model's, with each piece of equipment twinned or not" (
  seed: Int,
  is_twinned: Bool,
) {
  var field = random_workload(seed, 2)
  if is_twinned { field.equipment.append(copy field.equipment) }
  day = each(0, field.day_count - 1)
  conditions = field.conditions(day)
  out = field.jobs.flat_map(job => job.equipment)
  expect SearchNetwork(field).totals(Capacities.on(field, day), field.job_ids()) == Totals {
    served: model.most_promised_gas(field, conditions, out, field.commitments.size),
    total: model.deliverable(field, conditions, out),
  }
}
