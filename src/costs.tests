import ./model
import ./samples { add_job, field_of, random_workload }

test "what each job adds comes to the model's cost, and is never a gain" (seed: Int) {
  field = random_workload(seed, 5)
  starts = field.jobs.map(job => job.last_start())
  var costs = Costs(field, each(default_max_words, 40))  // The second forgets its answers partway.
  var running = List.filled(field.day_count, List<JobId>()), all_added = List<Cost>()
  for id, job in field.jobs {
    run = job.run_from(starts[id])
    added = costs.added_by(id, run, running)
    expect added.all(cost => cost.shortfall >= 0 and cost.lost >= 0)
    all_added.extend(added)

    for day in run.start..run.end { running[day].push(id) }
    expect costs.added_by(id, run, running) == added
  }

  total = Cost.total(all_added)
  expect (total.shortfall, total.lost) == model.cost(field, starts)
}

test "pricing a crowded shutdown in many ways keeps less than 100 MB of job ids" {
  var field = field_of([(:well(0), 10), (:outlet(0), 99)])
  for _ in 0..1_200 { add_job(edit field, 0, days: 1, crew: 0) }
  jobs = field.job_ids()
  var costs = Costs(field)
  for first in 0..120 {
    for end in 1_080..1_200 {
      expect costs.of_day(0, jobs[first..end]) == Cost { lost: 10 }
    }
  }

  expect 8 * costs.periods[0].known.map((ids, _) => ids.size).sum() < 100_000_000
}
