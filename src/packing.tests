import ./samples { add_job, field_of }

test "three crews are packed with no day to spare" {
  var field = field_of([(:well(0), 5)]), rng = random.new(each(0..5))
  field.day_count = 120
  for crew in 0..3 {
    var day = 0
    while day < field.day_count {
      days = min(rng.between(1, 7), field.day_count - day)
      start = max(day - rng.below(30), 0)
      day += days
      add_job(edit field, 0, days, crew, start, min(day + rng.below(30), field.day_count))
    }
  }

  rng.shuffle(edit field.jobs)
  draft = pack(field, 1_000) else panic("the jobs were cut from a full calendar")
  expect draft.finish().starts.size == field.jobs.size
}
