import ./samples { add_job, field_of }

test "gas that two outages idle is lost once" {
  var field =
    field_of([(:well(0), 30), (:well(0), 40), (:compressor(0, 1), 99), (:outlet(1), 99)], [(3, 35)])
  add_job(edit field, 2, days: 2, crew: 0)
  add_job(edit field, 0, days: 2, crew: 1)
  add_job(edit field, 0, days: 2, crew: 2)
  calendar = Calendar.of(field, [0, 1, 2]) else panic("that keeps the rules")
  days = each_day(calendar)
  expect days[..5].map(day => day.out) == [[2], [0, 2], [0], [0], []]
  expect days[..5].map(day => day.lost()) == [70, 70, 30, 30, 0]
  expect days[..5].map(day => day.shortfall()) == [35, 35, 0, 0, 0]
  expect each_job(calendar).map(job => (job.alone, job.extra)) == [(140, 110), (60, 0), (60, 30)]
}
