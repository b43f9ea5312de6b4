import ./backtracking
import ./calendar { Calendar }
import ./field { Connection, Crew, Field, Positive }
import ./flow { Volume }
import ./model
import ./samples { add_job, field_of, random_revision, random_workload }

fn shifted(field: Field, starts: [Int], rounds: Int = 300) -> List<Int> {
  var draft = Draft.of(field, starts)
  improve(edit draft, rounds)
  draft.finish().starts
}

fn first_fit(field: Field) -> List<Int>? {
  var draft = Draft(field)
  if backtracking.place_all(edit draft, field.job_ids(), 100_000) is :impossible(_) { return none }
  draft.finish().starts
}

test "six wells are serviced while their compressor is out" {
  var equipment: List<(Connection, Volume)> = [(:compressor(0, 1), 99), (:outlet(1), 99)]
  for _ in 0..6 { equipment.push((:well(0), 10)) }
  var field = field_of(equipment)
  add_job(edit field, 0, days: 6, crew: 0, start: 3)
  for well in 2..8 { add_job(edit field, well, days: 1, crew: 1) }
  expect model.cost(field, shifted(field, [4, 0, 1, 2, 3, 4, 5])) == (0, 6 * 60)
}

test "jobs that shelter each other move together" {
  var field = field_of([(:well(0), 10), (:compressor(0, 1), 99), (:outlet(1), 99)], [(2, 5)])
  field.commitments[0].days.end = 8
  add_job(edit field, 0, days: 1, crew: 0)
  add_job(edit field, 1, days: 1, crew: 1)
  expect model.cost(field, shifted(field, [0, 0], rounds: 0)) == (5, 10)
  expect model.cost(field, shifted(field, [0, 0])) == (0, 10)
}

test "a shutdown of twelve jobs moves off a promised day" {
  var field = field_of([(:well(0), 10), (:compressor(0, 1), 99), (:outlet(1), 99)], [(2, 5)])
  field.commitments[0].days.end = 1
  field.crews[0].jobs_at_once = 12
  for _ in 0..12 { add_job(edit field, 1, days: 1, crew: 0) }
  expect model.cost(field, shifted(field, List.filled(12, 0))) == (0, 10)
}

test "a promise is kept even though overlapping would lose less gas" {
  // While the big outlet is out, the first well's job loses only the 1 that it leaves the buyer
  // short.
  var field =
    field_of([(:well(0), 100), (:well(0), 9), (:outlet(0), 200), (:outlet(0), 10)], [(3, 10)])
  add_job(edit field, 2, days: 1, crew: 0)
  add_job(edit field, 0, days: 1, crew: 1)
  field.jobs[0].window.end = 1
  field.commitments[0].days.end = 1
  expect model.cost(field, [0, 0]) == (1, 100)
  expect model.cost(field, shifted(field, [0, 0])) == (0, 199)
}

test "shifting never costs more, and leaves no job that's cheaper elsewhere" (seed: Int) {
  field = random_workload(seed, 5)
  before = first_fit(field) else return
  after = shifted(field, before, rounds: 10)
  cost = model.cost(field, after)
  expect cost <= model.cost(field, before)
  for job in 0..after.size {
    for day in 0..field.day_count {
      var moved = copy after
      moved[job] = day
      if Calendar.of(field, moved) is not none { expect cost <= model.cost(field, moved) }
    }
  }
}

test "a job gets the earliest of the starts that cost the same" (seed: Int) {
  field = random_workload(seed, 5)
  after = shifted(field, first_fit(field) else return, rounds: 10)
  cost = model.cost(field, after)
  for job, start in after {
    for day in 0..start {
      var moved = copy after
      moved[job] = day
      if Calendar.of(field, moved) is not none { expect cost < model.cost(field, moved) }
    }
  }
}

test "the order of the commitments doesn't affect the calendar" (seed: Int) {
  field = random_workload(seed, 5)
  reordered = Field { ..field, commitments: field.commitments.reversed() }
  before = first_fit(field) else return
  expect first_fit(reordered) == before
  expect shifted(reordered, before, rounds: 10) == shifted(field, before, rounds: 10)
}

test "there may be no jobs, or a job that only occupies its crew" {
  var field = field_of([(:well(0), 10), (:outlet(0), 99)], [(1, 5)])
  expect shifted(field, []) == []

  add_job(edit field, 0, days: 2, crew: 0)
  add_job(edit field, 0, days: 3, crew: 0)
  field.jobs[0].equipment.clear()
  field.commitments[0].days.start = 3
  expect shifted(field, [0, 2]) == [3, 0]
}

// The search doesn't promise the best calendar, so this measures it on a fixed set of fields.
test "finds the best calendar there is for 60 small fields" {
  set_time_limit(120s)
  for seed in 0..60 {
    field = random_workload(seed, 4)
    before = first_fit(field) else continue
    best = model.all_calendars(field).map(starts => model.cost(field, starts)).min()
    expect model.cost(field, shifted(field, before)) == best
  }
}

// Up to 20 crews each have `length` days of work on a single line, where any job stops all the gas.
fn shutdown(edit rng: random.Rng, length: Positive) -> Field {
  var field = field_of([(:well(0), 10), (:compressor(0, 1), 99), (:outlet(1), 99)], [(2, 5)])
  field.day_count = 40
  field.crews =
    List.filled_by(rng.between(1, 20), id => Crew { name: "Crew {id}", jobs_at_once: 1, away: [] })
  for crew in 0..field.crews.size {
    var left = Int(length)
    while left > 0 {
      days = min(rng.between(1, length), left)
      add_job(edit field, rng.below(3), days, crew, end: field.day_count)
      left -= days
    }
  }

  field
}

// These fields are too large to try every calendar, so each is built around its best one.
test "a shutdown of any size finds the days when its customer takes nothing" {
  set_time_limit(120s)
  var rng = random.new(each(0..30))
  length = rng.between(1, 5)
  var field = shutdown(edit rng, length)
  pause = rng.between(5, 30)
  field.commitments.push(field.commitments[0])
  field.commitments[0].days = Days { start: 0, end: pause }
  field.commitments[1].days = Days { start: pause + length, end: field.day_count }
  before = first_fit(field) else panic("the crews have time")
  expect model.cost(field, shifted(field, before, rounds: 2_000)) == (0, 10 * length)
}

test "a shutdown of any size finds the season when it loses least" {
  set_time_limit(120s)
  var rng = random.new(each(0..30))
  length = rng.between(1, 5)
  var field = shutdown(edit rng, length)
  field.equipment[0].capacity.seasonal.push((samples.summer(), 8))
  before = first_fit(field) else panic("the crews have time")
  expect model.cost(field, shifted(field, before, rounds: 2_000)) == (0, 8 * length)
}

test "a revised job has its best start, and then the nearest, and then the earlier" (seed: Int) {
  field = random_revision(seed, 5)
  before = first_fit(field) else return
  after = shifted(field, before, rounds: 10)
  rank = model.rank(field, after)
  expect rank <= model.rank(field, before)
  for job, start in after {
    wanted = field.jobs[job].published else 0
    for day in 0..field.day_count {
      var moved = copy after
      moved[job] = day
      if Calendar.of(field, moved) is none { continue }
      expect (rank, (start - wanted).abs(), start)
        <= (model.rank(field, moved), (day - wanted).abs(), day)
    }
  }
}

test "finds the best revision there is for 60 small fields" {
  set_time_limit(120s)
  for seed in 0..60 {
    field = random_revision(seed, 4)
    before = first_fit(field) else continue
    best = model.all_calendars(field).map(starts => model.rank(field, starts)).min()
    expect model.rank(field, shifted(field, before)) == best
  }
}
