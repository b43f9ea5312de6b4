import random
import ./field { Connection, Days, EquipmentId, Positive }
import ./flow { Volume }
import ./model
import ./samples { add_job, field_of, random_revision, random_workload, tight_month }

// Any of the field's calendars, however poor.
fn some_calendar(field: Field, seed: Int) -> List<Int>? {
  var rng = random.stream(seed, 3)
  rng.choice(model.all_calendars(field))
}

test "a published calendar that keeps the rules is never made worse" (seed: Int) {
  var field = random_revision(seed, 4)
  published = some_calendar(field, seed) else return
  for id, day in published { field.jobs[id].published = day }
  expect model.rank(field, plan(field).finish().starts) <= model.rank(field, published)
}

// With no rounds of shifting, nothing is left to luck.
fn settled(field: Field) -> List<Int> {
  var draft = fitting.first_draft(field)
  shifting.settle(edit draft)
  draft.finish().starts
}

test "adding one job that fits, with no day short, moves none" (seed: Int) {
  var field = random_workload(seed, 4)
  fitted = some_calendar(field, seed) else return
  if model.cost(field, fitted).0 > 0 { return }

  added = seed.floor_mod(4)
  for id, day in fitted {
    if id != added { field.jobs[id].published = day }
  }

  for id, start in settled(field) { expect id == added or start == fitted[id] }
}

test "a published job doesn't make way for a new one that has other days" {
  var field = field_of([(:well(0), 5), (:well(0), 5), (:outlet(0), 99)], [(2, 5)])
  add_job(edit field, 0, days: 2, crew: 0)
  add_job(edit field, 1, days: 2, crew: 1)
  field.jobs[0].published = 0
  expect settled(field) == [0, 2]
}

test "a new job finds the one place in a year where it moves just one job, by a day" {
  // The crew has two days off after each of its pinned jobs, and the new one needs three.
  var field = field_of([(:well(0), 5)])
  field.day_count = 360
  for id in 0..60 {
    add_job(edit field, 0, days: 4, crew: 0, start: 6 * id, end: 6 * id + 4)
    field.jobs[id].published = 6 * id
  }

  free = each(7, 41)
  field.jobs[free].window.end = field.day_count
  add_job(edit field, 0, days: 3, crew: 0, end: field.day_count)
  draft = plan(field)
  expect draft.changed_jobs() == [free, 60] and draft.starts[free] == 6 * free + 1
}

test "a shutdown that has to move stays together, as near as it can" {
  var field = field_of([(:well(0), 10), (:compressor(0, 1), 99), (:outlet(1), 99)], [(2, 5)])
  field.day_count = 200
  field.commitments[0].days.start = 97
  field.commitments[0].days.end = 103
  for id in 0..3 {
    add_job(edit field, id, days: 2, crew: id, end: field.day_count)
    field.jobs[id].published = 100
  }

  expect plan(field).finish().starts == [103, 103, 103]
}

// Three busy crews work on six wells, which have little gas to spare.
fn hard_pressed(seed: Int) -> Field {
  var rng = random.new(seed), equipment: List<(Connection, Volume)> = [(:outlet(0), 999)]
  for _ in 0..6 { equipment.push((:well(0), rng.between(10, 40))) }
  var field = field_of(equipment, [(0, 130)])
  field.day_count = 20
  for id in 0..12 {
    add_job(edit field, rng.between(1, 6), rng.between(1, 4), id % 3, rng.below(4), field.day_count)
  }

  field
}

test "a revision is no further short than a calendar that's planned afresh" {
  set_time_limit(120s)
  var field = hard_pressed(each(30..40))  // Avoiding moves leaves some of these short.
  afresh = model.cost(field, plan(field).finish().starts).0
  for id in 0..field.jobs.size { field.jobs[id].published = 3 + id / 3 * 4 }
  expect model.cost(field, plan(field).finish().starts).0 <= afresh
}

test "one job moves to keep a promise, sooner than the twelve that share its days" {
  var field = field_of([(:well(0), 10), (:well(0), 10), (:outlet(0), 99)], [(2, 10)])
  field.day_count = 40
  field.commitments[0].days.end = field.day_count
  for id in 0..12 {
    add_job(edit field, 0, days: 1, crew: 0, end: field.day_count)
    field.jobs[id].published = id
  }

  add_job(edit field, 1, days: 12, crew: 1, end: field.day_count)
  field.jobs[12].published = 0
  expect plan(field).changed_jobs() == [12]
}

test "four jobs that fill two weeks keep their promise, in any order" {
  set_time_limit(120s)
  var field = field_of([(:well(0), 300), (:well(0), 100), (:outlet(0), 400)], [(2, 300)])
  field.day_count = 12
  field.commitments[0].days = Days { start: 7, end: 12 }
  field.crews[0].away.push(Days { start: 5, end: 7 })
  var left: List<(EquipmentId, Positive)> = [(1, 4), (1, 1), (0, 3), (0, 2)]
  for at in [each(0..4), each(0..3), each(0..2), 0] {
    (well, days) = left.remove(at)
    add_job(edit field, well, days, crew: 0, end: field.day_count)
  }

  expect model.cost(field, plan(field).finish().starts) == (0, 2_000)
}

test "no calendar for five jobs in 31 days has less shortfall than the one that's planned" {
  set_time_limit(120s)
  seed = each(0..100)
  field = if seed % 10 == 0 { random_revision(seed, 5) } else { tight_month(seed) }
  expect field.jobs.size <= 5 and field.day_count <= 31
  least = model.least_shortfall(field) else return
  expect model.cost(field, plan(field).finish().starts).0 == least
}
