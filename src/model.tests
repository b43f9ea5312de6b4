// A slow, plain model of the spec, which the tests compare the program with.
import ./calendar { Calendar }
import ./field { Conditions, EquipmentId, Field, JobId }

// The most that can be delivered if each outlet takes no more than it wants. That's the capacity
// of the narrowest cut between wells and customers, so this tries every cut and routes no gas.
fn most_gas(
  field: Field,
  conditions: Conditions,
  out: [EquipmentId],
  wants: fn(Int) -> Int,
) -> Int {
  var narrowest = Int.max_value()
  for bits in 0..1 << field.junction_names.size {
    is_upstream = List.filled_by(field.junction_names.size, id => ((bits >> id) & 1) == 1)
    var cut = 0
    for id, item in field.equipment {
      if out.has(id) { continue }
      capacity = conditions.capacities[id]
      match item.connection {
        :well(to) => if not is_upstream[to] { cut += capacity }
        :outlet(from) => if is_upstream[from] { cut += min(capacity, wants(id)) }
        :pipe(from, to, true) => if is_upstream[from] != is_upstream[to] { cut += capacity }
        :pipe(from, to, false) | :compressor(from, to) => {
          if is_upstream[from] and not is_upstream[to] { cut += capacity }
        }
      }
    }

    narrowest = min(narrowest, cut)
  }

  narrowest
}

pub fn deliverable(field: Field, conditions: Conditions, out: [EquipmentId]) -> Int {
  most_gas(field, conditions, out, _ => Int.max_value())
}

// The most that the first `count` commitments can get between them.
pub fn most_promised_gas(
  field: Field,
  conditions: Conditions,
  out: [EquipmentId],
  count: Int,
) -> Int {
  var wanted = List.filled(field.equipment.size, 0)
  for id in 0..count {
    wanted[field.commitments[id].outlet] += conditions.promises[id]
  }

  most_gas(field, conditions, out, outlet => wanted[outlet])
}

// Whether an outlet would go short even if it were the only one, and equipment had no limits.
pub fn is_beyond_help(field: Field, conditions: Conditions, outlet: EquipmentId) -> Bool {
  var alone = copy conditions
  for id, commitment in field.commitments {
    if commitment.outlet != outlet { alone.promises[id] = 0 }
  }

  promised = alone.promises.sum()
  for edit capacity in alone.capacities { capacity = promised }
  most_promised_gas(field, alone, [], field.commitments.size) < promised
}

// The start days of every calendar that keeps the rules.
pub fn all_calendars(field: Field) -> List<List<Int>> {
  var all: List<List<Int>> = [[]]
  for id, job in field.jobs {
    var longer = List<List<Int>>()
    for starts in all {
      for start in job.window.start..job.window.end { longer.push(starts + [start]) }
    }

    so_far = with_only(field, field.job_ids()[..id + 1])
    all = longer.filter(starts => Calendar.of(so_far, starts) is not none)
  }

  all
}

pub fn with_only(field: Field, jobs: [JobId]) -> Field {
  Field { ..field, jobs: jobs.map(id => field.jobs[id]) }
}

pub fn out_on(field: Field, starts: [Int], day: Int) -> List<EquipmentId> {
  var out = List<EquipmentId>()
  for id, job in field.jobs {
    if starts[id] <= day < starts[id] + job.duration { out.extend(job.equipment) }
  }

  out
}

// The promised gas that a calendar's jobs keep from being delivered, and then all the gas they do.
pub fn cost(field: Field, starts: [Int]) -> (Int, Int) {
  var shortfall = 0, lost = 0
  for day in 0..field.day_count {
    out = out_on(field, starts, day)
    conditions = field.conditions(day)
    count = field.commitments.size
    shortfall += most_promised_gas(field, conditions, [], count)
      - most_promised_gas(field, conditions, out, count)
    lost += deliverable(field, conditions, []) - deliverable(field, conditions, out)
  }

  (shortfall, lost)
}

// None if there's no calendar. With the longest jobs first, there are fewer to try.
pub fn least_shortfall(field: Field) -> Int? {
  sorted = with_only(field, field.job_ids().sorted_by(id => -field.jobs[id].duration))
  all_calendars(sorted).map(starts => cost(sorted, starts).0).min()
}

// Of two calendars, the one with the lower rank is the better.
pub fn rank(field: Field, starts: [Int]) -> (Int, Int, Int) {
  (shortfall, lost) = cost(field, starts)
  moves = field.job_ids().count(id => field.jobs[id].published is some(day) and day != starts[id])
  match field.move_cost {
    none => (shortfall, moves, lost)
    some(volume) => (shortfall, lost + volume * moves, moves)
  }
}

// Why a job can't go back to a day. The rules are tried on fields that lack the later ones.
pub fn why_moved(field: Field, starts: [Int], id: JobId, day: Int) -> Str {
  job = field.jobs[id]
  var back = copy starts, without_backups = copy field
  back[id] = day
  for edit item in without_backups.equipment { item.backup = none }

  if day < job.window.start or day + job.duration > job.window.end { return "window" }
  if Calendar.of(without_backups, back) is none { return "crew" }
  if Calendar.of(field, back) is none { return "backup" }
  if cost(field, back).0 > cost(field, starts).0 { return "promises" }
  if cost(field, back).1 > cost(field, starts).1 { "gas" } else { "no reason" }
}
