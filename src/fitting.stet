// Finds a first calendar that keeps the rules, whatever it costs, or says why there's none.
// planning.stet says why it tries these searches, in this order.
import ./backtracking { Outcome, narrow_clash }
import ./calendar { Calendar, can_keep_published }
import ./draft { Draft }
import ./field { CrewId, Days, Field, SomeJobs }
import ./mending
import ./packing

// How long each search goes on, at an effort of 1.
const mending_turns_per_job = 100
const packing_tries = 1_000
const dead_ends = 1_000_000

// Backtracking begins with three short searches, which get these fractions of its dead ends.
const short_search_divisors = [1_000, 100, 10]

pub type NoCalendar =
  | overbooked(Overbooking)
  | clash(SomeJobs)    // These jobs can't all be done, even without the rest.
  | gave_up(SomeJobs)  // No way was found to fit these jobs, but there may still be one.

// The jobs whose windows lie within `days` need more days of work than their crew has then.
pub data Overbooking { crew: CrewId, days: Days, needed: Int, available: Int }

// A revision starts from as much of the published calendar as it can.
pub fn first_draft(field: Field, effort: Int = 1) -> Draft {
  claim if succeeds { result.field == field }
  claim if can_keep_published(field) {
    succeeds and result.starts == field.jobs.map(job => job.published)
  }

  if as_published(field) is some(draft) { return draft }
  mending_turns = effort * mending_turns_per_job * field.jobs.size
  search(field, mending_turns, effort * packing_tries, effort * dead_ends)
}

// The published calendar, if it has every job and still keeps the rules.
fn as_published(field: Field) -> Draft? {
  claim if can_keep_published(field) {
    result is some(draft)
      and draft.field == field
      and draft.starts == field.jobs.map(job => job.published)
  }

  var starts = List<Int>()
  for job in field.jobs { starts.push(try job.published) }
  prove starts == field.jobs.map(job => job.published else 0)
  calendar = try Calendar.of(field, starts)
  Draft.of(field, calendar.starts)
}

fn search(
  field: Field,
  max_mending_turns: Int,
  max_packing_tries: Int,
  max_dead_ends: Int,
) -> Draft {
  for crew in 0..field.crews.size {
    if find_overbooking(field, crew) is some(found) { fail NoCalendar.overbooked(found) }
  }

  if field.is_revision() and mending.mend(field, max_mending_turns) is some(mended) {
    return mended
  }

  if packing.pack(field, max_packing_tries) is some(packed) { return packed }

  var draft = Draft(field)
  match backtrack(edit draft, max_dead_ends) {
    :placed => draft
    :impossible(jobs) => fail NoCalendar.clash(narrow_clash(field, jobs, max_dead_ends))
    :gave_up(jobs) => fail NoCalendar.gave_up(jobs)
  }
}

// Every job that's waiting makes a dead end slower. So if a short search is stuck on some jobs,
// they get a full one to themselves, and the search for all only goes on if they fit.
fn backtrack(edit draft: Draft, max_dead_ends: Int) -> Outcome {
  jobs = draft.field.job_ids()
  for divisor in short_search_divisors {
    outcome = backtracking.place_all(edit draft, jobs, max_dead_ends / divisor)
    :gave_up(stuck) = outcome else return outcome
    if stuck.size == jobs.size { continue }

    var empty = copy draft
    alone = backtracking.place_all(edit empty, stuck, max_dead_ends)
    if alone is not :placed { return alone }
  }

  backtracking.place_all(edit draft, jobs, max_dead_ends)
}

// Of the spans in which a crew is overbooked, finds the shortest that begins last.
fn find_overbooking(field: Field, crew: CrewId) -> Overbooking? {
  jobs = field.jobs.filter(job => job.crew == crew).sorted_by(job => job.window.end)
  var starts = jobs.map(job => job.window.start).sorted()
  starts.dedup()
  for start in reverse starts {
    var needed = 0, available = i128(0), end = start
    for job in jobs {
      if job.window.start < start { continue }
      for day in end..job.window.end { available += field.crews[crew].capacity(day) }
      end = job.window.end
      needed += job.duration
      if needed > available {
        within = jobs.filter(other => start <= other.window.start and other.window.end <= end)
        needed = within.sum(other => other.duration)  // More jobs may end on the same day.
        return Overbooking { crew, days: Days { start, end }, needed, available: Int(available) }
      }
    }
  }

  none
}
