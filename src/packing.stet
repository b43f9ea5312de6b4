// Packs jobs tightly, most urgent first. This fits crews that have hardly a day to spare, where
// backtracking gets lost, but it can't show that there's no calendar.
import random
import ./draft { Draft }
import ./field { Field }

// Gives each job in turn its earliest start. One that finds no room comes sooner in the next try.
pub fn pack(field: Field, max_tries: Int) -> Draft? {
  claim if result is some(packed) { packed.field == field }

  var draft = Draft(field), rng = random.new(1)
  var due = field.jobs.map(job => job.window.end)
  for _ in 0..max_tries {
    for job in field.job_ids().sorted_by(id => due[id]) {
      if draft.open_starts(job).first() is some(start) {
        draft.place(job, start)
      } else {
        due[job] -= rng.between(1, field.jobs[job].window.count())  // A fixed step could cycle.
      }
    }

    if draft.starts.all(start => start is not none) { return draft }

    for job in 0..field.jobs.size {
      if draft.starts[job] is not none { draft.lift(job) }
    }
  }

  none
}
