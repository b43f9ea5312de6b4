// Fits the jobs that are new, or whose published days no longer work, in among the rest. It looks
// only at the rules, and like packing, it can't show that there's no calendar.
import ./draft { Draft }
import ./field { Field, JobId }

// Bumping a job from its published day is as bad as bumping this many that have moved anyway.
const kept_weight = 4

// A start, and the jobs that have to be bumped to open it.
data Opening { start: Int, bumped: List<JobId> }

// A job that finds no room bumps others, which then wait their turn.
pub fn mend(field: Field, max_turns: Int) -> Draft? {
  var draft = Draft(field), waiting = List<JobId>()
  for id, job in field.jobs {
    if job.published is some(day) and draft.open_starts(id).has(day) {
      draft.place(id, day)
    } else {
      waiting.push(id)
    }
  }

  var history = History { bumps: List.filled(field.jobs.size, 0) }
  for _ in 0..max_turns {
    id = waiting.pop() else return draft
    opening = try history.easiest_opening(draft, id)
    for other in opening.bumped {
      draft.lift(other)
      history.bumps[other] += 1
      waiting.push(other)
    }

    draft.place(id, opening.start)
    history.tries.increment((id, opening.start))
  }

  none
}

// How often each job has been bumped, and has been given each start. Both count against doing so
// again, so that a few jobs don't trade places forever.
data History { bumps: List<Int>, tries: Map<(JobId, Int), Int> = Map() }

fn History.easiest_opening(self, draft: Draft, id: JobId) -> Opening? {
  job = draft.field.jobs[id]
  weights = draft.field.job_ids()
    .map(other => @bumps[other] + if draft.is_kept(other) { kept_weight } else { 1 })
  var openings = List<Opening>()
  for start in job.window.start..=job.last_start() {
    if draft.obstacles(id, start, weights) is some(bumped) {
      openings.push(Opening { start, bumped })
    }
  }

  openings.min_by(opening => {
    tries = @tries.get((id, opening.start)) else 0
    (tries + opening.bumped.sum(other => weights[other]), job.distance_to(opening.start))
  })
}
