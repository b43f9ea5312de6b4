// Fits the jobs that are new, or whose published days no longer work, in among the rest. It looks
// only at the rules, and like packing, it can't show that there's no calendar.
import random
import ./draft { Draft }
import ./field { Field, JobId }

// Bumping a job from its published day is as bad as bumping this many that have moved anyway.
const kept_weight = 4
const max_attempts = 20

// A start, and the jobs that have to be bumped to open it.
data Opening { start: Int, bumped: List<JobId> }

// Keeps the attempt that changes the fewest jobs. The attempts share `max_turns` between them.
pub fn mend(field: Field, max_turns: Int) -> Draft? {
  claim if result is some(draft) { draft.field == field }

  var kept = Draft(field)
  for id, job in field.jobs {
    if job.published is some(day) and kept.open_starts(id).has(day) { kept.place(id, day) }
  }

  var mended = List<Draft>(), turns_left = max_turns, rng = random.new(1)
  for _ in 0..max_attempts {
    var draft = copy kept
    if fit_the_rest(edit draft, edit turns_left, edit rng) { mended.push(draft) }
  }

  best = try mended.find_min_by(draft => draft.changed_jobs().size)
  mended.swap_remove(best)
}

// A job that finds no room bumps others, which then wait their turn.
fn fit_the_rest(edit draft: Draft, edit turns_left: Int, edit rng: random.Rng) -> Bool {
  var waiting = draft.changed_jobs()
  rng.shuffle(edit waiting)

  // A random past makes each attempt choose differently.
  var history = History { bumps: draft.starts.map(_ => rng.below(kept_weight)) }
  while turns_left > 0 {
    turns_left -= 1
    id = waiting.pop() else return true
    opening = history.easiest_opening(draft, id) else return false
    for other in opening.bumped {
      draft.lift(other)
      history.bumps[other] += 1
      waiting.push(other)
    }

    draft.place(id, opening.start)
    history.tries.increment((id, opening.start))
  }

  false
}

// How often each job has been bumped, and has been given each start. Both count against doing so
// again, so that a few jobs don't trade places forever.
data History { bumps: List<Int>, tries: Map<(JobId, Int), Int> = Map() }

fn History.easiest_opening(self, draft: Draft, id: JobId) -> Opening? {
  job = draft.field.jobs[id]
  weights = draft.field.job_ids()
    .map(other => @bumps[other] + if draft.is_kept(other) { kept_weight } else { 1 })
  var openings = List<Opening>()
  for start in job.window.start..=job.last_start() {
    if draft.obstacles(id, start, weights) is some(bumped) {
      openings.push(Opening { start, bumped })
    }
  }

  openings.min_by(opening => {
    tries = @tries.get((id, opening.start)) else 0
    (tries + opening.bumped.sum(other => weights[other]), job.distance_to(opening.start))
  })
}
