// A search that tries every arrangement of some jobs, and so can show that there's none.
import ./draft { Draft }
import ./field { Field, JobId }

// `impossible` holds jobs that can't all be placed, even without the rest. `gave_up` holds those
// that the last attempt was stuck on, which never got as far as the rest.
pub type Outcome = placed | impossible(List<JobId>) | gave_up(List<JobId>)

// Places the jobs, or else leaves the draft as it was. It gives up after about `max_dead_ends`.
pub fn place_all(edit draft: Draft, jobs: [JobId], max_dead_ends: Int) -> Outcome {
  var backtracker = Backtracker {
    choices: List.filled(draft.starts.size, 0),
    blame: List.filled(draft.starts.size, 1),
    involved: Set.of(jobs),
  }

  for job in jobs { backtracker.choices[job] = draft.open_starts(job).size }

  // Each restart begins with the jobs that caused dead ends. Otherwise a few jobs that clash would
  // be tried again for every arrangement of the unrelated ones that were placed before them.
  var allowance = 10, spent = 0
  while spent < max_dead_ends {
    backtracker.dead_ends_left = allowance
    backtracker.involved.clear()
    if backtracker.extend(edit draft, jobs) { return :placed }
    if backtracker.dead_ends_left > 0 { return :impossible(backtracker.involved.keys().sorted()) }
    spent += allowance
    allowance += allowance / 4
  }

  :gave_up(backtracker.involved.keys().sorted())
}

// Leaves out each job without which the others can be shown to clash still.
pub fn narrow_clash(field: Field, jobs: [JobId], max_dead_ends: Int) -> List<JobId> {
  empty = Draft(field)
  var clash = copy jobs
  for job in jobs {
    var draft = copy empty
    others = clash.filter(other => other != job)
    if place_all(edit draft, others, max_dead_ends / jobs.size) is :impossible(_) { clash = others }
  }

  clash
}

type Backtracker {
  choices: List<Int>,  // How many open starts each unplaced job has.
  blame: List<Int>,    // One more than the dead ends that each job has caused.
  involved: Set<JobId>,
  dead_ends_left: Int = 0,
}

// Places the rest of the jobs, or returns false with the draft as it was.
fn Backtracker.extend(edit self, edit draft: Draft, jobs: [JobId]) -> Bool {
  claim draft.field == old draft.field

  job = @hardest(draft, jobs) else return true
  _ = @involved.add(job)
  if @choices[job] == 0 {
    @blame[job] += 1
    @dead_ends_left -= 1
    return false
  }

  affected = jobs.filter(
    other => other != job and draft.starts[other] is none and draft.can_obstruct(job, other)
  )
  choices_before = affected.map(other => @choices[other])
  for start in draft.open_starts(job) {
    draft.place(job, start)
    for other in affected { @choices[other] = draft.open_starts(other).size }
    if affected.any(other => @choices[other] == 0) { @blame[job] += 1 }
    if @extend(edit draft, jobs) { return true }
    draft.lift(job)
    if @dead_ends_left == 0 { break }
  }

  for at, other in affected { @choices[other] = choices_before[at] }
  false
}

// The unplaced job with the fewest choices for the trouble that it has caused.
fn Backtracker.hardest(self, draft: Draft, jobs: [JobId]) -> JobId? {
  jobs.filter(job => draft.starts[job] is none).min_by(job => F64(@choices[job]) / F64(@blame[job]))
}
