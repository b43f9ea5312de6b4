// The whole search. These are its stages, in the order that they run.
//
// 1. Fit: find any calendar that keeps the rules (fitting.stet). It stops at the first answer.
//    a. The published calendar is taken as it is if it still works, since that moves nothing.
//    b. Each crew's days are counted. That refuses an overbooked crew at once, where backtracking
//       would have to try every order of its jobs.
//    c. In a revision, mending fits the rest in among the published jobs, so that few of them move.
//    d. Packing is quick, and fits crews that have hardly a day to spare.
//    e. Backtracking is the slowest, but only it can show that some jobs clash.
// 2. Shift: move single jobs and random groups for a lower price (shifting.stet). This is where
//    outages come to overlap, and where most of the time goes.
// 3. Rearrange: if jobs leave a day short, try every arrangement of a few of them
//    (rearranging.stet). Jobs with no day to spare may have to move all at once, which shifting
//    seldom finds. In a small field, this tries every calendar.
// 4. Settle: if rearranging moved any jobs, others may now have cheaper days, so move those singly.
// 5. Plan afresh: a search that avoids moves can miss a way to keep a promise, and promises come
//    first. So if a revision's jobs still leave a day short, stages 1 to 4 run again as if nothing
//    had been published. If that calendar is less short, it's shifted as a revision, and used.
import ./calendar { can_keep_published }
import ./draft { Draft }
import ./field { Field }
import ./fitting
import ./losses { is_no_worse }
import ./prices { shortfall }
import ./rearranging { is_least_short }
import ./shifting

fn shifting_rounds(job_count: Size) -> Int { 2_000 + 20 * job_count }

spec fn is_no_worse_than_published(field: Field, draft: Draft) -> Bool {
  draft.field == field and is_no_worse(field, draft.starts, field.jobs.map(job => job.published))
}

spec fn is_least_short_if_small(field: Field, draft: Draft) -> Bool {
  draft.field == field
    and if field.jobs.size <= 5 and field.day_count <= 31 { is_least_short(field, draft.starts) }
}

pub fn plan(field: Field, effort: Int = 1) -> Draft {
  claim if can_keep_published(field) { succeeds and is_no_worse_than_published(field, result) }
  claim if succeeds { is_least_short_if_small(field, result) }

  draft = fit_and_improve(field, effort)
  if not is_worth_planning_afresh(draft) { return draft }

  var fresh = Draft.of(field, starts_afresh(field, effort) else return draft)
  if shortfall(fresh) >= shortfall(draft) { return draft }

  shifting.improve(edit fresh, effort * shifting_rounds(field.jobs.size))
  fresh
}

// Stages 1 to 4.
fn fit_and_improve(field: Field, effort: Int) -> Draft {
  claim if can_keep_published(field) { succeeds and is_no_worse_than_published(field, result) }
  claim if succeeds { is_least_short_if_small(field, result) }

  var draft = fitting.first_draft(field, effort)
  shifting.improve(edit draft, effort * shifting_rounds(field.jobs.size))
  if rearranging.lessen_shortfall(edit draft, effort) { shifting.settle(edit draft) }
  draft
}

// Rearranging has given a small field the least shortfall there is, so no other search can beat it.
fn is_worth_planning_afresh(draft: Draft) -> Bool {
  draft.field.is_revision() and not rearranging.is_small(draft.field) and shortfall(draft) > 0
}

// The calendar that would be planned if none had been published, unless that search gives up.
fn starts_afresh(field: Field, effort: Int) -> List<Int>? {
  var unpublished = copy field
  for edit job in unpublished.jobs { job.published = none }
  draft = fit_and_improve(unpublished, effort) catch _ { return none }
  draft.finish().starts
}
