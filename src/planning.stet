// The whole search: first for any calendar, and then for a better one.
import ./calendar { can_keep_published }
import ./draft { Draft }
import ./field { Field }
import ./fitting
import ./losses { is_no_worse }
import ./prices { shortfall }
import ./rearranging { is_least_short }
import ./shifting

fn shifting_rounds(job_count: Size) -> Int { 2_000 + 20 * job_count }

spec fn is_no_worse_than_published(field: Field, draft: Draft) -> Bool {
  draft.field == field and is_no_worse(field, draft.starts, field.jobs.map(job => job.published))
}

spec fn is_least_short_if_small(field: Field, draft: Draft) -> Bool {
  draft.field == field
    and if field.jobs.size <= 5 and field.day_count <= 31 { is_least_short(field, draft.starts) }
}

pub fn plan(field: Field, effort: Int = 1) -> Draft {
  claim if can_keep_published(field) { succeeds and is_no_worse_than_published(field, result) }
  claim if succeeds { is_least_short_if_small(field, result) }

  draft = fit_and_shift(field, effort)
  if not field.is_revision() or rearranging.is_small(field) or shortfall(draft) == 0 {
    return draft
  }

  // Promises come before moves, and a search that avoids moves can miss a way to keep them.
  var fresh = Draft.of(field, starts_afresh(field, effort) else return draft)
  if shortfall(fresh) >= shortfall(draft) { return draft }

  shifting.improve(edit fresh, effort * shifting_rounds(field.jobs.size))
  fresh
}

fn fit_and_shift(field: Field, effort: Int) -> Draft {
  claim if can_keep_published(field) { succeeds and is_no_worse_than_published(field, result) }
  claim if succeeds { is_least_short_if_small(field, result) }

  var draft = fitting.first_draft(field, effort)
  shifting.improve(edit draft, effort * shifting_rounds(field.jobs.size))
  if rearranging.lessen_shortfall(edit draft, effort) { shifting.improve(edit draft, rounds: 0) }
  draft
}

// The calendar that would be planned if none had been published, unless that search gives up.
fn starts_afresh(field: Field, effort: Int) -> List<Int>? {
  var unpublished = copy field
  for edit job in unpublished.jobs { job.published = none }
  draft = fit_and_shift(unpublished, effort) catch _ { return none }
  draft.finish().starts
}
