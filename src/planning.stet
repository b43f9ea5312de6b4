// The whole search: first for any calendar, and then for a better one.
import ./draft { Draft }
import ./field { Field }
import ./fitting
import ./shifting

fn shifting_rounds(job_count: Size) -> Int { 2_000 + 20 * job_count }

pub fn plan(field: Field, effort: Int = 1) -> Draft {
  var draft = fitting.first_draft(field, effort)
  shifting.improve(edit draft, effort * shifting_rounds(field.jobs.size))
  draft
}
