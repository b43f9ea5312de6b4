import ./fitting
import ./revision
import ./samples { random_workload }

test "a saved calendar reads back as each job's published day" (seed: Int, name: Name) {
  var field = random_workload(seed, 4)
  field.jobs[0].name = "{name}!"
  draft = fitting.first_draft(field) catch _ { return }
  var revised = copy field
  revision.recall(edit revised, parse(encode(draft.finish())))
  expect revised.jobs.map(job => job.published) == draft.starts
}

test "a calendar may be empty, and keeps the order of its names" {
  expect parse(`{}`).is_empty()
  expect parse(`{"b": "9999-12-31", "a": "0001-01-01"}`).keys() == ["b", "a"]
}

test "anything but one object of printable names and dates is refused" {
  text = each(
    "",
    `[]`,
    `null`,
    `{} {}`,
    `[["a", "2027-06-01"]]`,
    `{"a": null}`,
    `{"a": 20970}`,
    `{"a": "2027-02-29"}`,
    `{"a": "2027-06-01T00:00:00Z"}`,
    `{"a": "2027-06-01", "\u0061": "2027-06-01"}`,
    `{"a\nb": "2027-06-01"}`,
    `{"\u001b[2J": "2027-06-01"}`,
    `{" ": "2027-06-01"}`,
  )
  expect parse(text) fails InvalidCalendar { .. }
}
