// The command: reads a field's file, schedules its jobs and prints the report.
import cli
import io
import json
import time
import ./calendar { Calendar }
import ./calendar_file { InvalidCalendar, Published }
import ./field { MoveCost }
import ./field_file
import ./planning
import ./report
import ./revision

// The searches count steps and not time, so a file gives the same calendar on every machine.
type Effort = Int where 1 <= it <= 1_000_000

// Schedules a gas field's maintenance, and prints the calendar, each day's deliverable gas and the
// bottleneck on every short day.
data Options {
  // a JSON file that describes the field and its jobs, or - for standard input
  field: cli.FileOrDash,
  effort: Effort = 1,      // search N times as long
  flows: List<time.Date>,  // also print what each piece of equipment carries on DATE
  save: cli.File?,         // also write the calendar to FILE
  published: cli.File?,    // replan from the calendar in FILE, moving as few jobs as possible
  today: time.Date?,       // keep the jobs published for before DATE, and start no others before it
  move_cost: MoveCost?,    // also move jobs to save gas, counting each move as N of lost gas
}
  where today is none or published is not none, "--today needs --published",
    move_cost is none or published is not none, "--move-cost needs --published"

Options is cli.Cli {
  field as "FIELD",
  flows as "--flows DATE",
  save as "--save FILE",
  published as "--published FILE",
  today as "--today DATE"
}

table Exit    | code: u8 {
  no_calendar | 1
  bad_input   | 2
  lost_output | 3
  closed_pipe | 141
}

fn stop(exit: Exit, message: Str) -> u8 {
  io.print_error("outages: {message}")
  exit.code
}

// The only file that's ever changed is one that was last seen to be empty, missing or no ordinary
// file, or whose contents were then read as a calendar.
claim never uses files except [files.read, io.save_with]

claim before io.save_with(path, _, _) {
  last io.stat(seen) returned found
    and seen == path
    and if found is some(stat) {
      stat.kind is not :file
        or stat.size == 0
        or (last io.read(from, _) returned contents
          and from == path
          and calendar_file.parse(contents) returned _)
    }
}

fn main() -> u8 {
  options = cli.read<Options>("outages") catch e { return cli.report(e) }
  if options.would_overwrite_field() {
    return stop(:bad_input, "--save names the field's own file")
  }

  if options.save is some(file) {
    // A path that can't be looked at is reported when it's written.
    check_replaceable(file.path()) catch e {
      if e is NotACalendar(refusal) { return stop(:bad_input, refusal.message) }
    }
  }

  input = io.reader_or_stdin(options.field.path()).read_all() catch e {
    return stop(:bad_input, "{e}")
  }

  var field = field_file.parse(input) catch e { return stop(:bad_input, e.message) }

  flow_days = options.flows.map(date => time.days_between(field.first_date, date))
  if flow_days.find_where(day => not 0 <= day < field.day_count) is some(at) {
    return stop(:bad_input, "--flows: {options.flows[at]} is outside the plan")
  }

  published = options.read_published() catch e {
    return stop(:bad_input, "--published: {e.message}")
  }

  if published is some(first_days) { revision.recall(edit field, first_days) }
  field.move_cost = options.move_cost

  if options.today is some(date) {
    revision.advance_to(edit field, time.days_between(field.first_date, date)) catch reason {
      return stop(:no_calendar, report.refusal_for_today(field, reason))
    }
  }

  draft = planning.plan(field, options.effort) catch reason {
    return stop(:no_calendar, report.refusal(field, reason))
  }

  calendar = draft.finish()
  text = report.render(calendar, flow_days, published)
  print_and_save(text, calendar, options.save?.path()) catch e {
    match e {
      NotACalendar(refusal) => stop(:bad_input, refusal.message)
      LostReport(lost) => stop(:lost_output, "the output is incomplete: {lost.cause}")
      io.Error(cause) => stop(:lost_output, "the calendar wasn't saved: {cause}")
    }
  }
}

fn Options.read_published(self) -> Published? {
  bytes = io.read(try @published?.path()) catch e { fail InvalidCalendar { message: "{e}" } }
  calendar_file.parse(bytes)
}

fn Options.would_overwrite_field(self) -> Bool {
  (some(field), some(save)) = (@field.path(), @save) else return false

  // A path that can't be looked at is reported when it's read or written.
  io.is_same_file(field, save.path()) catch _ { false }
}

data NotACalendar { message: Text }

// An ordinary file may only be replaced if it's empty or holds a calendar.
fn check_replaceable(path: Path) {
  stat = io.stat(path) else return
  if stat.kind is not :file or stat.size == 0 { return }

  _ = calendar_file.parse(io.read(path)) catch _ {
    name = json.quote(path.display())
    fail NotACalendar {
      message: "--save: {name} isn't a calendar that --published could read, so it's left alone",
    }
  }
}

// The report is printed between beginning the new file and putting it in place. Once a published
// calendar is replaced, its changes can't be listed again, so a lost report has to leave it alone.
fn print_and_save(text: Str, calendar: Calendar, save: Path?) -> u8 {
  path = save else return print_report(text)
  check_replaceable(path)  // It may have changed during the search.

  var code: u8 = 0
  io.save_with(path, add => {
    add(calendar_file.encode(calendar))
    code = print_report(text)
  })

  code
}

data LostReport { cause: io.Error }

// A reader such as `head` that closes the pipe has seen all that it wanted, so that's no failure.
fn print_report(text: Str) -> u8 {
  io.write_stdout(text) catch cause {
    if cause.reason is :closed { return Exit.closed_pipe.code }
    fail LostReport { cause }
  }

  0
}
