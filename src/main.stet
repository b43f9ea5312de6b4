// The command: reads a field's file, schedules its jobs and prints the report.
import cli
import io
import time
import ./field_file
import ./fitting
import ./report
import ./shifting

// The searches count steps and not time, so a file gives the same calendar on every machine.
type Effort = Int where 1 <= it <= 1_000_000

fn shifting_rounds(job_count: Size) -> Int { 2_000 + 20 * job_count }

// Schedules a gas field's maintenance, and prints the calendar, each day's deliverable gas and the
// bottleneck on every short day.
data Options {
  // a JSON file that describes the field and its jobs, or - for standard input
  field: cli.FileOrDash,
  effort: Effort = 1,      // search N times as long
  flows: List<time.Date>,  // also print what each piece of equipment carries on DATE
}

Options is cli.Cli { field as "FIELD", flows as "--flows DATE" }

table Exit    | code: u8 {
  no_calendar | 1
  bad_input   | 2
  lost_output | 3
}

fn stop(exit: Exit, message: Str) -> u8 {
  io.print_error("outages: {message}")
  exit.code
}

fn main() -> u8 {
  options = cli.read<Options>("outages") catch e { return cli.report(e) }
  input = io.reader_or_stdin(options.field.path()).read_all() catch e {
    return stop(:bad_input, "{e}")
  }

  field = field_file.parse(input) catch e { return stop(:bad_input, e.message) }

  flow_days = options.flows.map(date => time.days_between(field.first_date, date))
  if flow_days.find_where(day => not 0 <= day < field.day_count) is some(at) {
    return stop(:bad_input, "--flows: {options.flows[at]} is outside the plan")
  }

  var draft = fitting.first_draft(field, options.effort) catch reason {
    return stop(:no_calendar, report.refusal(field, reason))
  }

  shifting.improve(edit draft, options.effort * shifting_rounds(field.jobs.size))
  io.with_stdout(add => add(report.render(draft.finish(), flow_days))) catch e {
    return stop(:lost_output, "the output is incomplete: {e}")
  }

  0
}
