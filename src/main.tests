// These tests run the real main on a simulated machine. This file has the helpers that do so, and
// the command's basics. Each larger subject has a file in end_to_end/.
import server/scenarios { CommandResult, run_command, start_command, write_file }
import ./end_to_end/fields { field_on, no_room, paired_wells, small }

pub fn with_tool(scene: fn()) {
  scenarios.run(main, autostart: false, files: [("small.json", small)], scene)
}

pub fn expect_report(arguments: Str, input: Str, stdout: Str) {
  with_tool(() => {
    expect run_command(arguments, input: input) == CommandResult { stdout }
  })
}

pub fn replan(field: Str, published: Str, options: Str = "") -> CommandResult {
  write_file("calendar.json", published)
  run_command("- --published calendar.json {options}", input: field)
}

test "prints the calendar, the volumes and the short days" with scenarios {
  expected = """
    CALENDAR
    Job     First day   Last day    Crew  Loss alone  Extra loss  Out
    Choke   2027-05-01  2027-05-01  Rig           50          50  W1
    Survey  2027-05-02  2027-05-02  Rig           30          30  W2

    2027-05     01 02 03
    Choke       ##  .  .
    Survey       . ##  .
    Short days  !!  .  .

    DAILY VOLUMES
    Date        Normal  Deliverable  Lost  Promised  Short  Out
    2027-05-01      90           40    50        50     10  W1
    2027-05-02      90           60    30        50      0  W2
    2027-05-03      90           90     0        50      0
    Total          270          190    80       150     10

    SHORT DAYS
    2027-05-01 is short by 10
      Town gets 40 of 50
      Bottleneck: W1 (out), W2 (full at 40)

    """
  with_tool(() => {
    expect run_command("small.json") == CommandResult { stdout: expected }
    expect run_command("-", input: small) == CommandResult { stdout: expected }
  })
}

test "--flows takes any day of the plan, and no other" with scenarios {
  with_tool(() => {
    expect run_command("small.json --flows 2027-05-03 --flows 2027-05-01").stdout.ends_with("""
      FLOWS ON 2027-05-01
      Equipment  From  To   Flow  Capacity
      W1               pad     0       out
      W2               pad    40        40
      Gate       pad          40        90

      """)
    for date in ["2027-04-30", "2027-05-04"] {
      expect run_command("small.json --flows {date}")
        == CommandResult { exit_code: 2, stderr: "outages: --flows: {date} is outside the plan\n" }
    }
  })
}

test "exits with 1 if there's no calendar" with scenarios {
  with_tool(() => {
    expect run_command("-", input: no_room) == CommandResult {
      exit_code: 1,
      stderr: "outages: no calendar exists: their windows, crews and backups leave no room "
        + "for all of \"Survey\", \"Choke\"\n",
    }
  })
}

test "exits with 2 for bad input" with scenarios {
  repeated_name = field_on(paired_wells, `
    "from": "2027-05-01", "to": "2027-05-03",
    "crews": [{"name": "Rig", "jobs_at_once": 2}],
    "jobs": [{"name": "Survey", "equipment": ["W2"], "days": 1, "crew": "Rig"},
             {"name": "Survey", "equipment": ["W1"], "days": 1, "crew": "Rig"}]
    `)
  with_tool(() => {
    expect run_command("x")
      == CommandResult { exit_code: 2, stderr: "outages: \"x\": no such file or folder\n" }
    expect run_command("-", input: repeated_name)
      == CommandResult { exit_code: 2, stderr: "outages: job \"Survey\": the name is used twice\n" }
    expect run_command("").exit_code == 2
  })
}

test "a reader that goes away ends the tool with 141" with scenarios {
  with_tool(() => {
    process = start_command("small.json")
    process.close_output()
    expect process.wait_for_exit(1m) == 141
  })
}
