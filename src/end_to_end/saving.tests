// What --save writes, and what it leaves alone.
import tasks
import server/scenarios {
  CommandResult, check_all_or_nothing, read_file, run_command, start_command, write_file,
}
import /src/main { with_tool }
import ./fields { no_room, overhaul, small }

const old_calendar = `{"Last year's overhaul": "2026-06-01"}`

fn not_replaced(file: Str) -> CommandResult {
  CommandResult {
    exit_code: 2,
    stderr: "outages: --save: \"{file}\" isn't a calendar that --published could read, "
      + "so it's left alone\n",
  }
}

// A text that's a calendar or nearly one, and whether --save may replace it.
fn file_contents(kind: u8, cut: u8) -> (Text, Bool) {
  calendar = `{"Survey": "2027-05-02", "Gone": "1999-12-31"}`
  samples: List<(Text, Bool)> = [
    ("", true),
    ("\{}", true),
    (calendar, true),
    (calendar[..1 + cut % (calendar.size - 1)], false),
    (calendar + calendar, false),
    (calendar.replace("Gone", "Survey"), false),
    (calendar.replace("12-31", "12-32"), false),
    ("\n", false),
    ("[]", false),
    (small, false),
  ]
  samples[kind % samples.size]
}

test "--save writes every job's first day, and prints the same report" with scenarios {
  stdout = """
    CALENDAR
    Job          First day   Last day    Crew       Loss alone  Extra loss  Out
    K1 overhaul  2027-06-01  2027-06-03  Mechanics         300         140  K1
    W2 survey    2027-06-01  2027-06-01  Wireline           40           0  W2
    W1 tubing    2027-06-02  2027-06-03  Wireline          120           0  W1

    2027-06      01 02 03 04 05 06 07 08
    K1 overhaul  ## ## ##  .  .  .  .  .
    W2 survey    ##  .  .  .  .  .  .  .
    W1 tubing     . ## ##  .  .  .  .  .
    Short days    .  .  .  .  .  .  .  .

    DAILY VOLUMES
    Date        Normal  Deliverable  Lost  Promised  Short  Out
    2027-06-01     100            0   100         0      0  W2, K1
    2027-06-02     100            0   100         0      0  W1, K1
    2027-06-03     100            0   100         0      0  W1, K1
    2027-06-04     100          100     0         0      0
    2027-06-05     100          100     0         0      0
    2027-06-06     100          100     0         0      0
    2027-06-07     100          100     0         0      0
    2027-06-08     100          100     0         0      0
    Total          800          500   300         0      0

    SHORT DAYS
    None. Every promise is kept.

    """
  with_tool(() => {
    expect run_command("-", input: overhaul) == CommandResult { stdout }
    expect run_command("- --save calendar.json", input: overhaul) == CommandResult { stdout }
    expect read_file("calendar.json") == """
      \{
        "K1 overhaul": "2027-06-01",
        "W1 tubing": "2027-06-02",
        "W2 survey": "2027-06-01"
      }

      """
  })
}

test "--save leaves its file alone with exit 1 or 2, and never replaces the field" with scenarios {
  with_tool(() => {
    write_file("calendar.json", old_calendar)
    expect run_command("- --save calendar.json", input: no_room).exit_code == 1
    expect run_command("small.json --save calendar.json --flows 2020-01-01").exit_code == 2
    expect read_file("calendar.json") == old_calendar
    expect run_command("small.json --save ./small.json")
      == CommandResult { exit_code: 2, stderr: "outages: --save names the field's own file\n" }
    expect read_file("small.json") == small
  })
}

test "--save replaces last year's calendar, but not a field or a note" with scenarios {
  with_tool(() => {
    write_file("other.json", overhaul)
    write_file("notes.txt", "Ring the pipeline crew.\n")
    expect run_command("- --save small.json", input: small) == not_replaced("small.json")
    expect run_command("small.json --save other.json") == not_replaced("other.json")
    expect run_command("small.json --save notes.txt") == not_replaced("notes.txt")

    // Planning this field would end with 1.
    expect run_command("- --save notes.txt", input: no_room) == not_replaced("notes.txt")
    expect read_file("small.json") == small and read_file("other.json") == overhaul
    expect read_file("notes.txt") == "Ring the pipeline crew.\n"

    write_file("calendar.json", old_calendar)
    expect run_command("small.json --save calendar.json") == run_command("small.json")
    expect read_file("calendar.json") is some(saved) and saved.contains("Survey")
  })
}

test "--save replaces just an empty file or a calendar, even if it's written during the run" (
  kind: u8,
  cut: u8,
  is_written_late: Bool,
) with scenarios {
  (contents, is_replaceable) = file_contents(kind, cut)
  with_tool(() => {
    saving = run_command("small.json --save new.json")
    if not is_written_late { write_file("old.json", contents) }
    process = start_command("- --save old.json")
    _ = tasks.sleep(1s)  // It's now waiting for the field.
    write_file("old.json", contents)
    process.type_text(small)
    process.close_input()
    expect process.wait_for_exit(1m) == if is_replaceable { 0 } else { 2 }
    expect process.stdout() == if is_replaceable { saving.stdout } else { "" }
    expect read_file("old.json") == if is_replaceable { read_file("new.json") } else { contents }
  })
}

test "exits with 3 if the calendar can't be saved" with scenarios {
  with_tool(() => {
    expect run_command("small.json --save x/y") == CommandResult {
      exit_code: 3,
      stderr: "outages: the calendar wasn't saved: \"x/y\": no such file or folder\n",
    }
  })
}

test "the calendar is saved even if the report's reader goes away" with scenarios {
  with_tool(() => {
    process = start_command("small.json --save calendar.json")
    process.close_output()
    expect process.wait_for_exit(1m) == 141
    expect read_file("calendar.json") is some(saved) and saved.contains("Survey")
  })
}

test "a crash or a failing disk leaves the old calendar or the new one" with scenarios {
  with_tool(() => {
    write_file("calendar.json", old_calendar)
    check_all_or_nothing("small.json --save calendar.json")
  })
}

test "--save fills an empty file, which is kept as it is once the plan is over" with scenarios {
  // K1 may be out with K3, which is only its backup's backup.
  field = `
    {"from": "2027-06-01", "to": "2027-06-03", "junctions": ["pad", "hub"],
     "equipment": [{"name": "W1", "kind": "well", "to": "pad", "capacity": 100},
                   {"name": "K1", "kind": "compressor", "from": "pad", "to": "hub",
                    "capacity": 100, "backup": "K2"},
                   {"name": "K2", "kind": "compressor", "from": "pad", "to": "hub",
                    "capacity": 100, "backup": "K3"},
                   {"name": "K3", "kind": "compressor", "from": "pad", "to": "hub",
                    "capacity": 100},
                   {"name": "Gate", "kind": "outlet", "from": "hub", "capacity": 100}],
     "crews": [{"name": "Mechanics", "jobs_at_once": 3}],
     "jobs": [{"name": "K1 overhaul", "equipment": ["K1"], "days": 2, "crew": "Mechanics"},
              {"name": "K2 valves", "equipment": ["K2"], "days": 1, "crew": "Mechanics",
               "to": "2027-06-01"},
              {"name": "K3 service", "equipment": ["K3"], "days": 2, "crew": "Mechanics"}]}
    `
  calendar = """
    CALENDAR
    Job          First day   Last day    Crew       Loss alone  Extra loss  Out
    K2 valves    2027-06-01  2027-06-01  Mechanics           0           0  K2
    K1 overhaul  2027-06-02  2027-06-03  Mechanics           0           0  K1
    K3 service   2027-06-02  2027-06-03  Mechanics           0           0  K3

    2027-06      01 02 03
    K2 valves    ##  .  .
    K1 overhaul   . ## ##
    K3 service    . ## ##
    Short days    .  .  .

    """
  volumes = """
    DAILY VOLUMES
    Date        Normal  Deliverable  Lost  Promised  Short  Out
    2027-06-01     100          100     0         0      0  K2
    2027-06-02     100          100     0         0      0  K1, K3
    2027-06-03     100          100     0         0      0  K1, K3
    Total          300          300     0         0      0

    SHORT DAYS
    None. Every promise is kept.

    """
  with_tool(() => {
    write_file("calendar.json", "")
    expect run_command("- --save calendar.json", input: field)
      == CommandResult { stdout: "{calendar}\n{volumes}" }
    expect read_file("calendar.json") == `
      {
        "K1 overhaul": "2027-06-02",
        "K2 valves": "2027-06-01",
        "K3 service": "2027-06-02"
      }

      `

    changes = "CHANGES\nKept 3, moved 0, new 0, dropped 0.\n"
    expect run_command("- --published calendar.json --today 2027-07-01", input: field)
      == CommandResult { stdout: "{calendar}\n{changes}\n{volumes}" }
  })
}
