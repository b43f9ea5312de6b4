// These tests run the real main on a simulated machine.
import tasks
import server/scenarios {
  CommandResult, check_all_or_nothing, read_file, run_command, start_command, write_file,
}

const small = """
  \{"from": "2027-05-01", "to": "2027-05-03", "junctions": ["pad"],
   "equipment": [\{"name": "W1", "kind": "well", "to": "pad", "capacity": 60, "backup": "W2"},
                 \{"name": "W2", "kind": "well", "to": "pad", "capacity": 40},
                 \{"name": "Gate", "kind": "outlet", "from": "pad", "capacity": 90}],
   "commitments": [\{"name": "Town", "outlet": "Gate", "volume": 50}],
   "crews": [\{"name": "Rig", "jobs_at_once": 2}],
   "jobs": [\{"name": "Survey", "equipment": ["W2"], "days": 1, "crew": "Rig", "to": "2027-05-02"},
            \{"name": "Choke", "equipment": ["W1"], "days": 1, "crew": "Rig", "to": "2027-05-01"}]}
  """

fn with_tool(scene: fn()) {
  scenarios.run(main, autostart: false, files: [("small.json", small)], scene)
}

test "prints the calendar, the volumes and the short days" with scenarios {
  expected = """
    CALENDAR
    Job     First day   Last day    Crew  Loss alone  Extra loss  Out
    Choke   2027-05-01  2027-05-01  Rig           50          50  W1
    Survey  2027-05-02  2027-05-02  Rig           30          30  W2

    2027-05     01 02 03
    Choke       ##  .  .
    Survey       . ##  .
    Short days  !!  .  .

    DAILY VOLUMES
    Date        Normal  Deliverable  Lost  Promised  Short  Out
    2027-05-01      90           40    50        50     10  W1
    2027-05-02      90           60    30        50      0  W2
    2027-05-03      90           90     0        50      0
    Total          270          190    80       150     10

    SHORT DAYS
    2027-05-01 is short by 10
      Town gets 40 of 50
      Bottleneck: W1 (out), W2 (full at 40)

    """
  with_tool(() => {
    expect run_command("small.json") == CommandResult { stdout: expected }
    expect run_command("-", input: small) == CommandResult { stdout: expected }
  })
}

test "--flows takes any day of the plan, and no other" with scenarios {
  with_tool(() => {
    expect run_command("small.json --flows 2027-05-03 --flows 2027-05-01").stdout.ends_with("""
      FLOWS ON 2027-05-01
      Equipment  From  To   Flow  Capacity
      W1               pad     0       out
      W2               pad    40        40
      Gate       pad          40        90

      """)
    for date in ["2027-04-30", "2027-05-04"] {
      expect run_command("small.json --flows {date}")
        == CommandResult { exit_code: 2, stderr: "outages: --flows: {date} is outside the plan\n" }
    }
  })
}

// The two jobs shelter each other, so neither would leave the promised day alone.
const sheltered = """
  \{"from": "2027-05-01", "to": "2027-05-02", "junctions": ["pad"],
   "equipment": [\{"name": "W", "kind": "well", "to": "pad", "capacity": 60},
                 \{"name": "Gate", "kind": "outlet", "from": "pad", "capacity": 90}],
   "commitments": [\{"name": "Town", "outlet": "Gate", "volume": 50, "to": "2027-05-01"}],
   "crews": [\{"name": "Rig", "jobs_at_once": 2}],
   "jobs": [\{"name": "Choke", "equipment": ["W"], "days": 1, "crew": "Rig"},
            \{"name": "Meter", "equipment": ["Gate"], "days": 1, "crew": "Rig"}]}
  """

test "the calendar that's printed is the one that the search improved" with scenarios {
  with_tool(() => {
    expect run_command("-", input: sheltered).stdout.ends_with("""
      2027-05-01      60           60     0        50      0
      2027-05-02      60            0    60         0      0  W, Gate
      Total          120           60    60        50      0

      SHORT DAYS
      None. Every promise is kept.

      """)
  })
}

test "exits with 1 if there's no calendar" with scenarios {
  with_tool(() => {
    expect run_command("-", input: small.replace("05-02", "05-01")) == CommandResult {
      exit_code: 1,
      stderr: "outages: no calendar exists: their windows, crews and backups leave no room "
        + "for all of \"Survey\", \"Choke\"\n",
    }
  })
}

test "exits with 2 for bad input" with scenarios {
  with_tool(() => {
    expect run_command("x")
      == CommandResult { exit_code: 2, stderr: "outages: \"x\": no such file or folder\n" }
    expect run_command("-", input: small.replace("Choke", "Survey"))
      == CommandResult { exit_code: 2, stderr: "outages: job \"Survey\": the name is used twice\n" }
    expect run_command("").exit_code == 2
  })
}

test "a reader that goes away ends the tool with 141" with scenarios {
  with_tool(() => {
    process = start_command("small.json")
    process.close_output()
    expect process.wait_for_exit(1m) == 141
  })
}

// A field whose one well reaches its outlet by one pipe, with these other members.
fn one_pipe(members: Str) -> Text {
  """
    \{"junctions": ["pad", "city"],
     "equipment": [\{"name": "W1", "kind": "well", "to": "pad", "capacity": 100},
                   \{"name": "Trunk", "kind": "pipe", "from": "pad", "to": "city", "capacity": 120},
                   \{"name": "Gate", "kind": "outlet", "from": "city", "capacity": 150}],
     {members}}
    """
}

fn expect_report(arguments: Str, input: Str, stdout: Str) {
  with_tool(() => {
    expect run_command(arguments, input: input) == CommandResult { stdout }
  })
}

const winter_tie_in = one_pipe("""
  "from": "2028-02-27", "to": "2028-03-02",
  "seasons": [\{"name": "winter", "from": "11-01", "to": "02-28"}],
  "commitments": [\{"name": "Town", "outlet": "Gate", "volume": 0, "seasonal": \{"winter": 90}}],
  "crews": [\{"name": "Pipeline"}],
  "jobs": [\{"name": "Tie-in", "equipment": ["Trunk"], "days": 1, "crew": "Pipeline"}]
  """)

test "a winter that ends on 02-28 keeps a shutdown off the leap day" with scenarios {
  expect_report("-", winter_tie_in, """
    CALENDAR
    Job     First day   Last day    Crew      Loss alone  Extra loss  Out
    Tie-in  2028-03-01  2028-03-01  Pipeline         100         100  Trunk

    2028-03     01 02
    Tie-in      ##  .
    Short days   .  .

    DAILY VOLUMES
    Date        Normal  Deliverable  Lost  Promised  Short  Out
    2028-02-27     100          100     0        90      0
    2028-02-28     100          100     0        90      0
    2028-02-29     100          100     0        90      0
    2028-03-01     100            0   100         0      0  Trunk
    2028-03-02     100          100     0         0      0
    Total          500          400   100       270      0

    SHORT DAYS
    None. Every promise is kept.

    """)
}

test "a shutdown that's pinned to the leap day breaks winter's promise" with scenarios {
  input = winter_tie_in.replace(`"days": 1`, `"days": 1, "from": "2028-02-29", "to": "2028-02-29"`)
  expect_report("-", input, """
    CALENDAR
    Job     First day   Last day    Crew      Loss alone  Extra loss  Out
    Tie-in  2028-02-29  2028-02-29  Pipeline         100         100  Trunk

    2028-02     27 28 29
    Tie-in       .  . ##
    Short days   .  . !!

    DAILY VOLUMES
    Date        Normal  Deliverable  Lost  Promised  Short  Out
    2028-02-27     100          100     0        90      0
    2028-02-28     100          100     0        90      0
    2028-02-29     100            0   100        90     90  Trunk
    2028-03-01     100          100     0         0      0
    2028-03-02     100          100     0         0      0
    Total          500          400   100       270     90

    SHORT DAYS
    2028-02-29 is short by 90
      Town gets 0 of 90
      Bottleneck: Trunk (out)

    """)
}

const winter_well = one_pipe("""
  "from": "2028-02-28", "to": "2028-03-01",
  "seasons": [\{"name": "winter", "from": "11-01", "to": "02-28"},
              \{"name": "spring", "from": "03-01", "to": "05-31"}],
  "commitments": [\{"name": "Town", "outlet": "Gate", "volume": 0, "seasonal": \{"winter": 90}}]
  """)
  .replace(`"capacity": 100`, `"capacity": 100, "seasonal": {"winter": 80, "spring": 95}`)

test "the leap day has winter's capacities in every part of the report" with scenarios {
  expect_report("- --flows 2028-02-29", winter_well, """
    CALENDAR
    There are no jobs.

    DAILY VOLUMES
    Date        Normal  Deliverable  Lost  Promised  Short  Out
    2028-02-28      80           80     0        90     10
    2028-02-29      80           80     0        90     10
    2028-03-01      95           95     0         0      0
    Total          255          255     0       180     20

    SHORT DAYS
    2028-02-28 to 2028-02-29 is short by 10 a day (10 even with nothing out), 20 in all
      Town gets 80 of 90 a day, 20 short in all
      Bottleneck: W1 (full at 80)

    FLOWS ON 2028-02-29
    Equipment  From  To    Flow  Capacity
    W1               pad     80        80
    Trunk      pad   city    80       120
    Gate       city          80       150

    """)
}

test "a spring from 02-29 overlaps a winter to 02-28, whatever the plan's dates" with scenarios {
  input = winter_well.replace(`"03-01"`, `"02-29"`).replace("2028", each("2028", "2027"))
  with_tool(() => {
    expect run_command("-", input: input) == CommandResult {
      exit_code: 2,
      stderr: "outages: equipment \"W1\": its seasons \"winter\" and \"spring\" overlap\n",
    }
  })
}

// Each volume is a power of two, so Promised shows which seasons a day is in.
test "a season that ends on 02-28 loses no day, and no other season gains one" with scenarios {
  input = one_pipe("""
    "from": "2028-02-27", "to": "2028-03-02",
    "seasons": [\{"name": "a", "from": "02-29", "to": "02-28"},
                \{"name": "b", "from": "03-01", "to": "02-28"},
                \{"name": "c", "from": "02-28", "to": "02-28"},
                \{"name": "d", "from": "01-01", "to": "02-27"},
                \{"name": "e", "from": "02-29", "to": "03-01"}],
    "commitments": [\{"name": "A", "outlet": "Gate", "volume": 0, "seasonal": \{"a": 1}},
                    \{"name": "B", "outlet": "Gate", "volume": 0, "seasonal": \{"b": 2}},
                    \{"name": "C", "outlet": "Gate", "volume": 0, "seasonal": \{"c": 4}},
                    \{"name": "D", "outlet": "Gate", "volume": 0, "seasonal": \{"d": 8}},
                    \{"name": "E", "outlet": "Gate", "volume": 0, "seasonal": \{"e": 16}}]
    """)
  expect_report("-", input, """
    CALENDAR
    There are no jobs.

    DAILY VOLUMES
    Date        Normal  Deliverable  Lost  Promised  Short  Out
    2028-02-27     100          100     0        11      0
    2028-02-28     100          100     0         7      0
    2028-02-29     100          100     0        23      0
    2028-03-01     100          100     0        19      0
    2028-03-02     100          100     0         3      0
    Total          500          500     0        63      0

    SHORT DAYS
    None. Every promise is kept.

    """)
}

test "a commitment or an absence that ends on 2028-02-28 stops there" with scenarios {
  input = winter_tie_in
    .replace(`{"winter": 90}`, `{"winter": 90}, "to": "2028-02-28"`)
    .replace(
      `"name": "Pipeline"`,
      `"name": "Pipeline", "away": [{"from": "2028-02-20", "to": "2028-02-28"}]`,
    )
  expect_report("-", input, """
    CALENDAR
    Job     First day   Last day    Crew      Loss alone  Extra loss  Out
    Tie-in  2028-02-29  2028-02-29  Pipeline         100         100  Trunk

    2028-02     27 28 29
    Tie-in       .  . ##
    Short days   .  .  .

    DAILY VOLUMES
    Date        Normal  Deliverable  Lost  Promised  Short  Out
    2028-02-27     100          100     0        90      0
    2028-02-28     100          100     0        90      0
    2028-02-29     100            0   100         0      0  Trunk
    2028-03-01     100          100     0         0      0
    2028-03-02     100          100     0         0      0
    Total          500          400   100       180      0

    SHORT DAYS
    None. Every promise is kept.

    """)
}

test "a winter that ends on 02-28 gains no day in a common year" with scenarios {
  expect_report("-", winter_tie_in.replace("2028", "2027"), """
    CALENDAR
    Job     First day   Last day    Crew      Loss alone  Extra loss  Out
    Tie-in  2027-03-01  2027-03-01  Pipeline         100         100  Trunk

    2027-03     01 02
    Tie-in      ##  .
    Short days   .  .

    DAILY VOLUMES
    Date        Normal  Deliverable  Lost  Promised  Short  Out
    2027-02-27     100          100     0        90      0
    2027-02-28     100          100     0        90      0
    2027-03-01     100            0   100         0      0  Trunk
    2027-03-02     100          100     0         0      0
    Total          400          300   100       180      0

    SHORT DAYS
    None. Every promise is kept.

    """)
}

test "the calendar cuts the first customer by 50 sooner than the last by 51" with scenarios {
  input = one_pipe("""
    "from": "2027-06-01", "to": "2027-06-02",
    "commitments": [\{"name": "Town", "outlet": "Gate", "volume": 50, "from": "2027-06-02"},
                    \{"name": "Mill", "outlet": "Gate", "volume": 51, "to": "2027-06-01"}],
    "crews": [\{"name": "Pipeline"}],
    "jobs": [\{"name": "Tie-in", "equipment": ["Trunk"], "days": 1, "crew": "Pipeline"}]
    """)
  expect_report("-", input, """
    CALENDAR
    Job     First day   Last day    Crew      Loss alone  Extra loss  Out
    Tie-in  2027-06-02  2027-06-02  Pipeline         100         100  Trunk

    2027-06     01 02
    Tie-in       . ##
    Short days   . !!

    DAILY VOLUMES
    Date        Normal  Deliverable  Lost  Promised  Short  Out
    2027-06-01     100          100     0        51      0
    2027-06-02     100            0   100        50     50  Trunk
    Total          200          100   100       101     50

    SHORT DAYS
    2027-06-02 is short by 50
      Town gets 0 of 50
      Bottleneck: Trunk (out)

    """)
}

// Two wells behind one compressor, from June 1 to 8, with three crews and these other members.
fn two_wells(members: Str) -> Text {
  """
    \{"from": "2027-06-01", "to": "2027-06-08", "junctions": ["pad", "hub"],
     "equipment": [\{"name": "W1", "kind": "well", "to": "pad", "capacity": 60},
                   \{"name": "W2", "kind": "well", "to": "pad", "capacity": 40},
                   \{"name": "K1", "kind": "compressor", "from": "pad", "to": "hub",
                    "capacity": 100},
                   \{"name": "Gate", "kind": "outlet", "from": "hub", "capacity": 100}],
     "crews": [\{"name": "Mechanics"}, \{"name": "Wireline"}, \{"name": "Vendor"}],
     {members}}
    """
}

const overhaul = two_wells("""
  "jobs": [\{"name": "K1 overhaul", "equipment": ["K1"], "days": 3, "crew": "Mechanics",
            "from": "2027-06-01", "to": "2027-06-03"},
           \{"name": "W1 tubing", "equipment": ["W1"], "days": 2, "crew": "Wireline",
            "from": "2027-06-02", "to": "2027-06-08"},
           \{"name": "W2 survey", "equipment": ["W2"], "days": 1, "crew": "Wireline"}]
  """)

test "--save writes every job's first day, and prints the same report" with scenarios {
  stdout = """
    CALENDAR
    Job          First day   Last day    Crew       Loss alone  Extra loss  Out
    K1 overhaul  2027-06-01  2027-06-03  Mechanics         300         140  K1
    W2 survey    2027-06-01  2027-06-01  Wireline           40           0  W2
    W1 tubing    2027-06-02  2027-06-03  Wireline          120           0  W1

    2027-06      01 02 03 04 05 06 07 08
    K1 overhaul  ## ## ##  .  .  .  .  .
    W2 survey    ##  .  .  .  .  .  .  .
    W1 tubing     . ## ##  .  .  .  .  .
    Short days    .  .  .  .  .  .  .  .

    DAILY VOLUMES
    Date        Normal  Deliverable  Lost  Promised  Short  Out
    2027-06-01     100            0   100         0      0  W2, K1
    2027-06-02     100            0   100         0      0  W1, K1
    2027-06-03     100            0   100         0      0  W1, K1
    2027-06-04     100          100     0         0      0
    2027-06-05     100          100     0         0      0
    2027-06-06     100          100     0         0      0
    2027-06-07     100          100     0         0      0
    2027-06-08     100          100     0         0      0
    Total          800          500   300         0      0

    SHORT DAYS
    None. Every promise is kept.

    """
  with_tool(() => {
    expect run_command("-", input: overhaul) == CommandResult { stdout }
    expect run_command("- --save calendar.json", input: overhaul) == CommandResult { stdout }
    expect read_file("calendar.json") == """
      \{
        "K1 overhaul": "2027-06-01",
        "W1 tubing": "2027-06-02",
        "W2 survey": "2027-06-01"
      }

      """
  })
}

const old_calendar = `{"Last year's overhaul": "2026-06-01"}`

test "--save leaves its file alone with exit 1 or 2, and never replaces the field" with scenarios {
  with_tool(() => {
    write_file("calendar.json", old_calendar)
    no_room = small.replace("05-02", "05-01")
    expect run_command("- --save calendar.json", input: no_room).exit_code == 1
    expect run_command("small.json --save calendar.json --flows 2020-01-01").exit_code == 2
    expect read_file("calendar.json") == old_calendar
    expect run_command("small.json --save ./small.json")
      == CommandResult { exit_code: 2, stderr: "outages: --save names the field's own file\n" }
    expect read_file("small.json") == small
  })
}

fn not_replaced(file: Str) -> CommandResult {
  CommandResult {
    exit_code: 2,
    stderr: "outages: --save: \"{file}\" isn't a calendar that --published could read, "
      + "so it's left alone\n",
  }
}

test "--save replaces last year's calendar, but not a field or a note" with scenarios {
  with_tool(() => {
    write_file("other.json", overhaul)
    write_file("notes.txt", "Ring the pipeline crew.\n")
    expect run_command("- --save small.json", input: small) == not_replaced("small.json")
    expect run_command("small.json --save other.json") == not_replaced("other.json")
    expect run_command("small.json --save notes.txt") == not_replaced("notes.txt")
    no_room = small.replace("05-02", "05-01")  // Planning this would end with 1.
    expect run_command("- --save notes.txt", input: no_room) == not_replaced("notes.txt")
    expect read_file("small.json") == small and read_file("other.json") == overhaul
    expect read_file("notes.txt") == "Ring the pipeline crew.\n"

    write_file("calendar.json", old_calendar)
    expect run_command("small.json --save calendar.json") == run_command("small.json")
    expect read_file("calendar.json") is some(saved) and saved.contains("Survey")
  })
}

// A text that's a calendar or nearly one, and whether --save may replace it.
fn file_contents(kind: u8, cut: u8) -> (Text, Bool) {
  calendar = `{"Survey": "2027-05-02", "Gone": "1999-12-31"}`
  samples: List<(Text, Bool)> = [
    ("", true),
    ("\{}", true),
    (calendar, true),
    (calendar[..1 + cut % (calendar.size - 1)], false),
    (calendar + calendar, false),
    (calendar.replace("Gone", "Survey"), false),
    (calendar.replace("12-31", "12-32"), false),
    ("\n", false),
    ("[]", false),
    (small, false),
  ]
  samples[kind % samples.size]
}

test "--save replaces just an empty file or a calendar, even if it's written during the run" (
  kind: u8,
  cut: u8,
  is_written_late: Bool,
) with scenarios {
  (contents, is_replaceable) = file_contents(kind, cut)
  with_tool(() => {
    saving = run_command("small.json --save new.json")
    if not is_written_late { write_file("old.json", contents) }
    process = start_command("- --save old.json")
    _ = tasks.sleep(1s)  // It's now waiting for the field.
    write_file("old.json", contents)
    process.type_text(small)
    process.close_input()
    expect process.wait_for_exit(1m) == if is_replaceable { 0 } else { 2 }
    expect process.stdout() == if is_replaceable { saving.stdout } else { "" }
    expect read_file("old.json") == if is_replaceable { read_file("new.json") } else { contents }
  })
}

test "exits with 3 if the calendar can't be saved" with scenarios {
  with_tool(() => {
    expect run_command("small.json --save x/y") == CommandResult {
      exit_code: 3,
      stderr: "outages: the calendar wasn't saved: \"x/y\": no such file or folder\n",
    }
  })
}

test "the calendar is saved even if the report's reader goes away" with scenarios {
  with_tool(() => {
    process = start_command("small.json --save calendar.json")
    process.close_output()
    expect process.wait_for_exit(1m) == 141
    expect read_file("calendar.json") is some(saved) and saved.contains("Survey")
  })
}

test "a crash or a failing disk leaves the old calendar or the new one" with scenarios {
  with_tool(() => {
    write_file("calendar.json", old_calendar)
    check_all_or_nothing("small.json --save calendar.json")
  })
}

fn mechanics_away(field: Str, from: Str, to: Str) -> Text {
  field.replace(
    `"name": "Mechanics"`,
    "\"name\": \"Mechanics\", \"away\": [\{\"from\": \"{from}\", \"to\": \"{to}\"}]",
  )
}

const interrupted = mechanics_away(
  two_wells(`"jobs": [{"name": "Overhaul", "equipment": ["K1"], "days": 4, "crew": "Mechanics"}]`),
  "2027-06-04",
  "2027-06-04",
)

fn replan(field: Str, published: Str, options: Str = "") -> CommandResult {
  write_file("calendar.json", published)
  run_command("- --published calendar.json {options}", input: field)
}

test "a job stays on its published day, or as near as it can" with scenarios {
  field = two_wells(`"jobs": [{"name": "A", "equipment": ["K1"], "days": 1, "crew": "Vendor"}]`)
  with_tool(() => {
    expect replan(field, `{"A": "2027-06-05"}`).stdout.contains("A    2027-06-05  2027-06-05")
    expect replan(field, `{"A": "9999-12-31"}`).stdout.contains("A    2027-06-08  2027-06-08")
  })
}

test "exits with 2 for a published calendar that's missing, or repeats a name" with scenarios {
  with_tool(() => {
    expect run_command("small.json --published x") == CommandResult {
      exit_code: 2,
      stderr: "outages: --published: \"x\": no such file or folder\n",
    }

    expect replan(interrupted, `{"Overhaul": "2027-06-01", "Overhaul": "2027-06-05"}`)
      == CommandResult {
        exit_code: 2,
        stderr: "outages: --published: \"Overhaul\": appears twice\n",
      }
  })
}

test "--move-cost needs --published, and a whole volume up to a trillion" with scenarios {
  with_tool(() => {
    expect run_command("small.json --move-cost 0").exit_code == 2
    for cost in ["-1", "1.5", "1000000000001"] {
      expect replan(small, `{}`, "--move-cost {cost}").exit_code == 2
    }
  })
}

const later = two_wells("""
  "jobs": [\{"name": "K1 overhaul", "equipment": ["K1"], "days": 3, "crew": "Mechanics"},
           \{"name": "W1 tubing", "equipment": ["W1"], "days": 2, "crew": "Wireline",
            "from": "2027-06-02", "to": "2027-06-08"},
           \{"name": "Meter swap", "equipment": ["Gate"], "days": 1, "crew": "Vendor",
            "from": "2027-06-06", "to": "2027-06-08"}]
  """)

test "a calendar is saved and revised in one file, and then has nothing to change" with scenarios {
  stdout = """
    CALENDAR
    Job          First day   Last day    Crew       Loss alone  Extra loss  Out
    K1 overhaul  2027-06-01  2027-06-03  Mechanics         300         180  K1
    W1 tubing    2027-06-02  2027-06-03  Wireline          120           0  W1
    Meter swap   2027-06-06  2027-06-06  Vendor            100         100  Gate

    2027-06      01 02 03 04 05 06 07 08
    K1 overhaul  ## ## ##  .  .  .  .  .
    W1 tubing     . ## ##  .  .  .  .  .
    Meter swap    .  .  .  .  . ##  .  .
    Short days    .  .  .  .  .  .  .  .

    CHANGES
    Job         Published   Now         Shift  Why
    Meter swap              2027-06-06         new
    W2 survey   2027-06-01                     dropped
    Kept 2, moved 0, new 1, dropped 1.

    DAILY VOLUMES
    Date        Normal  Deliverable  Lost  Promised  Short  Out
    2027-06-01     100            0   100         0      0  K1
    2027-06-02     100            0   100         0      0  W1, K1
    2027-06-03     100            0   100         0      0  W1, K1
    2027-06-04     100          100     0         0      0
    2027-06-05     100          100     0         0      0
    2027-06-06     100            0   100         0      0  Gate
    2027-06-07     100          100     0         0      0
    2027-06-08     100          100     0         0      0
    Total          800          400   400         0      0

    SHORT DAYS
    None. Every promise is kept.

    """
  revise = "- --published calendar.json --save calendar.json"
  with_tool(() => {
    expect run_command("- --save calendar.json", input: overhaul).exit_code == 0
    expect run_command(revise, input: later) == CommandResult { stdout }
    expect run_command(revise, input: later).stdout
      .contains("\n\nCHANGES\nKept 3, moved 0, new 0, dropped 0.\n\nDAILY VOLUMES\n")
  })
}

test "with a move cost of 40, a job moves to save 60 but not 40" with scenarios {
  jobs = """
    "jobs": [\{"name": "K1 overhaul", "equipment": ["K1"], "days": 2, "crew": "Mechanics"},
             \{"name": "W1 tubing", "equipment": ["W1"], "days": 1, "crew": "Wireline"},
             \{"name": "W2 survey", "equipment": ["W2"], "days": 1, "crew": "Wireline"}]
    """
  field = mechanics_away(two_wells(jobs).replace("06-08", "06-06"), "2027-06-01", "2027-06-04")
  published = `{"K1 overhaul": "2027-06-01", "W1 tubing": "2027-06-01", "W2 survey": "2027-06-02"}`
  stdout = """
    CALENDAR
    Job          First day   Last day    Crew       Loss alone  Extra loss  Out
    W2 survey    2027-06-02  2027-06-02  Wireline           40          40  W2
    K1 overhaul  2027-06-05  2027-06-06  Mechanics         200         140  K1
    W1 tubing    2027-06-05  2027-06-05  Wireline           60           0  W1

    2027-06      01 02 03 04 05 06
    W2 survey     . ##  .  .  .  .
    K1 overhaul   .  .  .  . ## ##
    W1 tubing     .  .  .  . ##  .
    Short days    .  .  .  .  .  .

    CHANGES
    Job          Published   Now         Shift  Why
    K1 overhaul  2027-06-01  2027-06-05     +4  crew
    W1 tubing    2027-06-01  2027-06-05     +4  gas
    Kept 1, moved 2, new 0, dropped 0.

    DAILY VOLUMES
    Date        Normal  Deliverable  Lost  Promised  Short  Out
    2027-06-01     100          100     0         0      0
    2027-06-02     100           60    40         0      0  W2
    2027-06-03     100          100     0         0      0
    2027-06-04     100          100     0         0      0
    2027-06-05     100            0   100         0      0  W1, K1
    2027-06-06     100            0   100         0      0  K1
    Total          600          360   240         0      0

    SHORT DAYS
    None. Every promise is kept.

    """
  with_tool(() => {
    expect replan(field, published, "--move-cost 40") == CommandResult { stdout }
  })
}

test "an overrun keeps its first day, and moves the jobs in its way" with scenarios {
  backup = `{"name": "K2", "kind": "compressor", "from": "pad", "to": "hub", "capacity": 50, `
    + `"backup": "K1"}, `
  field = two_wells("""
    "jobs": [\{"name": "K1 overhaul", "equipment": ["K1"], "days": 4, "crew": "Mechanics"},
             \{"name": "K2 service", "equipment": ["K2"], "days": 1, "crew": "Vendor"},
             \{"name": "W2 choke", "equipment": ["W2"], "days": 1, "crew": "Mechanics"},
             \{"name": "W1 tubing", "equipment": ["W1"], "days": 2, "crew": "Wireline",
              "from": "2027-06-07", "to": "2027-06-08"}]
    """)
    .replace(`{"name": "Gate"`, backup + `{"name": "Gate"`)
  published = """
    \{"K1 overhaul": "2027-06-01", "K2 service": "2027-06-03", "W2 choke": "2027-06-04",
     "W1 tubing": "2027-06-06"}
    """
  stdout = """
    CALENDAR
    Job          First day   Last day    Crew       Loss alone  Extra loss  Out
    K1 overhaul  2027-06-01  2027-06-04  Mechanics         200         200  K1
    K2 service   2027-06-05  2027-06-05  Vendor              0           0  K2
    W2 choke     2027-06-05  2027-06-05  Mechanics          40          40  W2
    W1 tubing    2027-06-07  2027-06-08  Wireline          120         120  W1

    2027-06      01 02 03 04 05 06 07 08
    K1 overhaul  ## ## ## ##  .  .  .  .
    K2 service    .  .  .  . ##  .  .  .
    W2 choke      .  .  .  . ##  .  .  .
    W1 tubing     .  .  .  .  .  . ## ##
    Short days    .  .  .  .  .  .  .  .

    CHANGES
    Job         Published   Now         Shift  Why
    K2 service  2027-06-03  2027-06-05     +2  backup
    W2 choke    2027-06-04  2027-06-05     +1  crew
    W1 tubing   2027-06-06  2027-06-07     +1  window
    Kept 1, moved 3, new 0, dropped 0.

    DAILY VOLUMES
    Date        Normal  Deliverable  Lost  Promised  Short  Out
    2027-06-01     100           50    50         0      0  K1
    2027-06-02     100           50    50         0      0  K1
    2027-06-03     100           50    50         0      0  K1
    2027-06-04     100           50    50         0      0  K1
    2027-06-05     100           60    40         0      0  W2, K2
    2027-06-06     100          100     0         0      0
    2027-06-07     100           40    60         0      0  W1
    2027-06-08     100           40    60         0      0  W1
    Total          800          440   360         0      0

    SHORT DAYS
    None. Every promise is kept.

    """
  with_tool(() => {
    expect replan(field, published, "--today 2027-06-02") == CommandResult { stdout }
  })
}

test "a job moves to keep a promise whatever a move costs, unless it has begun" with scenarios {
  field = two_wells("""
    "commitments": [\{"name": "Town", "outlet": "Gate", "volume": 50,
                     "from": "2027-06-03", "to": "2027-06-05"}],
    "jobs": [\{"name": "K1 overhaul", "equipment": ["K1"], "days": 2, "crew": "Mechanics"},
             \{"name": "W1 tubing", "equipment": ["W1"], "days": 2, "crew": "Wireline"},
             \{"name": "W2 survey", "equipment": ["W2"], "days": 2, "crew": "Vendor"}]
    """)
  published = `{"K1 overhaul": "2027-06-02", "W1 tubing": "2027-06-03"}`
  stdout = """
    CALENDAR
    Job          First day   Last day    Crew       Loss alone  Extra loss  Out
    K1 overhaul  2027-06-02  2027-06-03  Mechanics         200         160  K1
    W2 survey    2027-06-03  2027-06-04  Vendor             80          40  W2
    W1 tubing    2027-06-06  2027-06-07  Wireline          120         120  W1

    2027-06      01 02 03 04 05 06 07 08
    K1 overhaul   . ## ##  .  .  .  .  .
    W2 survey     .  . ## ##  .  .  .  .
    W1 tubing     .  .  .  .  . ## ##  .
    Short days    .  . !!  .  .  .  .  .

    CHANGES
    Job        Published   Now         Shift  Why
    W2 survey              2027-06-03         new
    W1 tubing  2027-06-03  2027-06-06     +3  promises
    Kept 1, moved 1, new 1, dropped 0.

    DAILY VOLUMES
    Date        Normal  Deliverable  Lost  Promised  Short  Out
    2027-06-01     100          100     0         0      0
    2027-06-02     100            0   100         0      0  K1
    2027-06-03     100            0   100        50     50  W2, K1
    2027-06-04     100           60    40        50      0  W2
    2027-06-05     100          100     0        50      0
    2027-06-06     100           40    60         0      0  W1
    2027-06-07     100           40    60         0      0  W1
    2027-06-08     100          100     0         0      0
    Total          800          440   360       150     50

    SHORT DAYS
    2027-06-03 is short by 50
      Town gets 0 of 50
      Bottleneck: K1 (out)

    """
  with_tool(() => {
    expect replan(field, published, "--today 2027-06-03 --move-cost 1000000000000")
      == CommandResult { stdout }
  })
}

test "a job takes the earlier of two nearest days, and dropped jobs stay in order" with scenarios {
  jobs = """
    "jobs": [\{"name": "W1 tubing", "equipment": ["W1"], "days": 1, "crew": "Mechanics"},
             \{"name": "W2 survey", "equipment": ["W2"], "days": 1, "crew": "Wireline"}]
    """
  field = mechanics_away(two_wells(jobs), "2027-06-04", "2027-06-06")
  published = """
    \{"Trunk tie-in": "2027-06-08", "W1 tubing": "2027-06-05", "Pigging": "2027-05-20",
     "W2 survey": "2027-06-07"}
    """
  stdout = """
    CALENDAR
    Job        First day   Last day    Crew       Loss alone  Extra loss  Out
    W1 tubing  2027-06-03  2027-06-03  Mechanics          60          60  W1
    W2 survey  2027-06-07  2027-06-07  Wireline           40          40  W2

    2027-06     01 02 03 04 05 06 07 08
    W1 tubing    .  . ##  .  .  .  .  .
    W2 survey    .  .  .  .  .  . ##  .
    Short days   .  .  .  .  .  .  .  .

    CHANGES
    Job           Published   Now         Shift  Why
    W1 tubing     2027-06-05  2027-06-03     -2  crew
    Trunk tie-in  2027-06-08                     dropped
    Pigging       2027-05-20                     dropped
    Kept 1, moved 1, new 0, dropped 2.

    DAILY VOLUMES
    Date        Normal  Deliverable  Lost  Promised  Short  Out
    2027-06-01     100          100     0         0      0
    2027-06-02     100          100     0         0      0
    2027-06-03     100           40    60         0      0  W1
    2027-06-04     100          100     0         0      0
    2027-06-05     100          100     0         0      0
    2027-06-06     100          100     0         0      0
    2027-06-07     100           60    40         0      0  W2
    2027-06-08     100          100     0         0      0
    Total          800          700   100         0      0

    SHORT DAYS
    None. Every promise is kept.

    """
  with_tool(() => {
    expect replan(field, published, "--today 2027-05-15 --move-cost 0") == CommandResult { stdout }
  })
}

test "exits with 1 and names a job that has begun wrongly, or is too late" with scenarios {
  (published, today, problem) = each(
    ("2027-06-01", "2027-06-02", "has begun, and runs into its crew's days away"),
    ("2027-05-31", "2027-06-01", "has begun, and runs outside its window"),
    ("2027-06-06", "9999-12-31", "has begun, and runs outside its window"),
    ("2027-06-06", "2027-06-06", "has too little window left"),
  )
  with_tool(() => {
    expect replan(interrupted, "\{\"Overhaul\": \"{published}\"}", "--today {today}")
      == CommandResult {
        exit_code: 1,
        stderr: "outages: no calendar exists: \"Overhaul\" {problem}\n",
      }
  })
}

test "exits with 1 and names the jobs that have begun and clash" with scenarios {
  published = `{"Survey": "2027-05-01", "Choke": "2027-05-01"}`
  with_tool(() => {
    expect replan(small, published, "--today 2027-05-02") == CommandResult {
      exit_code: 1,
      stderr: "outages: no calendar exists: \"Survey\", \"Choke\" have begun, "
        + "and clash over a crew or a backup\n",
    }
  })
}

test "--today needs --published" with scenarios {
  with_tool(() => {
    refused = run_command("small.json --today 2027-05-01")
    expect refused.exit_code == 2 and refused.stderr.contains("--today needs --published")
  })
}

// Two wells that reach their outlet by a trunk line and a smaller loop, with these other members.
fn looped(members: Str) -> Text {
  """
    \{"junctions": ["pad", "city"],
     "equipment": [\{"name": "W1", "kind": "well", "to": "pad", "capacity": 300},
                   \{"name": "W2", "kind": "well", "to": "pad", "capacity": 100},
                   \{"name": "Trunk", "kind": "pipe", "from": "pad", "to": "city", "capacity": 400},
                   \{"name": "Loop", "kind": "pipe", "from": "pad", "to": "city", "capacity": 160},
                   \{"name": "Gate", "kind": "outlet", "from": "city", "capacity": 400}],
     {members}}
    """
}

test "a job that starts or ends doesn't end a run of short days" with scenarios {
  field = looped("""
    "from": "2027-06-01", "to": "2027-06-05",
    "commitments": [\{"name": "Town", "outlet": "Gate", "volume": 200}],
    "crews": [\{"name": "Pipeline"}, \{"name": "Wireline"}],
    "jobs": [\{"name": "Trunk tie-in", "equipment": ["Trunk"], "days": 3, "crew": "Pipeline",
               "from": "2027-06-02", "to": "2027-06-04"},
             \{"name": "W2 survey", "equipment": ["W2"], "days": 1, "crew": "Wireline",
               "from": "2027-06-03", "to": "2027-06-03"}]
    """)
  expect_report("-", field, """
    CALENDAR
    Job           First day   Last day    Crew      Loss alone  Extra loss  Out
    Trunk tie-in  2027-06-02  2027-06-04  Pipeline         720         620  Trunk
    W2 survey     2027-06-03  2027-06-03  Wireline         100           0  W2

    2027-06       01 02 03 04 05
    Trunk tie-in   . ## ## ##  .
    W2 survey      .  . ##  .  .
    Short days     . !! !! !!  .

    DAILY VOLUMES
    Date        Normal  Deliverable  Lost  Promised  Short  Out
    2027-06-01     400          400     0       200      0
    2027-06-02     400          160   240       200     40  Trunk
    2027-06-03     400          160   240       200     40  W2, Trunk
    2027-06-04     400          160   240       200     40  Trunk
    2027-06-05     400          400     0       200      0
    Total        2,000        1,280   720     1,000    120

    SHORT DAYS
    2027-06-02 to 2027-06-04 is short by 40 a day, 120 in all
      Town gets 160 of 200 a day, 120 short in all
      Bottleneck: Trunk (out), Loop (full at 160)

    """)
}

test "a run goes on into a new year and season, and totals each commitment" with scenarios {
  field = """
    \{"from": "2027-12-29", "to": "2028-01-03",
     "seasons": [\{"name": "cold", "from": "01-01", "to": "02-28"}],
     "junctions": ["inlet", "sales"],
     "equipment": [\{"name": "W1", "kind": "well", "to": "inlet", "capacity": 9000,
                     "seasonal": \{"cold": 8000}},
                   \{"name": "TrainA", "kind": "compressor", "from": "inlet", "to": "sales",
                     "capacity": 5000, "backup": "TrainB"},
                   \{"name": "TrainB", "kind": "compressor", "from": "inlet", "to": "sales",
                     "capacity": 5000},
                   \{"name": "Gate", "kind": "outlet", "from": "sales", "capacity": 9000}],
     "commitments": [\{"name": "Town", "outlet": "Gate", "volume": 4000},
                     \{"name": "Station", "outlet": "Gate", "volume": 1500},
                     \{"name": "Trader", "outlet": "Gate", "volume": 1200}],
     "crews": [\{"name": "Mechanics"}],
     "jobs": [\{"name": "A turnaround", "equipment": ["TrainA"], "days": 4, "crew": "Mechanics",
                "from": "2027-12-30", "to": "2028-01-02"}]}
    """
  expect_report("-", field, """
    CALENDAR
    Job           First day   Last day    Crew       Loss alone  Extra loss  Out
    A turnaround  2027-12-30  2028-01-02  Mechanics      14,000      14,000  TrainA

    2027-12       29 30 31
    A turnaround   . ## ##
    Short days     . !! !!

    2028-01       01 02 03
    A turnaround  ## ##  .
    Short days    !! !!  .

    DAILY VOLUMES
    Date        Normal  Deliverable    Lost  Promised  Short  Out
    2027-12-29   9,000        9,000       0     6,700      0
    2027-12-30   9,000        5,000   4,000     6,700  1,700  TrainA
    2027-12-31   9,000        5,000   4,000     6,700  1,700  TrainA
    2028-01-01   8,000        5,000   3,000     6,700  1,700  TrainA
    2028-01-02   8,000        5,000   3,000     6,700  1,700  TrainA
    2028-01-03   8,000        8,000       0     6,700      0
    Total       51,000       37,000  14,000    40,200  6,800

    SHORT DAYS
    2027-12-30 to 2028-01-02 is short by 1,700 a day, 6,800 in all
      Station gets 1,000 of 1,500 a day, 2,000 short in all
      Trader gets 0 of 1,200 a day, 4,800 short in all
      Bottleneck: TrainA (out), TrainB (full at 5,000)

    """)
}

test "a day that isn't short ends a run, and a single day keeps its form" with scenarios {
  field = looped("""
    "from": "2027-06-01", "to": "2027-06-04",
    "commitments": [\{"name": "Town", "outlet": "Gate", "volume": 200}],
    "crews": [\{"name": "Pipeline"}],
    "jobs": [\{"name": "Trunk pigging", "equipment": ["Trunk"], "days": 2, "crew": "Pipeline",
               "from": "2027-06-01", "to": "2027-06-02"},
             \{"name": "Trunk valve", "equipment": ["Trunk"], "days": 1, "crew": "Pipeline",
               "from": "2027-06-04", "to": "2027-06-04"}]
    """)
  expect_report("-", field, """
    CALENDAR
    Job            First day   Last day    Crew      Loss alone  Extra loss  Out
    Trunk pigging  2027-06-01  2027-06-02  Pipeline         480         480  Trunk
    Trunk valve    2027-06-04  2027-06-04  Pipeline         240         240  Trunk

    2027-06        01 02 03 04
    Trunk pigging  ## ##  .  .
    Trunk valve     .  .  . ##
    Short days     !! !!  . !!

    DAILY VOLUMES
    Date        Normal  Deliverable  Lost  Promised  Short  Out
    2027-06-01     400          160   240       200     40  Trunk
    2027-06-02     400          160   240       200     40  Trunk
    2027-06-03     400          400     0       200      0
    2027-06-04     400          160   240       200     40  Trunk
    Total        1,600          880   720       800    120

    SHORT DAYS
    2027-06-01 to 2027-06-02 is short by 40 a day, 80 in all
      Town gets 160 of 200 a day, 80 short in all
      Bottleneck: Trunk (out), Loop (full at 160)
    2027-06-04 is short by 40
      Town gets 160 of 200
      Bottleneck: Trunk (out), Loop (full at 160)

    """)
}

test "a run ends when another commitment or promise goes short, by the same amount" with scenarios {
  field = looped("""
    "from": "2027-06-01", "to": "2027-06-06",
    "seasons": [\{"name": "firing", "from": "06-05", "to": "06-30"}],
    "commitments": [\{"name": "Town", "outlet": "Gate", "volume": 100, "to": "2027-06-04"},
                    \{"name": "Bakery", "outlet": "Gate", "volume": 80, "from": "2027-06-05"},
                    \{"name": "Mill", "outlet": "Gate", "volume": 100, "to": "2027-06-02"},
                    \{"name": "Kiln", "outlet": "Gate", "volume": 100, "from": "2027-06-03",
                      "seasonal": \{"firing": 120}}],
    "crews": [\{"name": "Pipeline"}],
    "jobs": [\{"name": "Trunk relay", "equipment": ["Trunk"], "days": 6, "crew": "Pipeline",
               "from": "2027-06-01", "to": "2027-06-06"}]
    """)
  expect_report("-", field, """
    CALENDAR
    Job          First day   Last day    Crew      Loss alone  Extra loss  Out
    Trunk relay  2027-06-01  2027-06-06  Pipeline       1,440       1,440  Trunk

    2027-06      01 02 03 04 05 06
    Trunk relay  ## ## ## ## ## ##
    Short days   !! !! !! !! !! !!

    DAILY VOLUMES
    Date        Normal  Deliverable   Lost  Promised  Short  Out
    2027-06-01     400          160    240       200     40  Trunk
    2027-06-02     400          160    240       200     40  Trunk
    2027-06-03     400          160    240       200     40  Trunk
    2027-06-04     400          160    240       200     40  Trunk
    2027-06-05     400          160    240       200     40  Trunk
    2027-06-06     400          160    240       200     40  Trunk
    Total        2,400          960  1,440     1,200    240

    SHORT DAYS
    2027-06-01 to 2027-06-02 is short by 40 a day, 80 in all
      Mill gets 60 of 100 a day, 80 short in all
      Bottleneck: Trunk (out), Loop (full at 160)
    2027-06-03 to 2027-06-04 is short by 40 a day, 80 in all
      Kiln gets 60 of 100 a day, 80 short in all
      Bottleneck: Trunk (out), Loop (full at 160)
    2027-06-05 to 2027-06-06 is short by 40 a day, 80 in all
      Kiln gets 80 of 120 a day, 80 short in all
      Bottleneck: Trunk (out), Loop (full at 160)

    """)
}

test "a run ends when the shortfall with nothing out changes" with scenarios {
  field = """
    \{"from": "2027-05-30", "to": "2027-06-03",
     "seasons": [\{"name": "summer", "from": "06-01", "to": "08-31"}],
     "junctions": ["pad", "city"],
     "equipment": [\{"name": "W1", "kind": "well", "to": "pad", "capacity": 300},
                   \{"name": "Trunk", "kind": "pipe", "from": "pad", "to": "city", "capacity": 400,
                     "seasonal": \{"summer": 30}},
                   \{"name": "Loop", "kind": "pipe", "from": "pad", "to": "city",
                     "capacity": 160},
                   \{"name": "Gate", "kind": "outlet", "from": "city", "capacity": 400}],
     "commitments": [\{"name": "Town", "outlet": "Gate", "volume": 200}],
     "crews": [\{"name": "Pipeline"}],
     "jobs": [\{"name": "Trunk relay", "equipment": ["Trunk"], "days": 4, "crew": "Pipeline",
                "from": "2027-05-30", "to": "2027-06-02"}]}
    """
  expect_report("-", field, """
    CALENDAR
    Job          First day   Last day    Crew      Loss alone  Extra loss  Out
    Trunk relay  2027-05-30  2027-06-02  Pipeline         340         340  Trunk

    2027-05      30 31
    Trunk relay  ## ##
    Short days   !! !!

    2027-06      01 02 03
    Trunk relay  ## ##  .
    Short days   !! !! !!

    DAILY VOLUMES
    Date        Normal  Deliverable  Lost  Promised  Short  Out
    2027-05-30     300          160   140       200     40  Trunk
    2027-05-31     300          160   140       200     40  Trunk
    2027-06-01     190          160    30       200     40  Trunk
    2027-06-02     190          160    30       200     40  Trunk
    2027-06-03     190          190     0       200     10
    Total        1,170          830   340     1,000    170

    SHORT DAYS
    2027-05-30 to 2027-05-31 is short by 40 a day, 80 in all
      Town gets 160 of 200 a day, 80 short in all
      Bottleneck: Trunk (out), Loop (full at 160)
    2027-06-01 to 2027-06-02 is short by 40 a day (10 even with nothing out), 80 in all
      Town gets 160 of 200 a day, 80 short in all
      Bottleneck: Trunk (out), Loop (full at 160)
    2027-06-03 is short by 10 (10 even with nothing out)
      Town gets 190 of 200
      Bottleneck: Trunk (full at 30), Loop (full at 160)

    """)
}

test "a revision's run goes on past --today" with scenarios {
  field = looped("""
    "from": "2027-06-01", "to": "2027-06-06",
    "commitments": [\{"name": "Town", "outlet": "Gate", "volume": 200}],
    "crews": [\{"name": "Pipeline"}],
    "jobs": [\{"name": "Trunk tie-in", "equipment": ["Trunk"], "days": 4, "crew": "Pipeline",
               "from": "2027-06-01", "to": "2027-06-06"},
             \{"name": "Loop pigging", "equipment": ["Loop"], "days": 1, "crew": "Pipeline",
               "from": "2027-06-01", "to": "2027-06-06"}]
    """)
  published = `{"Trunk tie-in": "2027-06-01", "Loop pigging": "2027-06-04"}`
  stdout = """
    CALENDAR
    Job           First day   Last day    Crew      Loss alone  Extra loss  Out
    Trunk tie-in  2027-06-01  2027-06-04  Pipeline         960         960  Trunk
    Loop pigging  2027-06-05  2027-06-05  Pipeline           0           0  Loop

    2027-06       01 02 03 04 05 06
    Trunk tie-in  ## ## ## ##  .  .
    Loop pigging   .  .  .  . ##  .
    Short days    !! !! !! !!  .  .

    CHANGES
    Job           Published   Now         Shift  Why
    Loop pigging  2027-06-04  2027-06-05     +1  crew
    Kept 1, moved 1, new 0, dropped 0.

    DAILY VOLUMES
    Date        Normal  Deliverable  Lost  Promised  Short  Out
    2027-06-01     400          160   240       200     40  Trunk
    2027-06-02     400          160   240       200     40  Trunk
    2027-06-03     400          160   240       200     40  Trunk
    2027-06-04     400          160   240       200     40  Trunk
    2027-06-05     400          400     0       200      0  Loop
    2027-06-06     400          400     0       200      0
    Total        2,400        1,440   960     1,200    160

    SHORT DAYS
    2027-06-01 to 2027-06-04 is short by 40 a day, 160 in all
      Town gets 160 of 200 a day, 160 short in all
      Bottleneck: Trunk (out), Loop (full at 160)

    FLOWS ON 2027-06-03
    Equipment  From  To    Flow  Capacity
    W1               pad    160       300
    W2               pad      0       100
    Trunk      pad   city     0       out
    Loop       pad   city   160       160
    Gate       city         160       400

    """
  with_tool(() => {
    expect replan(field, published, "--today 2027-06-03 --flows 2027-06-03")
      == CommandResult { stdout }
  })
}

test "a change in a promise that's kept doesn't end a run" with scenarios {
  field = """
    \{"from": "2027-06-01", "to": "2027-06-04",
     "junctions": ["pad", "city", "mill"],
     "equipment": [\{"name": "W1", "kind": "well", "to": "pad", "capacity": 300},
                   \{"name": "Trunk", "kind": "pipe", "from": "pad", "to": "city",
                     "capacity": 400},
                   \{"name": "Gate", "kind": "outlet", "from": "city", "capacity": 400},
                   \{"name": "Mill tap", "kind": "outlet", "from": "mill", "capacity": 50}],
     "commitments": [\{"name": "Town", "outlet": "Gate", "volume": 200, "from": "2027-06-03"},
                     \{"name": "Mill", "outlet": "Mill tap", "volume": 30}],
     "crews": [],
     "jobs": []}
    """
  expect_report("-", field, """
    CALENDAR
    There are no jobs.

    DAILY VOLUMES
    Date        Normal  Deliverable  Lost  Promised  Short  Out
    2027-06-01     300          300     0        30     30
    2027-06-02     300          300     0        30     30
    2027-06-03     300          300     0       230     30
    2027-06-04     300          300     0       230     30
    Total        1,200        1,200     0       520    120

    SHORT DAYS
    2027-06-01 to 2027-06-04 is short by 30 a day (30 even with nothing out), 120 in all
      Mill gets 0 of 30 a day, 120 short in all
      Bottleneck: no route from any well to Mill tap

    """)
}

// Nothing is promised in the first week, so that's the one for the jobs on Big.
const two_weeks = """
  \{"from": "2027-01-11", "to": "2027-01-22", "junctions": ["pad"],
   "equipment": [\{"name": "Big", "kind": "well", "to": "pad", "capacity": 300},
                 \{"name": "Small", "kind": "well", "to": "pad", "capacity": 100},
                 \{"name": "Gate", "kind": "outlet", "from": "pad", "capacity": 400}],
   "commitments": [\{"name": "Town", "outlet": "Gate", "volume": 300, "from": "2027-01-18"}],
   "crews": [\{"name": "C", "away": [\{"from": "2027-01-16", "to": "2027-01-17"}]},
             \{"name": "Survey"}],
   "jobs": [JOBS]}
  """

const s1 = `{"name": "S1", "equipment": ["Small"], "days": 4, "crew": "C", "to": "2027-01-21"}`
const s2 = `{"name": "S2", "equipment": ["Small"], "days": 1, "crew": "C"}`
const b1 = `{"name": "B1", "equipment": ["Big"], "days": 3, "crew": "C"}`
const b2 = `{"name": "B2", "equipment": ["Big"], "days": 2, "crew": "C", "from": "2027-01-13"}`

test "two pairs of jobs trade weeks to keep a promise" with scenarios {
  stdout = """
    CALENDAR
    Job  First day   Last day    Crew  Loss alone  Extra loss  Out
    B1   2027-01-11  2027-01-13  C            900         900  Big
    B2   2027-01-14  2027-01-15  C            600         600  Big
    S1   2027-01-18  2027-01-21  C            400         400  Small
    S2   2027-01-22  2027-01-22  C            100         100  Small

    2027-01     11 12 13 14 15 16 17 18 19 20 21 22
    B1          ## ## ##  .  .  .  .  .  .  .  .  .
    B2           .  .  . ## ##  .  .  .  .  .  .  .
    S1           .  .  .  .  .  .  . ## ## ## ##  .
    S2           .  .  .  .  .  .  .  .  .  .  . ##
    Short days   .  .  .  .  .  .  .  .  .  .  .  .

    DAILY VOLUMES
    Date        Normal  Deliverable   Lost  Promised  Short  Out
    2027-01-11     400          100    300         0      0  Big
    2027-01-12     400          100    300         0      0  Big
    2027-01-13     400          100    300         0      0  Big
    2027-01-14     400          100    300         0      0  Big
    2027-01-15     400          100    300         0      0  Big
    2027-01-16     400          400      0         0      0
    2027-01-17     400          400      0         0      0
    2027-01-18     400          300    100       300      0  Small
    2027-01-19     400          300    100       300      0  Small
    2027-01-20     400          300    100       300      0  Small
    2027-01-21     400          300    100       300      0  Small
    2027-01-22     400          300    100       300      0  Small
    Total        4,800        2,800  2,000     1,500      0

    SHORT DAYS
    None. Every promise is kept.

    """
  expect_report("-", two_weeks.replace("JOBS", "{s1}, {s2}, {b1}, {b2}"), stdout)
}

test "a revision moves all four jobs to keep a promise" with scenarios {
  stdout = """
    CALENDAR
    Job  First day   Last day    Crew  Loss alone  Extra loss  Out
    B1   2027-01-11  2027-01-13  C            900         900  Big
    B2   2027-01-14  2027-01-15  C            600         600  Big
    S1   2027-01-18  2027-01-21  C            400         400  Small
    S2   2027-01-22  2027-01-22  C            100         100  Small

    2027-01     11 12 13 14 15 16 17 18 19 20 21 22
    B1          ## ## ##  .  .  .  .  .  .  .  .  .
    B2           .  .  . ## ##  .  .  .  .  .  .  .
    S1           .  .  .  .  .  .  . ## ## ## ##  .
    S2           .  .  .  .  .  .  .  .  .  .  . ##
    Short days   .  .  .  .  .  .  .  .  .  .  .  .

    CHANGES
    Job  Published   Now         Shift  Why
    B1   2027-01-18  2027-01-11     -7  crew
    B2   2027-01-21  2027-01-14     -7  crew
    S1   2027-01-12  2027-01-18     +6  crew
    S2   2027-01-11  2027-01-22    +11  crew
    Kept 0, moved 4, new 0, dropped 0.

    DAILY VOLUMES
    Date        Normal  Deliverable   Lost  Promised  Short  Out
    2027-01-11     400          100    300         0      0  Big
    2027-01-12     400          100    300         0      0  Big
    2027-01-13     400          100    300         0      0  Big
    2027-01-14     400          100    300         0      0  Big
    2027-01-15     400          100    300         0      0  Big
    2027-01-16     400          400      0         0      0
    2027-01-17     400          400      0         0      0
    2027-01-18     400          300    100       300      0  Small
    2027-01-19     400          300    100       300      0  Small
    2027-01-20     400          300    100       300      0  Small
    2027-01-21     400          300    100       300      0  Small
    2027-01-22     400          300    100       300      0  Small
    Total        4,800        2,800  2,000     1,500      0

    SHORT DAYS
    None. Every promise is kept.

    """
  field = two_weeks.replace("JOBS", "{s1}, {s2}, {b1}, {b2}")
  published = `{"S1": "2027-01-12", "S2": "2027-01-11", "B1": "2027-01-18", "B2": "2027-01-21"}`
  with_tool(() => { expect replan(field, published) == CommandResult { stdout } })
}

test "five jobs leave the least shortfall, where some can't be avoided" with scenarios {
  stdout = """
    CALENDAR
    Job         First day   Last day    Crew    Loss alone  Extra loss  Out
    B1          2027-01-11  2027-01-13  C              900           0  Big
    Big survey  2027-01-11  2027-01-15  Survey       1,500           0  Big
    B2          2027-01-14  2027-01-15  C              600           0  Big
    S1          2027-01-18  2027-01-21  C              400         400  Small
    S2          2027-01-22  2027-01-22  C              100         100  Small

    2027-01     11 12 13 14 15 16 17 18 19 20 21 22
    B1          ## ## ##  .  .  .  .  .  .  .  .  .
    Big survey  ## ## ## ## ##  .  .  .  .  .  .  .
    B2           .  .  . ## ##  .  .  .  .  .  .  .
    S1           .  .  .  .  .  .  . ## ## ## ##  .
    S2           .  .  .  .  .  .  .  .  .  .  . ##
    Short days   .  .  .  .  .  .  . !! !! !! !! !!

    DAILY VOLUMES
    Date        Normal  Deliverable   Lost  Promised  Short  Out
    2027-01-11     400          100    300         0      0  Big
    2027-01-12     400          100    300         0      0  Big
    2027-01-13     400          100    300         0      0  Big
    2027-01-14     400          100    300         0      0  Big
    2027-01-15     400          100    300         0      0  Big
    2027-01-16     400          400      0         0      0
    2027-01-17     400          400      0         0      0
    2027-01-18     400          300    100       310     10  Small
    2027-01-19     400          300    100       310     10  Small
    2027-01-20     400          300    100       310     10  Small
    2027-01-21     400          300    100       310     10  Small
    2027-01-22     400          300    100       310     10  Small
    Total        4,800        2,800  2,000     1,550     50

    SHORT DAYS
    2027-01-18 to 2027-01-22 is short by 10 a day, 50 in all
      Town gets 300 of 310 a day, 50 short in all
      Bottleneck: Big (full at 300), Small (out)

    """
  survey = `{"name": "Big survey", "equipment": ["Big"], "days": 5, "crew": "Survey"}`
  field = two_weeks.replace("JOBS", "{b1}, {s1}, {b2}, {s2}, {survey}")
  expect_report("-", field.replace(`"volume": 300`, `"volume": 310`), stdout)
}

test "a run ends where its bottleneck changes, even for a job that costs nothing" with scenarios {
  field = """
    \{"from": "2027-06-01", "to": "2027-06-10", "junctions": ["a", "b"],
     "equipment": [\{"name": "W", "kind": "well", "to": "a", "capacity": 100},
                   \{"name": "K", "kind": "compressor", "from": "a", "to": "b", "capacity": 100},
                   \{"name": "Gate", "kind": "outlet", "from": "b", "capacity": 100}],
     "commitments": [\{"name": "Town", "outlet": "Gate", "volume": 50}],
     "crews": [\{"name": "M"}, \{"name": "I"}],
     "jobs": [\{"name": "K overhaul", "equipment": ["K"], "days": 10, "crew": "M"},
              \{"name": "Gate meter", "equipment": ["Gate"], "days": 1, "crew": "I",
               "from": "2027-06-05", "to": "2027-06-05"}]}
    """
  stdout = """
    CALENDAR
    Job         First day   Last day    Crew  Loss alone  Extra loss  Out
    K overhaul  2027-06-01  2027-06-10  M          1,000         900  K
    Gate meter  2027-06-05  2027-06-05  I            100           0  Gate

    2027-06     01 02 03 04 05 06 07 08 09 10
    K overhaul  ## ## ## ## ## ## ## ## ## ##
    Gate meter   .  .  .  . ##  .  .  .  .  .
    Short days  !! !! !! !! !! !! !! !! !! !!

    DAILY VOLUMES
    Date        Normal  Deliverable   Lost  Promised  Short  Out
    2027-06-01     100            0    100        50     50  K
    2027-06-02     100            0    100        50     50  K
    2027-06-03     100            0    100        50     50  K
    2027-06-04     100            0    100        50     50  K
    2027-06-05     100            0    100        50     50  K, Gate
    2027-06-06     100            0    100        50     50  K
    2027-06-07     100            0    100        50     50  K
    2027-06-08     100            0    100        50     50  K
    2027-06-09     100            0    100        50     50  K
    2027-06-10     100            0    100        50     50  K
    Total        1,000            0  1,000       500    500

    SHORT DAYS
    2027-06-01 to 2027-06-04 is short by 50 a day, 200 in all
      Town gets 0 of 50 a day, 200 short in all
      Bottleneck: K (out)
    2027-06-05 is short by 50
      Town gets 0 of 50
      Bottleneck: Gate (out)
    2027-06-06 to 2027-06-10 is short by 50 a day, 250 in all
      Town gets 0 of 50 a day, 250 short in all
      Bottleneck: K (out)

    """
  expect_report("-", field, stdout)
}
