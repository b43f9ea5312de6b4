// Revising a calendar, with --published, --today and --move-cost.
import server/scenarios { CommandResult, run_command }
import /src/main { replan, with_tool }
import ./fields { field_on, overhaul, small, two_wells }

// The mechanics' day away falls inside the job, unless it starts after that.
const interrupted = field_on(two_wells, `
  "from": "2027-06-01", "to": "2027-06-08",
  "crews": [{"name": "Mechanics", "away": [{"from": "2027-06-04", "to": "2027-06-04"}]},
            {"name": "Wireline"}, {"name": "Vendor"}],
  "jobs": [{"name": "Overhaul", "equipment": ["K1"], "days": 4, "crew": "Mechanics"}]
  `)

const later = field_on(two_wells, `
  "from": "2027-06-01", "to": "2027-06-08",
  "crews": [{"name": "Mechanics"}, {"name": "Wireline"}, {"name": "Vendor"}],
  "jobs": [{"name": "K1 overhaul", "equipment": ["K1"], "days": 3, "crew": "Mechanics"},
           {"name": "W1 tubing", "equipment": ["W1"], "days": 2, "crew": "Wireline",
            "from": "2027-06-02", "to": "2027-06-08"},
           {"name": "Meter swap", "equipment": ["Gate"], "days": 1, "crew": "Vendor",
            "from": "2027-06-06", "to": "2027-06-08"}]
  `)

test "a job stays on its published day, or as near as it can" with scenarios {
  field = field_on(two_wells, `
    "from": "2027-06-01", "to": "2027-06-08",
    "crews": [{"name": "Mechanics"}, {"name": "Wireline"}, {"name": "Vendor"}],
    "jobs": [{"name": "A", "equipment": ["K1"], "days": 1, "crew": "Vendor"}]
    `)
  with_tool(() => {
    expect replan(field, `{"A": "2027-06-05"}`).stdout.contains("A    2027-06-05  2027-06-05")
    expect replan(field, `{"A": "9999-12-31"}`).stdout.contains("A    2027-06-08  2027-06-08")
  })
}

test "exits with 2 for a published calendar that's missing, or repeats a name" with scenarios {
  with_tool(() => {
    expect run_command("small.json --published x") == CommandResult {
      exit_code: 2,
      stderr: "outages: --published: \"x\": no such file or folder\n",
    }

    expect replan(interrupted, `{"Overhaul": "2027-06-01", "Overhaul": "2027-06-05"}`)
      == CommandResult {
        exit_code: 2,
        stderr: "outages: --published: \"Overhaul\": appears twice\n",
      }
  })
}

test "--move-cost needs --published, and a whole volume up to a trillion" with scenarios {
  with_tool(() => {
    expect run_command("small.json --move-cost 0").exit_code == 2
    for cost in ["-1", "1.5", "1000000000001"] {
      expect replan(small, `{}`, "--move-cost {cost}").exit_code == 2
    }
  })
}

test "a calendar is saved and revised in one file, and then has nothing to change" with scenarios {
  stdout = """
    CALENDAR
    Job          First day   Last day    Crew       Loss alone  Extra loss  Out
    K1 overhaul  2027-06-01  2027-06-03  Mechanics         300         180  K1
    W1 tubing    2027-06-02  2027-06-03  Wireline          120           0  W1
    Meter swap   2027-06-06  2027-06-06  Vendor            100         100  Gate

    2027-06      01 02 03 04 05 06 07 08
    K1 overhaul  ## ## ##  .  .  .  .  .
    W1 tubing     . ## ##  .  .  .  .  .
    Meter swap    .  .  .  .  . ##  .  .
    Short days    .  .  .  .  .  .  .  .

    CHANGES
    Job         Published   Now         Shift  Why
    Meter swap              2027-06-06         new
    W2 survey   2027-06-01                     dropped
    Kept 2, moved 0, new 1, dropped 1.

    DAILY VOLUMES
    Date        Normal  Deliverable  Lost  Promised  Short  Out
    2027-06-01     100            0   100         0      0  K1
    2027-06-02     100            0   100         0      0  W1, K1
    2027-06-03     100            0   100         0      0  W1, K1
    2027-06-04     100          100     0         0      0
    2027-06-05     100          100     0         0      0
    2027-06-06     100            0   100         0      0  Gate
    2027-06-07     100          100     0         0      0
    2027-06-08     100          100     0         0      0
    Total          800          400   400         0      0

    SHORT DAYS
    None. Every promise is kept.

    """
  revise = "- --published calendar.json --save calendar.json"
  with_tool(() => {
    expect run_command("- --save calendar.json", input: overhaul).exit_code == 0
    expect run_command(revise, input: later) == CommandResult { stdout }
    expect run_command(revise, input: later).stdout
      .contains("\n\nCHANGES\nKept 3, moved 0, new 0, dropped 0.\n\nDAILY VOLUMES\n")
  })
}

test "with a move cost of 40, a job moves to save 60 but not 40" with scenarios {
  field = field_on(two_wells, `
    "from": "2027-06-01", "to": "2027-06-06",
    "crews": [{"name": "Mechanics", "away": [{"from": "2027-06-01", "to": "2027-06-04"}]},
              {"name": "Wireline"}, {"name": "Vendor"}],
    "jobs": [{"name": "K1 overhaul", "equipment": ["K1"], "days": 2, "crew": "Mechanics"},
             {"name": "W1 tubing", "equipment": ["W1"], "days": 1, "crew": "Wireline"},
             {"name": "W2 survey", "equipment": ["W2"], "days": 1, "crew": "Wireline"}]
    `)
  published = `{"K1 overhaul": "2027-06-01", "W1 tubing": "2027-06-01", "W2 survey": "2027-06-02"}`
  stdout = """
    CALENDAR
    Job          First day   Last day    Crew       Loss alone  Extra loss  Out
    W2 survey    2027-06-02  2027-06-02  Wireline           40          40  W2
    K1 overhaul  2027-06-05  2027-06-06  Mechanics         200         140  K1
    W1 tubing    2027-06-05  2027-06-05  Wireline           60           0  W1

    2027-06      01 02 03 04 05 06
    W2 survey     . ##  .  .  .  .
    K1 overhaul   .  .  .  . ## ##
    W1 tubing     .  .  .  . ##  .
    Short days    .  .  .  .  .  .

    CHANGES
    Job          Published   Now         Shift  Why
    K1 overhaul  2027-06-01  2027-06-05     +4  crew
    W1 tubing    2027-06-01  2027-06-05     +4  gas
    Kept 1, moved 2, new 0, dropped 0.

    DAILY VOLUMES
    Date        Normal  Deliverable  Lost  Promised  Short  Out
    2027-06-01     100          100     0         0      0
    2027-06-02     100           60    40         0      0  W2
    2027-06-03     100          100     0         0      0
    2027-06-04     100          100     0         0      0
    2027-06-05     100            0   100         0      0  W1, K1
    2027-06-06     100            0   100         0      0  K1
    Total          600          360   240         0      0

    SHORT DAYS
    None. Every promise is kept.

    """
  with_tool(() => {
    expect replan(field, published, "--move-cost 40") == CommandResult { stdout }
  })
}

test "an overrun keeps its first day, and moves the jobs in its way" with scenarios {
  field = `
    {"from": "2027-06-01", "to": "2027-06-08", "junctions": ["pad", "hub"],
     "equipment": [{"name": "W1", "kind": "well", "to": "pad", "capacity": 60},
                   {"name": "W2", "kind": "well", "to": "pad", "capacity": 40},
                   {"name": "K1", "kind": "compressor", "from": "pad", "to": "hub",
                    "capacity": 100},
                   {"name": "K2", "kind": "compressor", "from": "pad", "to": "hub",
                    "capacity": 50, "backup": "K1"},
                   {"name": "Gate", "kind": "outlet", "from": "hub", "capacity": 100}],
     "crews": [{"name": "Mechanics"}, {"name": "Wireline"}, {"name": "Vendor"}],
     "jobs": [{"name": "K1 overhaul", "equipment": ["K1"], "days": 4, "crew": "Mechanics"},
              {"name": "K2 service", "equipment": ["K2"], "days": 1, "crew": "Vendor"},
              {"name": "W2 choke", "equipment": ["W2"], "days": 1, "crew": "Mechanics"},
              {"name": "W1 tubing", "equipment": ["W1"], "days": 2, "crew": "Wireline",
               "from": "2027-06-07", "to": "2027-06-08"}]}
    `
  published = `
    {"K1 overhaul": "2027-06-01", "K2 service": "2027-06-03", "W2 choke": "2027-06-04",
     "W1 tubing": "2027-06-06"}
    `
  stdout = """
    CALENDAR
    Job          First day   Last day    Crew       Loss alone  Extra loss  Out
    K1 overhaul  2027-06-01  2027-06-04  Mechanics         200         200  K1
    K2 service   2027-06-05  2027-06-05  Vendor              0           0  K2
    W2 choke     2027-06-05  2027-06-05  Mechanics          40          40  W2
    W1 tubing    2027-06-07  2027-06-08  Wireline          120         120  W1

    2027-06      01 02 03 04 05 06 07 08
    K1 overhaul  ## ## ## ##  .  .  .  .
    K2 service    .  .  .  . ##  .  .  .
    W2 choke      .  .  .  . ##  .  .  .
    W1 tubing     .  .  .  .  .  . ## ##
    Short days    .  .  .  .  .  .  .  .

    CHANGES
    Job         Published   Now         Shift  Why
    K2 service  2027-06-03  2027-06-05     +2  backup
    W2 choke    2027-06-04  2027-06-05     +1  crew
    W1 tubing   2027-06-06  2027-06-07     +1  window
    Kept 1, moved 3, new 0, dropped 0.

    DAILY VOLUMES
    Date        Normal  Deliverable  Lost  Promised  Short  Out
    2027-06-01     100           50    50         0      0  K1
    2027-06-02     100           50    50         0      0  K1
    2027-06-03     100           50    50         0      0  K1
    2027-06-04     100           50    50         0      0  K1
    2027-06-05     100           60    40         0      0  W2, K2
    2027-06-06     100          100     0         0      0
    2027-06-07     100           40    60         0      0  W1
    2027-06-08     100           40    60         0      0  W1
    Total          800          440   360         0      0

    SHORT DAYS
    None. Every promise is kept.

    """
  with_tool(() => {
    expect replan(field, published, "--today 2027-06-02") == CommandResult { stdout }
  })
}

test "a job moves to keep a promise whatever a move costs, unless it has begun" with scenarios {
  field = field_on(two_wells, `
    "from": "2027-06-01", "to": "2027-06-08",
    "commitments": [{"name": "Town", "outlet": "Gate", "volume": 50,
                     "from": "2027-06-03", "to": "2027-06-05"}],
    "crews": [{"name": "Mechanics"}, {"name": "Wireline"}, {"name": "Vendor"}],
    "jobs": [{"name": "K1 overhaul", "equipment": ["K1"], "days": 2, "crew": "Mechanics"},
             {"name": "W1 tubing", "equipment": ["W1"], "days": 2, "crew": "Wireline"},
             {"name": "W2 survey", "equipment": ["W2"], "days": 2, "crew": "Vendor"}]
    `)
  published = `{"K1 overhaul": "2027-06-02", "W1 tubing": "2027-06-03"}`
  stdout = """
    CALENDAR
    Job          First day   Last day    Crew       Loss alone  Extra loss  Out
    K1 overhaul  2027-06-02  2027-06-03  Mechanics         200         160  K1
    W2 survey    2027-06-03  2027-06-04  Vendor             80          40  W2
    W1 tubing    2027-06-06  2027-06-07  Wireline          120         120  W1

    2027-06      01 02 03 04 05 06 07 08
    K1 overhaul   . ## ##  .  .  .  .  .
    W2 survey     .  . ## ##  .  .  .  .
    W1 tubing     .  .  .  .  . ## ##  .
    Short days    .  . !!  .  .  .  .  .

    CHANGES
    Job        Published   Now         Shift  Why
    W2 survey              2027-06-03         new
    W1 tubing  2027-06-03  2027-06-06     +3  promises
    Kept 1, moved 1, new 1, dropped 0.

    DAILY VOLUMES
    Date        Normal  Deliverable  Lost  Promised  Short  Out
    2027-06-01     100          100     0         0      0
    2027-06-02     100            0   100         0      0  K1
    2027-06-03     100            0   100        50     50  W2, K1
    2027-06-04     100           60    40        50      0  W2
    2027-06-05     100          100     0        50      0
    2027-06-06     100           40    60         0      0  W1
    2027-06-07     100           40    60         0      0  W1
    2027-06-08     100          100     0         0      0
    Total          800          440   360       150     50

    SHORT DAYS
    2027-06-03 is short by 50
      Town gets 0 of 50
      Bottleneck: K1 (out)

    """
  with_tool(() => {
    expect replan(field, published, "--today 2027-06-03 --move-cost 1000000000000")
      == CommandResult { stdout }
  })
}

test "a job takes the earlier of two nearest days, and dropped jobs stay in order" with scenarios {
  field = field_on(two_wells, `
    "from": "2027-06-01", "to": "2027-06-08",
    "crews": [{"name": "Mechanics", "away": [{"from": "2027-06-04", "to": "2027-06-06"}]},
              {"name": "Wireline"}, {"name": "Vendor"}],
    "jobs": [{"name": "W1 tubing", "equipment": ["W1"], "days": 1, "crew": "Mechanics"},
             {"name": "W2 survey", "equipment": ["W2"], "days": 1, "crew": "Wireline"}]
    `)
  published = `
    {"Trunk tie-in": "2027-06-08", "W1 tubing": "2027-06-05", "Pigging": "2027-05-20",
     "W2 survey": "2027-06-07"}
    `
  stdout = """
    CALENDAR
    Job        First day   Last day    Crew       Loss alone  Extra loss  Out
    W1 tubing  2027-06-03  2027-06-03  Mechanics          60          60  W1
    W2 survey  2027-06-07  2027-06-07  Wireline           40          40  W2

    2027-06     01 02 03 04 05 06 07 08
    W1 tubing    .  . ##  .  .  .  .  .
    W2 survey    .  .  .  .  .  . ##  .
    Short days   .  .  .  .  .  .  .  .

    CHANGES
    Job           Published   Now         Shift  Why
    W1 tubing     2027-06-05  2027-06-03     -2  crew
    Trunk tie-in  2027-06-08                     dropped
    Pigging       2027-05-20                     dropped
    Kept 1, moved 1, new 0, dropped 2.

    DAILY VOLUMES
    Date        Normal  Deliverable  Lost  Promised  Short  Out
    2027-06-01     100          100     0         0      0
    2027-06-02     100          100     0         0      0
    2027-06-03     100           40    60         0      0  W1
    2027-06-04     100          100     0         0      0
    2027-06-05     100          100     0         0      0
    2027-06-06     100          100     0         0      0
    2027-06-07     100           60    40         0      0  W2
    2027-06-08     100          100     0         0      0
    Total          800          700   100         0      0

    SHORT DAYS
    None. Every promise is kept.

    """
  with_tool(() => {
    expect replan(field, published, "--today 2027-05-15 --move-cost 0") == CommandResult { stdout }
  })
}

test "exits with 1 and names a job that has begun wrongly, or is too late" with scenarios {
  (published, today, problem) = each(
    ("2027-06-01", "2027-06-02", "has begun, and runs into its crew's days away"),
    ("2027-05-31", "2027-06-01", "has begun, and runs outside its window"),
    ("2027-06-06", "9999-12-31", "has begun, and runs outside its window"),
    ("2027-06-06", "2027-06-06", "has too little window left"),
  )
  with_tool(() => {
    expect replan(interrupted, "\{\"Overhaul\": \"{published}\"}", "--today {today}")
      == CommandResult {
        exit_code: 1,
        stderr: "outages: no calendar exists: \"Overhaul\" {problem}\n",
      }
  })
}

test "exits with 1 and names the jobs that have begun and clash" with scenarios {
  published = `{"Survey": "2027-05-01", "Choke": "2027-05-01"}`
  with_tool(() => {
    expect replan(small, published, "--today 2027-05-02") == CommandResult {
      exit_code: 1,
      stderr: "outages: no calendar exists: \"Survey\", \"Choke\" have begun, "
        + "and clash over a crew or a backup\n",
    }
  })
}

test "--today needs --published" with scenarios {
  with_tool(() => {
    refused = run_command("small.json --today 2027-05-01")
    expect refused.exit_code == 2 and refused.stderr.contains("--today needs --published")
  })
}
