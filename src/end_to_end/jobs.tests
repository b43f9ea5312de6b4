// What crews, windows and backups allow a job.
import server/scenarios { CommandResult, run_command }
import /src/main { expect_report, with_tool }

test "a job may have no equipment, and two jobs may share theirs" with scenarios {
  field = `
    {"from": "2027-06-01", "to": "2027-06-04", "junctions": ["pad"],
     "equipment": [{"name": "W1", "kind": "well", "to": "pad", "capacity": 60},
                   {"name": "Gate", "kind": "outlet", "from": "pad", "capacity": 100}],
     "crews": [{"name": "Rig", "jobs_at_once": 2}],
     "jobs": [{"name": "Training", "equipment": [], "days": 2, "crew": "Rig", "to": "2027-06-02"},
              {"name": "W1 tubing", "equipment": ["W1"], "days": 2, "crew": "Rig"},
              {"name": "W1 choke", "equipment": ["W1"], "days": 2, "crew": "Rig"}]}
    `
  expect_report("-", field, """
    CALENDAR
    Job        First day   Last day    Crew  Loss alone  Extra loss  Out
    Training   2027-06-01  2027-06-02  Rig            0           0
    W1 tubing  2027-06-03  2027-06-04  Rig          120           0  W1
    W1 choke   2027-06-03  2027-06-04  Rig          120           0  W1

    2027-06     01 02 03 04
    Training    ## ##  .  .
    W1 tubing    .  . ## ##
    W1 choke     .  . ## ##
    Short days   .  .  .  .

    DAILY VOLUMES
    Date        Normal  Deliverable  Lost  Promised  Short  Out
    2027-06-01      60           60     0         0      0
    2027-06-02      60           60     0         0      0
    2027-06-03      60            0    60         0      0  W1
    2027-06-04      60            0    60         0      0  W1
    Total          240          120   120         0      0

    SHORT DAYS
    None. Every promise is kept.

    """)
}

test "a window or a commitment that reaches outside the plan is cut to it" with scenarios {
  field = `
    {"from": "2027-05-30", "to": "2027-06-02", "junctions": ["pad"],
     "equipment": [{"name": "W1", "kind": "well", "to": "pad", "capacity": 60},
                   {"name": "Gate", "kind": "outlet", "from": "pad", "capacity": 100}],
     "commitments": [{"name": "Town", "outlet": "Gate", "volume": 70,
                      "from": "2027-06-02", "to": "2027-12-31"}],
     "crews": [{"name": "Rig"}],
     "jobs": [{"name": "W1 survey", "equipment": ["W1"], "days": 2, "crew": "Rig",
               "from": "2027-01-01", "to": "2027-05-31"}]}
    `
  expect_report("-", field, """
    CALENDAR
    Job        First day   Last day    Crew  Loss alone  Extra loss  Out
    W1 survey  2027-05-30  2027-05-31  Rig          120         120  W1

    2027-05     30 31
    W1 survey   ## ##
    Short days   .  .

    DAILY VOLUMES
    Date        Normal  Deliverable  Lost  Promised  Short  Out
    2027-05-30      60            0    60         0      0  W1
    2027-05-31      60            0    60         0      0  W1
    2027-06-01      60           60     0         0      0
    2027-06-02      60           60     0        70     10
    Total          240          120   120        70     10

    SHORT DAYS
    2027-06-02 is short by 10 (10 even with nothing out)
      Town gets 60 of 70
      Bottleneck: W1 (full at 60)

    """)
}

test "exits with 1 and names a crew that has too few days" with scenarios {
  field = `
    {"from": "2027-06-01", "to": "2027-06-04", "junctions": ["pad"],
     "equipment": [{"name": "W1", "kind": "well", "to": "pad", "capacity": 60},
                   {"name": "Gate", "kind": "outlet", "from": "pad", "capacity": 100}],
     "crews": [{"name": "Wireline", "away": [{"from": "2027-06-04", "to": "2027-06-09"}]}],
     "jobs": [{"name": "W1 tubing", "equipment": ["W1"], "days": 2, "crew": "Wireline"},
              {"name": "W1 choke", "equipment": ["W1"], "days": 2, "crew": "Wireline"}]}
    `
  with_tool(() => {
    expect run_command("-", input: field) == CommandResult {
      exit_code: 1,
      stderr: "outages: no calendar exists: crew \"Wireline\" has 4 days of work "
        + "from 2027-06-01 to 2027-06-04, and can do 3\n",
    }
  })
}

test "exits with 2 for a job that takes out equipment and its backup" with scenarios {
  field = `
    {"from": "2027-06-01", "to": "2027-06-03", "junctions": ["pad", "hub"],
     "equipment": [{"name": "W1", "kind": "well", "to": "pad", "capacity": 100},
                   {"name": "K1", "kind": "compressor", "from": "pad", "to": "hub",
                    "capacity": 100, "backup": "K2"},
                   {"name": "K2", "kind": "compressor", "from": "pad", "to": "hub",
                    "capacity": 100, "backup": "K3"},
                   {"name": "K3", "kind": "compressor", "from": "pad", "to": "hub",
                    "capacity": 100},
                   {"name": "Gate", "kind": "outlet", "from": "hub", "capacity": 100}],
     "crews": [{"name": "Mechanics", "jobs_at_once": 3}],
     "jobs": [{"name": "Station shutdown", "equipment": ["K2", "K1"], "days": 1,
               "crew": "Mechanics"}]}
    `
  with_tool(() => {
    expect run_command("-", input: field) == CommandResult {
      exit_code: 2,
      stderr: "outages: job \"Station shutdown\": it takes out both \"K1\" and its backup\n",
    }
  })
}
