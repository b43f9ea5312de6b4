// The entries under SHORT DAYS, and where a run of such days ends.
import server/scenarios { CommandResult }
import /src/main { expect_report, replan, with_tool }
import ./fields { field_on, looped }

test "a job that starts or ends doesn't end a run of short days" with scenarios {
  field = field_on(looped, `
    "from": "2027-06-01", "to": "2027-06-05",
    "commitments": [{"name": "Town", "outlet": "Gate", "volume": 200}],
    "crews": [{"name": "Pipeline"}, {"name": "Wireline"}],
    "jobs": [{"name": "Trunk tie-in", "equipment": ["Trunk"], "days": 3, "crew": "Pipeline",
               "from": "2027-06-02", "to": "2027-06-04"},
             {"name": "W2 survey", "equipment": ["W2"], "days": 1, "crew": "Wireline",
               "from": "2027-06-03", "to": "2027-06-03"}]
    `)
  expect_report("-", field, """
    CALENDAR
    Job           First day   Last day    Crew      Loss alone  Extra loss  Out
    Trunk tie-in  2027-06-02  2027-06-04  Pipeline         720         620  Trunk
    W2 survey     2027-06-03  2027-06-03  Wireline         100           0  W2

    2027-06       01 02 03 04 05
    Trunk tie-in   . ## ## ##  .
    W2 survey      .  . ##  .  .
    Short days     . !! !! !!  .

    DAILY VOLUMES
    Date        Normal  Deliverable  Lost  Promised  Short  Out
    2027-06-01     400          400     0       200      0
    2027-06-02     400          160   240       200     40  Trunk
    2027-06-03     400          160   240       200     40  W2, Trunk
    2027-06-04     400          160   240       200     40  Trunk
    2027-06-05     400          400     0       200      0
    Total        2,000        1,280   720     1,000    120

    SHORT DAYS
    2027-06-02 to 2027-06-04 is short by 40 a day, 120 in all
      Town gets 160 of 200 a day, 120 short in all
      Bottleneck: Trunk (out), Loop (full at 160)

    """)
}

test "a run goes on into a new year and season, and totals each commitment" with scenarios {
  field = `
    {"from": "2027-12-29", "to": "2028-01-03",
     "seasons": [{"name": "cold", "from": "01-01", "to": "02-28"}],
     "junctions": ["inlet", "sales"],
     "equipment": [{"name": "W1", "kind": "well", "to": "inlet", "capacity": 9000,
                     "seasonal": {"cold": 8000}},
                   {"name": "TrainA", "kind": "compressor", "from": "inlet", "to": "sales",
                     "capacity": 5000, "backup": "TrainB"},
                   {"name": "TrainB", "kind": "compressor", "from": "inlet", "to": "sales",
                     "capacity": 5000},
                   {"name": "Gate", "kind": "outlet", "from": "sales", "capacity": 9000}],
     "commitments": [{"name": "Town", "outlet": "Gate", "volume": 4000},
                     {"name": "Station", "outlet": "Gate", "volume": 1500},
                     {"name": "Trader", "outlet": "Gate", "volume": 1200}],
     "crews": [{"name": "Mechanics"}],
     "jobs": [{"name": "A turnaround", "equipment": ["TrainA"], "days": 4, "crew": "Mechanics",
                "from": "2027-12-30", "to": "2028-01-02"}]}
    `
  expect_report("-", field, """
    CALENDAR
    Job           First day   Last day    Crew       Loss alone  Extra loss  Out
    A turnaround  2027-12-30  2028-01-02  Mechanics      14,000      14,000  TrainA

    2027-12       29 30 31
    A turnaround   . ## ##
    Short days     . !! !!

    2028-01       01 02 03
    A turnaround  ## ##  .
    Short days    !! !!  .

    DAILY VOLUMES
    Date        Normal  Deliverable    Lost  Promised  Short  Out
    2027-12-29   9,000        9,000       0     6,700      0
    2027-12-30   9,000        5,000   4,000     6,700  1,700  TrainA
    2027-12-31   9,000        5,000   4,000     6,700  1,700  TrainA
    2028-01-01   8,000        5,000   3,000     6,700  1,700  TrainA
    2028-01-02   8,000        5,000   3,000     6,700  1,700  TrainA
    2028-01-03   8,000        8,000       0     6,700      0
    Total       51,000       37,000  14,000    40,200  6,800

    SHORT DAYS
    2027-12-30 to 2028-01-02 is short by 1,700 a day, 6,800 in all
      Station gets 1,000 of 1,500 a day, 2,000 short in all
      Trader gets 0 of 1,200 a day, 4,800 short in all
      Bottleneck: TrainA (out), TrainB (full at 5,000)

    """)
}

test "a day that isn't short ends a run, and a single day keeps its form" with scenarios {
  field = field_on(looped, `
    "from": "2027-06-01", "to": "2027-06-04",
    "commitments": [{"name": "Town", "outlet": "Gate", "volume": 200}],
    "crews": [{"name": "Pipeline"}],
    "jobs": [{"name": "Trunk pigging", "equipment": ["Trunk"], "days": 2, "crew": "Pipeline",
               "from": "2027-06-01", "to": "2027-06-02"},
             {"name": "Trunk valve", "equipment": ["Trunk"], "days": 1, "crew": "Pipeline",
               "from": "2027-06-04", "to": "2027-06-04"}]
    `)
  expect_report("-", field, """
    CALENDAR
    Job            First day   Last day    Crew      Loss alone  Extra loss  Out
    Trunk pigging  2027-06-01  2027-06-02  Pipeline         480         480  Trunk
    Trunk valve    2027-06-04  2027-06-04  Pipeline         240         240  Trunk

    2027-06        01 02 03 04
    Trunk pigging  ## ##  .  .
    Trunk valve     .  .  . ##
    Short days     !! !!  . !!

    DAILY VOLUMES
    Date        Normal  Deliverable  Lost  Promised  Short  Out
    2027-06-01     400          160   240       200     40  Trunk
    2027-06-02     400          160   240       200     40  Trunk
    2027-06-03     400          400     0       200      0
    2027-06-04     400          160   240       200     40  Trunk
    Total        1,600          880   720       800    120

    SHORT DAYS
    2027-06-01 to 2027-06-02 is short by 40 a day, 80 in all
      Town gets 160 of 200 a day, 80 short in all
      Bottleneck: Trunk (out), Loop (full at 160)
    2027-06-04 is short by 40
      Town gets 160 of 200
      Bottleneck: Trunk (out), Loop (full at 160)

    """)
}

test "a run ends when another commitment or promise goes short, by the same amount" with scenarios {
  field = field_on(looped, `
    "from": "2027-06-01", "to": "2027-06-06",
    "seasons": [{"name": "firing", "from": "06-05", "to": "06-30"}],
    "commitments": [{"name": "Town", "outlet": "Gate", "volume": 100, "to": "2027-06-04"},
                    {"name": "Bakery", "outlet": "Gate", "volume": 80, "from": "2027-06-05"},
                    {"name": "Mill", "outlet": "Gate", "volume": 100, "to": "2027-06-02"},
                    {"name": "Kiln", "outlet": "Gate", "volume": 100, "from": "2027-06-03",
                      "seasonal": {"firing": 120}}],
    "crews": [{"name": "Pipeline"}],
    "jobs": [{"name": "Trunk relay", "equipment": ["Trunk"], "days": 6, "crew": "Pipeline",
               "from": "2027-06-01", "to": "2027-06-06"}]
    `)
  expect_report("-", field, """
    CALENDAR
    Job          First day   Last day    Crew      Loss alone  Extra loss  Out
    Trunk relay  2027-06-01  2027-06-06  Pipeline       1,440       1,440  Trunk

    2027-06      01 02 03 04 05 06
    Trunk relay  ## ## ## ## ## ##
    Short days   !! !! !! !! !! !!

    DAILY VOLUMES
    Date        Normal  Deliverable   Lost  Promised  Short  Out
    2027-06-01     400          160    240       200     40  Trunk
    2027-06-02     400          160    240       200     40  Trunk
    2027-06-03     400          160    240       200     40  Trunk
    2027-06-04     400          160    240       200     40  Trunk
    2027-06-05     400          160    240       200     40  Trunk
    2027-06-06     400          160    240       200     40  Trunk
    Total        2,400          960  1,440     1,200    240

    SHORT DAYS
    2027-06-01 to 2027-06-02 is short by 40 a day, 80 in all
      Mill gets 60 of 100 a day, 80 short in all
      Bottleneck: Trunk (out), Loop (full at 160)
    2027-06-03 to 2027-06-04 is short by 40 a day, 80 in all
      Kiln gets 60 of 100 a day, 80 short in all
      Bottleneck: Trunk (out), Loop (full at 160)
    2027-06-05 to 2027-06-06 is short by 40 a day, 80 in all
      Kiln gets 80 of 120 a day, 80 short in all
      Bottleneck: Trunk (out), Loop (full at 160)

    """)
}

test "a run ends when the shortfall with nothing out changes" with scenarios {
  field = `
    {"from": "2027-05-30", "to": "2027-06-03",
     "seasons": [{"name": "summer", "from": "06-01", "to": "08-31"}],
     "junctions": ["pad", "city"],
     "equipment": [{"name": "W1", "kind": "well", "to": "pad", "capacity": 300},
                   {"name": "Trunk", "kind": "pipe", "from": "pad", "to": "city", "capacity": 400,
                     "seasonal": {"summer": 30}},
                   {"name": "Loop", "kind": "pipe", "from": "pad", "to": "city",
                     "capacity": 160},
                   {"name": "Gate", "kind": "outlet", "from": "city", "capacity": 400}],
     "commitments": [{"name": "Town", "outlet": "Gate", "volume": 200}],
     "crews": [{"name": "Pipeline"}],
     "jobs": [{"name": "Trunk relay", "equipment": ["Trunk"], "days": 4, "crew": "Pipeline",
                "from": "2027-05-30", "to": "2027-06-02"}]}
    `
  expect_report("-", field, """
    CALENDAR
    Job          First day   Last day    Crew      Loss alone  Extra loss  Out
    Trunk relay  2027-05-30  2027-06-02  Pipeline         340         340  Trunk

    2027-05      30 31
    Trunk relay  ## ##
    Short days   !! !!

    2027-06      01 02 03
    Trunk relay  ## ##  .
    Short days   !! !! !!

    DAILY VOLUMES
    Date        Normal  Deliverable  Lost  Promised  Short  Out
    2027-05-30     300          160   140       200     40  Trunk
    2027-05-31     300          160   140       200     40  Trunk
    2027-06-01     190          160    30       200     40  Trunk
    2027-06-02     190          160    30       200     40  Trunk
    2027-06-03     190          190     0       200     10
    Total        1,170          830   340     1,000    170

    SHORT DAYS
    2027-05-30 to 2027-05-31 is short by 40 a day, 80 in all
      Town gets 160 of 200 a day, 80 short in all
      Bottleneck: Trunk (out), Loop (full at 160)
    2027-06-01 to 2027-06-02 is short by 40 a day (10 even with nothing out), 80 in all
      Town gets 160 of 200 a day, 80 short in all
      Bottleneck: Trunk (out), Loop (full at 160)
    2027-06-03 is short by 10 (10 even with nothing out)
      Town gets 190 of 200
      Bottleneck: Trunk (full at 30), Loop (full at 160)

    """)
}

test "a revision's run goes on past --today" with scenarios {
  field = field_on(looped, `
    "from": "2027-06-01", "to": "2027-06-06",
    "commitments": [{"name": "Town", "outlet": "Gate", "volume": 200}],
    "crews": [{"name": "Pipeline"}],
    "jobs": [{"name": "Trunk tie-in", "equipment": ["Trunk"], "days": 4, "crew": "Pipeline",
               "from": "2027-06-01", "to": "2027-06-06"},
             {"name": "Loop pigging", "equipment": ["Loop"], "days": 1, "crew": "Pipeline",
               "from": "2027-06-01", "to": "2027-06-06"}]
    `)
  published = `{"Trunk tie-in": "2027-06-01", "Loop pigging": "2027-06-04"}`
  stdout = """
    CALENDAR
    Job           First day   Last day    Crew      Loss alone  Extra loss  Out
    Trunk tie-in  2027-06-01  2027-06-04  Pipeline         960         960  Trunk
    Loop pigging  2027-06-05  2027-06-05  Pipeline           0           0  Loop

    2027-06       01 02 03 04 05 06
    Trunk tie-in  ## ## ## ##  .  .
    Loop pigging   .  .  .  . ##  .
    Short days    !! !! !! !!  .  .

    CHANGES
    Job           Published   Now         Shift  Why
    Loop pigging  2027-06-04  2027-06-05     +1  crew
    Kept 1, moved 1, new 0, dropped 0.

    DAILY VOLUMES
    Date        Normal  Deliverable  Lost  Promised  Short  Out
    2027-06-01     400          160   240       200     40  Trunk
    2027-06-02     400          160   240       200     40  Trunk
    2027-06-03     400          160   240       200     40  Trunk
    2027-06-04     400          160   240       200     40  Trunk
    2027-06-05     400          400     0       200      0  Loop
    2027-06-06     400          400     0       200      0
    Total        2,400        1,440   960     1,200    160

    SHORT DAYS
    2027-06-01 to 2027-06-04 is short by 40 a day, 160 in all
      Town gets 160 of 200 a day, 160 short in all
      Bottleneck: Trunk (out), Loop (full at 160)

    FLOWS ON 2027-06-03
    Equipment  From  To    Flow  Capacity
    W1               pad    160       300
    W2               pad      0       100
    Trunk      pad   city     0       out
    Loop       pad   city   160       160
    Gate       city         160       400

    """
  with_tool(() => {
    expect replan(field, published, "--today 2027-06-03 --flows 2027-06-03")
      == CommandResult { stdout }
  })
}

test "a change in a promise that's kept doesn't end a run" with scenarios {
  field = `
    {"from": "2027-06-01", "to": "2027-06-04",
     "junctions": ["pad", "city", "mill"],
     "equipment": [{"name": "W1", "kind": "well", "to": "pad", "capacity": 300},
                   {"name": "Trunk", "kind": "pipe", "from": "pad", "to": "city",
                     "capacity": 400},
                   {"name": "Gate", "kind": "outlet", "from": "city", "capacity": 400},
                   {"name": "Mill tap", "kind": "outlet", "from": "mill", "capacity": 50}],
     "commitments": [{"name": "Town", "outlet": "Gate", "volume": 200, "from": "2027-06-03"},
                     {"name": "Mill", "outlet": "Mill tap", "volume": 30}],
     "crews": [],
     "jobs": []}
    `
  expect_report("-", field, """
    CALENDAR
    There are no jobs.

    DAILY VOLUMES
    Date        Normal  Deliverable  Lost  Promised  Short  Out
    2027-06-01     300          300     0        30     30
    2027-06-02     300          300     0        30     30
    2027-06-03     300          300     0       230     30
    2027-06-04     300          300     0       230     30
    Total        1,200        1,200     0       520    120

    SHORT DAYS
    2027-06-01 to 2027-06-04 is short by 30 a day (30 even with nothing out), 120 in all
      Mill gets 0 of 30 a day, 120 short in all
      Bottleneck: no route from any well to Mill tap

    """)
}

test "a run ends where its bottleneck changes, even for a job that costs nothing" with scenarios {
  field = `
    {"from": "2027-06-01", "to": "2027-06-10", "junctions": ["a", "b"],
     "equipment": [{"name": "W", "kind": "well", "to": "a", "capacity": 100},
                   {"name": "K", "kind": "compressor", "from": "a", "to": "b", "capacity": 100},
                   {"name": "Gate", "kind": "outlet", "from": "b", "capacity": 100}],
     "commitments": [{"name": "Town", "outlet": "Gate", "volume": 50}],
     "crews": [{"name": "M"}, {"name": "I"}],
     "jobs": [{"name": "K overhaul", "equipment": ["K"], "days": 10, "crew": "M"},
              {"name": "Gate meter", "equipment": ["Gate"], "days": 1, "crew": "I",
               "from": "2027-06-05", "to": "2027-06-05"}]}
    `
  stdout = """
    CALENDAR
    Job         First day   Last day    Crew  Loss alone  Extra loss  Out
    K overhaul  2027-06-01  2027-06-10  M          1,000         900  K
    Gate meter  2027-06-05  2027-06-05  I            100           0  Gate

    2027-06     01 02 03 04 05 06 07 08 09 10
    K overhaul  ## ## ## ## ## ## ## ## ## ##
    Gate meter   .  .  .  . ##  .  .  .  .  .
    Short days  !! !! !! !! !! !! !! !! !! !!

    DAILY VOLUMES
    Date        Normal  Deliverable   Lost  Promised  Short  Out
    2027-06-01     100            0    100        50     50  K
    2027-06-02     100            0    100        50     50  K
    2027-06-03     100            0    100        50     50  K
    2027-06-04     100            0    100        50     50  K
    2027-06-05     100            0    100        50     50  K, Gate
    2027-06-06     100            0    100        50     50  K
    2027-06-07     100            0    100        50     50  K
    2027-06-08     100            0    100        50     50  K
    2027-06-09     100            0    100        50     50  K
    2027-06-10     100            0    100        50     50  K
    Total        1,000            0  1,000       500    500

    SHORT DAYS
    2027-06-01 to 2027-06-04 is short by 50 a day, 200 in all
      Town gets 0 of 50 a day, 200 short in all
      Bottleneck: K (out)
    2027-06-05 is short by 50
      Town gets 0 of 50
      Bottleneck: Gate (out)
    2027-06-06 to 2027-06-10 is short by 50 a day, 250 in all
      Town gets 0 of 50 a day, 250 short in all
      Bottleneck: K (out)

    """
  expect_report("-", field, stdout)
}

test "a two-way pipe that's full backward is part of the bottleneck" with scenarios {
  field = `
    {"from": "2027-06-01", "to": "2027-06-02", "junctions": ["east", "west"],
     "equipment": [{"name": "E1", "kind": "well", "to": "east", "capacity": 100},
                   {"name": "W1", "kind": "well", "to": "west", "capacity": 80},
                   {"name": "Tie", "kind": "pipe", "from": "east", "to": "west", "capacity": 30,
                    "two_way": true},
                   {"name": "East gate", "kind": "outlet", "from": "east", "capacity": 100},
                   {"name": "West gate", "kind": "outlet", "from": "west", "capacity": 50}],
     "commitments": [{"name": "Town", "outlet": "East gate", "volume": 40}],
     "crews": [{"name": "Wireline"}],
     "jobs": [{"name": "E1 tubing", "equipment": ["E1"], "days": 1, "crew": "Wireline",
               "from": "2027-06-02"}]}
    `
  expect_report("- --flows 2027-06-02", field, """
    CALENDAR
    Job        First day   Last day    Crew      Loss alone  Extra loss  Out
    E1 tubing  2027-06-02  2027-06-02  Wireline          70          70  E1

    2027-06     01 02
    E1 tubing    . ##
    Short days   . !!

    DAILY VOLUMES
    Date        Normal  Deliverable  Lost  Promised  Short  Out
    2027-06-01     150          150     0        40      0
    2027-06-02     150           80    70        40     10  E1
    Total          300          230    70        80     10

    SHORT DAYS
    2027-06-02 is short by 10
      Town gets 30 of 40
      Bottleneck: E1 (out), Tie (full at 30)

    FLOWS ON 2027-06-02
    Equipment  From  To    Flow  Capacity
    E1               east     0       out
    W1               west    80        80
    Tie        west  east    30        30
    East gate  east          30       100
    West gate  west          50        50

    """)
}

test "a dead end that's out isn't in the bottleneck, and doesn't end a run" with scenarios {
  field = `
    {"from": "2027-06-01", "to": "2027-06-03", "junctions": ["pad", "city", "stub"],
     "equipment": [{"name": "W1", "kind": "well", "to": "pad", "capacity": 500},
                   {"name": "Trunk", "kind": "pipe", "from": "pad", "to": "city", "capacity": 160},
                   {"name": "Spur", "kind": "pipe", "from": "city", "to": "stub", "capacity": 50,
                    "two_way": true},
                   {"name": "Gate", "kind": "outlet", "from": "city", "capacity": 500}],
     "commitments": [{"name": "Town", "outlet": "Gate", "volume": 200}],
     "crews": [{"name": "Pipeline"}],
     "jobs": [{"name": "Spur pigging", "equipment": ["Spur"], "days": 1, "crew": "Pipeline",
               "from": "2027-06-02", "to": "2027-06-02"}]}
    `
  expect_report("-", field, """
    CALENDAR
    Job           First day   Last day    Crew      Loss alone  Extra loss  Out
    Spur pigging  2027-06-02  2027-06-02  Pipeline           0           0  Spur

    2027-06       01 02 03
    Spur pigging   . ##  .
    Short days    !! !! !!

    DAILY VOLUMES
    Date        Normal  Deliverable  Lost  Promised  Short  Out
    2027-06-01     160          160     0       200     40
    2027-06-02     160          160     0       200     40  Spur
    2027-06-03     160          160     0       200     40
    Total          480          480     0       600    120

    SHORT DAYS
    2027-06-01 to 2027-06-03 is short by 40 a day (40 even with nothing out), 120 in all
      Town gets 160 of 200 a day, 120 short in all
      Bottleneck: Trunk (full at 160)

    """)
}
