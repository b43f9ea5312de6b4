// The calendar keeps the promises that it can, and otherwise falls as little short as it can.
import server/scenarios { CommandResult, run_command }
import /src/main { expect_report, replan, with_tool }
import ./fields { field_on, one_pipe }

// The two jobs shelter each other, so neither would leave the promised day alone.
const sheltered = `
  {"from": "2027-05-01", "to": "2027-05-02", "junctions": ["pad"],
   "equipment": [{"name": "W", "kind": "well", "to": "pad", "capacity": 60},
                 {"name": "Gate", "kind": "outlet", "from": "pad", "capacity": 90}],
   "commitments": [{"name": "Town", "outlet": "Gate", "volume": 50, "to": "2027-05-01"}],
   "crews": [{"name": "Rig", "jobs_at_once": 2}],
   "jobs": [{"name": "Choke", "equipment": ["W"], "days": 1, "crew": "Rig"},
            {"name": "Meter", "equipment": ["Gate"], "days": 1, "crew": "Rig"}]}
  `

const big_and_small = `
  "junctions": ["pad"],
  "equipment": [{"name": "Big", "kind": "well", "to": "pad", "capacity": 300},
                {"name": "Small", "kind": "well", "to": "pad", "capacity": 100},
                {"name": "Gate", "kind": "outlet", "from": "pad", "capacity": 400}]
  `

// Nothing is promised in the first week, so that's the one for the jobs on Big.
const two_weeks = field_on(big_and_small, `
  "from": "2027-01-11", "to": "2027-01-22",
  "commitments": [{"name": "Town", "outlet": "Gate", "volume": 300, "from": "2027-01-18"}],
  "crews": [{"name": "C", "away": [{"from": "2027-01-16", "to": "2027-01-17"}]},
            {"name": "Survey"}],
  "jobs": [{"name": "S1", "equipment": ["Small"], "days": 4, "crew": "C", "to": "2027-01-21"},
           {"name": "S2", "equipment": ["Small"], "days": 1, "crew": "C"},
           {"name": "B1", "equipment": ["Big"], "days": 3, "crew": "C"},
           {"name": "B2", "equipment": ["Big"], "days": 2, "crew": "C", "from": "2027-01-13"}]
  `)

// Its report, in two parts, since a revision has CHANGES between them.
const two_weeks_calendar = """
  CALENDAR
  Job  First day   Last day    Crew  Loss alone  Extra loss  Out
  B1   2027-01-11  2027-01-13  C            900         900  Big
  B2   2027-01-14  2027-01-15  C            600         600  Big
  S1   2027-01-18  2027-01-21  C            400         400  Small
  S2   2027-01-22  2027-01-22  C            100         100  Small

  2027-01     11 12 13 14 15 16 17 18 19 20 21 22
  B1          ## ## ##  .  .  .  .  .  .  .  .  .
  B2           .  .  . ## ##  .  .  .  .  .  .  .
  S1           .  .  .  .  .  .  . ## ## ## ##  .
  S2           .  .  .  .  .  .  .  .  .  .  . ##
  Short days   .  .  .  .  .  .  .  .  .  .  .  .

  """

const two_weeks_volumes = """
  DAILY VOLUMES
  Date        Normal  Deliverable   Lost  Promised  Short  Out
  2027-01-11     400          100    300         0      0  Big
  2027-01-12     400          100    300         0      0  Big
  2027-01-13     400          100    300         0      0  Big
  2027-01-14     400          100    300         0      0  Big
  2027-01-15     400          100    300         0      0  Big
  2027-01-16     400          400      0         0      0
  2027-01-17     400          400      0         0      0
  2027-01-18     400          300    100       300      0  Small
  2027-01-19     400          300    100       300      0  Small
  2027-01-20     400          300    100       300      0  Small
  2027-01-21     400          300    100       300      0  Small
  2027-01-22     400          300    100       300      0  Small
  Total        4,800        2,800  2,000     1,500      0

  SHORT DAYS
  None. Every promise is kept.

  """

test "the calendar that's printed is the one that the search improved" with scenarios {
  with_tool(() => {
    expect run_command("-", input: sheltered).stdout.ends_with("""
      2027-05-01      60           60     0        50      0
      2027-05-02      60            0    60         0      0  W, Gate
      Total          120           60    60        50      0

      SHORT DAYS
      None. Every promise is kept.

      """)
  })
}

test "the calendar cuts the first customer by 50 sooner than the last by 51" with scenarios {
  input = field_on(one_pipe, `
    "from": "2027-06-01", "to": "2027-06-02",
    "commitments": [{"name": "Town", "outlet": "Gate", "volume": 50, "from": "2027-06-02"},
                    {"name": "Mill", "outlet": "Gate", "volume": 51, "to": "2027-06-01"}],
    "crews": [{"name": "Pipeline"}],
    "jobs": [{"name": "Tie-in", "equipment": ["Trunk"], "days": 1, "crew": "Pipeline"}]
    `)
  expect_report("-", input, """
    CALENDAR
    Job     First day   Last day    Crew      Loss alone  Extra loss  Out
    Tie-in  2027-06-02  2027-06-02  Pipeline         100         100  Trunk

    2027-06     01 02
    Tie-in       . ##
    Short days   . !!

    DAILY VOLUMES
    Date        Normal  Deliverable  Lost  Promised  Short  Out
    2027-06-01     100          100     0        51      0
    2027-06-02     100            0   100        50     50  Trunk
    Total          200          100   100       101     50

    SHORT DAYS
    2027-06-02 is short by 50
      Town gets 0 of 50
      Bottleneck: Trunk (out)

    """)
}

test "two pairs of jobs trade weeks to keep a promise" with scenarios {
  expect_report("-", two_weeks, "{two_weeks_calendar}\n{two_weeks_volumes}")
}

test "a revision moves all four jobs to keep a promise" with scenarios {
  published = `{"S1": "2027-01-12", "S2": "2027-01-11", "B1": "2027-01-18", "B2": "2027-01-21"}`
  changes = """
    CHANGES
    Job  Published   Now         Shift  Why
    B1   2027-01-18  2027-01-11     -7  crew
    B2   2027-01-21  2027-01-14     -7  crew
    S1   2027-01-12  2027-01-18     +6  crew
    S2   2027-01-11  2027-01-22    +11  crew
    Kept 0, moved 4, new 0, dropped 0.

    """
  stdout = "{two_weeks_calendar}\n{changes}\n{two_weeks_volumes}"
  with_tool(() => {
    expect replan(two_weeks, published) == CommandResult { stdout }
  })
}

test "five jobs leave the least shortfall, where some can't be avoided" with scenarios {
  field = field_on(big_and_small, `
    "from": "2027-01-11", "to": "2027-01-22",
    "commitments": [{"name": "Town", "outlet": "Gate", "volume": 310, "from": "2027-01-18"}],
    "crews": [{"name": "C", "away": [{"from": "2027-01-16", "to": "2027-01-17"}]},
              {"name": "Survey"}],
    "jobs": [{"name": "B1", "equipment": ["Big"], "days": 3, "crew": "C"},
             {"name": "S1", "equipment": ["Small"], "days": 4, "crew": "C", "to": "2027-01-21"},
             {"name": "B2", "equipment": ["Big"], "days": 2, "crew": "C", "from": "2027-01-13"},
             {"name": "S2", "equipment": ["Small"], "days": 1, "crew": "C"},
             {"name": "Big survey", "equipment": ["Big"], "days": 5, "crew": "Survey"}]
    `)
  stdout = """
    CALENDAR
    Job         First day   Last day    Crew    Loss alone  Extra loss  Out
    B1          2027-01-11  2027-01-13  C              900           0  Big
    Big survey  2027-01-11  2027-01-15  Survey       1,500           0  Big
    B2          2027-01-14  2027-01-15  C              600           0  Big
    S1          2027-01-18  2027-01-21  C              400         400  Small
    S2          2027-01-22  2027-01-22  C              100         100  Small

    2027-01     11 12 13 14 15 16 17 18 19 20 21 22
    B1          ## ## ##  .  .  .  .  .  .  .  .  .
    Big survey  ## ## ## ## ##  .  .  .  .  .  .  .
    B2           .  .  . ## ##  .  .  .  .  .  .  .
    S1           .  .  .  .  .  .  . ## ## ## ##  .
    S2           .  .  .  .  .  .  .  .  .  .  . ##
    Short days   .  .  .  .  .  .  . !! !! !! !! !!

    DAILY VOLUMES
    Date        Normal  Deliverable   Lost  Promised  Short  Out
    2027-01-11     400          100    300         0      0  Big
    2027-01-12     400          100    300         0      0  Big
    2027-01-13     400          100    300         0      0  Big
    2027-01-14     400          100    300         0      0  Big
    2027-01-15     400          100    300         0      0  Big
    2027-01-16     400          400      0         0      0
    2027-01-17     400          400      0         0      0
    2027-01-18     400          300    100       310     10  Small
    2027-01-19     400          300    100       310     10  Small
    2027-01-20     400          300    100       310     10  Small
    2027-01-21     400          300    100       310     10  Small
    2027-01-22     400          300    100       310     10  Small
    Total        4,800        2,800  2,000     1,550     50

    SHORT DAYS
    2027-01-18 to 2027-01-22 is short by 10 a day, 50 in all
      Town gets 300 of 310 a day, 50 short in all
      Bottleneck: Big (full at 300), Small (out)

    """
  expect_report("-", field, stdout)
}
