// Seasons around the end of February.
import server/scenarios { CommandResult, run_command }
import /src/main { expect_report, with_tool }
import ./fields { field_on, one_pipe }

// A well that has one capacity in winter and another in spring.
fn seasonal_well(year: Int, spring_from: Str) -> Text {
  """
    \{"from": "{year}-02-28", "to": "{year}-03-01",
     "seasons": [\{"name": "winter", "from": "11-01", "to": "02-28"},
                 \{"name": "spring", "from": "{spring_from}", "to": "05-31"}],
     "junctions": ["pad", "city"],
     "equipment": [\{"name": "W1", "kind": "well", "to": "pad", "capacity": 100,
                    "seasonal": \{"winter": 80, "spring": 95}},
                   \{"name": "Trunk", "kind": "pipe", "from": "pad", "to": "city", "capacity": 120},
                   \{"name": "Gate", "kind": "outlet", "from": "city", "capacity": 150}],
     "commitments": [\{"name": "Town", "outlet": "Gate", "volume": 0, "seasonal": \{"winter": 90}}]}
    """
}

test "a winter that ends on 02-28 keeps a shutdown off the leap day" with scenarios {
  input = field_on(one_pipe, `
    "from": "2028-02-27", "to": "2028-03-02",
    "seasons": [{"name": "winter", "from": "11-01", "to": "02-28"}],
    "commitments": [{"name": "Town", "outlet": "Gate", "volume": 0, "seasonal": {"winter": 90}}],
    "crews": [{"name": "Pipeline"}],
    "jobs": [{"name": "Tie-in", "equipment": ["Trunk"], "days": 1, "crew": "Pipeline"}]
    `)
  expect_report("-", input, """
    CALENDAR
    Job     First day   Last day    Crew      Loss alone  Extra loss  Out
    Tie-in  2028-03-01  2028-03-01  Pipeline         100         100  Trunk

    2028-03     01 02
    Tie-in      ##  .
    Short days   .  .

    DAILY VOLUMES
    Date        Normal  Deliverable  Lost  Promised  Short  Out
    2028-02-27     100          100     0        90      0
    2028-02-28     100          100     0        90      0
    2028-02-29     100          100     0        90      0
    2028-03-01     100            0   100         0      0  Trunk
    2028-03-02     100          100     0         0      0
    Total          500          400   100       270      0

    SHORT DAYS
    None. Every promise is kept.

    """)
}

test "a shutdown that's pinned to the leap day breaks winter's promise" with scenarios {
  input = field_on(one_pipe, `
    "from": "2028-02-27", "to": "2028-03-02",
    "seasons": [{"name": "winter", "from": "11-01", "to": "02-28"}],
    "commitments": [{"name": "Town", "outlet": "Gate", "volume": 0, "seasonal": {"winter": 90}}],
    "crews": [{"name": "Pipeline"}],
    "jobs": [{"name": "Tie-in", "equipment": ["Trunk"], "days": 1, "crew": "Pipeline",
              "from": "2028-02-29", "to": "2028-02-29"}]
    `)
  expect_report("-", input, """
    CALENDAR
    Job     First day   Last day    Crew      Loss alone  Extra loss  Out
    Tie-in  2028-02-29  2028-02-29  Pipeline         100         100  Trunk

    2028-02     27 28 29
    Tie-in       .  . ##
    Short days   .  . !!

    DAILY VOLUMES
    Date        Normal  Deliverable  Lost  Promised  Short  Out
    2028-02-27     100          100     0        90      0
    2028-02-28     100          100     0        90      0
    2028-02-29     100            0   100        90     90  Trunk
    2028-03-01     100          100     0         0      0
    2028-03-02     100          100     0         0      0
    Total          500          400   100       270     90

    SHORT DAYS
    2028-02-29 is short by 90
      Town gets 0 of 90
      Bottleneck: Trunk (out)

    """)
}

test "the leap day has winter's capacities in every part of the report" with scenarios {
  expect_report("- --flows 2028-02-29", seasonal_well(year: 2028, spring_from: "03-01"), """
    CALENDAR
    There are no jobs.

    DAILY VOLUMES
    Date        Normal  Deliverable  Lost  Promised  Short  Out
    2028-02-28      80           80     0        90     10
    2028-02-29      80           80     0        90     10
    2028-03-01      95           95     0         0      0
    Total          255          255     0       180     20

    SHORT DAYS
    2028-02-28 to 2028-02-29 is short by 10 a day (10 even with nothing out), 20 in all
      Town gets 80 of 90 a day, 20 short in all
      Bottleneck: W1 (full at 80)

    FLOWS ON 2028-02-29
    Equipment  From  To    Flow  Capacity
    W1               pad     80        80
    Trunk      pad   city    80       120
    Gate       city          80       150

    """)
}

test "a spring from 02-29 overlaps a winter to 02-28, whatever the plan's dates" with scenarios {
  input = seasonal_well(year: each(2028, 2027), spring_from: "02-29")
  with_tool(() => {
    expect run_command("-", input: input) == CommandResult {
      exit_code: 2,
      stderr: "outages: equipment \"W1\": its seasons \"winter\" and \"spring\" overlap\n",
    }
  })
}

// Each volume is a power of two, so Promised shows which seasons a day is in.
test "a season that ends on 02-28 loses no day, and no other season gains one" with scenarios {
  input = field_on(one_pipe, `
    "from": "2028-02-27", "to": "2028-03-02",
    "seasons": [{"name": "a", "from": "02-29", "to": "02-28"},
                {"name": "b", "from": "03-01", "to": "02-28"},
                {"name": "c", "from": "02-28", "to": "02-28"},
                {"name": "d", "from": "01-01", "to": "02-27"},
                {"name": "e", "from": "02-29", "to": "03-01"}],
    "commitments": [{"name": "A", "outlet": "Gate", "volume": 0, "seasonal": {"a": 1}},
                    {"name": "B", "outlet": "Gate", "volume": 0, "seasonal": {"b": 2}},
                    {"name": "C", "outlet": "Gate", "volume": 0, "seasonal": {"c": 4}},
                    {"name": "D", "outlet": "Gate", "volume": 0, "seasonal": {"d": 8}},
                    {"name": "E", "outlet": "Gate", "volume": 0, "seasonal": {"e": 16}}]
    `)
  expect_report("-", input, """
    CALENDAR
    There are no jobs.

    DAILY VOLUMES
    Date        Normal  Deliverable  Lost  Promised  Short  Out
    2028-02-27     100          100     0        11      0
    2028-02-28     100          100     0         7      0
    2028-02-29     100          100     0        23      0
    2028-03-01     100          100     0        19      0
    2028-03-02     100          100     0         3      0
    Total          500          500     0        63      0

    SHORT DAYS
    None. Every promise is kept.

    """)
}

test "a commitment or an absence that ends on 2028-02-28 stops there" with scenarios {
  input = field_on(one_pipe, `
    "from": "2028-02-27", "to": "2028-03-02",
    "seasons": [{"name": "winter", "from": "11-01", "to": "02-28"}],
    "commitments": [{"name": "Town", "outlet": "Gate", "volume": 0, "seasonal": {"winter": 90},
                     "to": "2028-02-28"}],
    "crews": [{"name": "Pipeline", "away": [{"from": "2028-02-20", "to": "2028-02-28"}]}],
    "jobs": [{"name": "Tie-in", "equipment": ["Trunk"], "days": 1, "crew": "Pipeline"}]
    `)
  expect_report("-", input, """
    CALENDAR
    Job     First day   Last day    Crew      Loss alone  Extra loss  Out
    Tie-in  2028-02-29  2028-02-29  Pipeline         100         100  Trunk

    2028-02     27 28 29
    Tie-in       .  . ##
    Short days   .  .  .

    DAILY VOLUMES
    Date        Normal  Deliverable  Lost  Promised  Short  Out
    2028-02-27     100          100     0        90      0
    2028-02-28     100          100     0        90      0
    2028-02-29     100            0   100         0      0  Trunk
    2028-03-01     100          100     0         0      0
    2028-03-02     100          100     0         0      0
    Total          500          400   100       180      0

    SHORT DAYS
    None. Every promise is kept.

    """)
}

test "a winter that ends on 02-28 gains no day in a common year" with scenarios {
  input = field_on(one_pipe, `
    "from": "2027-02-27", "to": "2027-03-02",
    "seasons": [{"name": "winter", "from": "11-01", "to": "02-28"}],
    "commitments": [{"name": "Town", "outlet": "Gate", "volume": 0, "seasonal": {"winter": 90}}],
    "crews": [{"name": "Pipeline"}],
    "jobs": [{"name": "Tie-in", "equipment": ["Trunk"], "days": 1, "crew": "Pipeline"}]
    `)
  expect_report("-", input, """
    CALENDAR
    Job     First day   Last day    Crew      Loss alone  Extra loss  Out
    Tie-in  2027-03-01  2027-03-01  Pipeline         100         100  Trunk

    2027-03     01 02
    Tie-in      ##  .
    Short days   .  .

    DAILY VOLUMES
    Date        Normal  Deliverable  Lost  Promised  Short  Out
    2027-02-27     100          100     0        90      0
    2027-02-28     100          100     0        90      0
    2027-03-01     100            0   100         0      0  Trunk
    2027-03-02     100          100     0         0      0
    Total          400          300   100       180      0

    SHORT DAYS
    None. Every promise is kept.

    """)
}
