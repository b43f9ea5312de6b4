// The fields, and the parts of fields, that tests of several subjects use.

pub const small = """
  \{"from": "2027-05-01", "to": "2027-05-03", "junctions": ["pad"],
   "equipment": [\{"name": "W1", "kind": "well", "to": "pad", "capacity": 60, "backup": "W2"},
                 \{"name": "W2", "kind": "well", "to": "pad", "capacity": 40},
                 \{"name": "Gate", "kind": "outlet", "from": "pad", "capacity": 90}],
   "commitments": [\{"name": "Town", "outlet": "Gate", "volume": 50}],
   "crews": [\{"name": "Rig", "jobs_at_once": 2}],
   "jobs": [\{"name": "Survey", "equipment": ["W2"], "days": 1, "crew": "Rig", "to": "2027-05-02"},
            \{"name": "Choke", "equipment": ["W1"], "days": 1, "crew": "Rig", "to": "2027-05-01"}]}
  """

// A field whose one well reaches its outlet by one pipe, with these other members.
pub fn one_pipe(members: Str) -> Text {
  """
    \{"junctions": ["pad", "city"],
     "equipment": [\{"name": "W1", "kind": "well", "to": "pad", "capacity": 100},
                   \{"name": "Trunk", "kind": "pipe", "from": "pad", "to": "city", "capacity": 120},
                   \{"name": "Gate", "kind": "outlet", "from": "city", "capacity": 150}],
     {members}}
    """
}

// Two wells behind one compressor, from June 1 to 8, with three crews and these other members.
pub fn two_wells(members: Str) -> Text {
  """
    \{"from": "2027-06-01", "to": "2027-06-08", "junctions": ["pad", "hub"],
     "equipment": [\{"name": "W1", "kind": "well", "to": "pad", "capacity": 60},
                   \{"name": "W2", "kind": "well", "to": "pad", "capacity": 40},
                   \{"name": "K1", "kind": "compressor", "from": "pad", "to": "hub",
                    "capacity": 100},
                   \{"name": "Gate", "kind": "outlet", "from": "hub", "capacity": 100}],
     "crews": [\{"name": "Mechanics"}, \{"name": "Wireline"}, \{"name": "Vendor"}],
     {members}}
    """
}

// Two wells that reach their outlet by a trunk line and a smaller loop, with these other members.
pub fn looped(members: Str) -> Text {
  """
    \{"junctions": ["pad", "city"],
     "equipment": [\{"name": "W1", "kind": "well", "to": "pad", "capacity": 300},
                   \{"name": "W2", "kind": "well", "to": "pad", "capacity": 100},
                   \{"name": "Trunk", "kind": "pipe", "from": "pad", "to": "city", "capacity": 400},
                   \{"name": "Loop", "kind": "pipe", "from": "pad", "to": "city", "capacity": 160},
                   \{"name": "Gate", "kind": "outlet", "from": "city", "capacity": 400}],
     {members}}
    """
}

pub const overhaul = two_wells("""
  "jobs": [\{"name": "K1 overhaul", "equipment": ["K1"], "days": 3, "crew": "Mechanics",
            "from": "2027-06-01", "to": "2027-06-03"},
           \{"name": "W1 tubing", "equipment": ["W1"], "days": 2, "crew": "Wireline",
            "from": "2027-06-02", "to": "2027-06-08"},
           \{"name": "W2 survey", "equipment": ["W2"], "days": 1, "crew": "Wireline"}]
  """)
