// The fields, and the parts of fields, that tests of several subjects use.

// A field's file, from one of the networks below and the rest of its members.
pub fn field_on(network: Str, members: Str) -> Text { "\{{network}, {members}}" }

// Two wells at their outlet, of which one is the other's backup.
pub const paired_wells = `
  "junctions": ["pad"],
  "equipment": [{"name": "W1", "kind": "well", "to": "pad", "capacity": 60, "backup": "W2"},
                {"name": "W2", "kind": "well", "to": "pad", "capacity": 40},
                {"name": "Gate", "kind": "outlet", "from": "pad", "capacity": 90}]
  `

// One well that reaches its outlet by one pipe.
pub const one_pipe = `
  "junctions": ["pad", "city"],
  "equipment": [{"name": "W1", "kind": "well", "to": "pad", "capacity": 100},
                {"name": "Trunk", "kind": "pipe", "from": "pad", "to": "city", "capacity": 120},
                {"name": "Gate", "kind": "outlet", "from": "city", "capacity": 150}]
  `

// Two wells behind one compressor.
pub const two_wells = `
  "junctions": ["pad", "hub"],
  "equipment": [{"name": "W1", "kind": "well", "to": "pad", "capacity": 60},
                {"name": "W2", "kind": "well", "to": "pad", "capacity": 40},
                {"name": "K1", "kind": "compressor", "from": "pad", "to": "hub", "capacity": 100},
                {"name": "Gate", "kind": "outlet", "from": "hub", "capacity": 100}]
  `

// Two wells that reach their outlet by a trunk line and a smaller loop.
pub const looped = `
  "junctions": ["pad", "city"],
  "equipment": [{"name": "W1", "kind": "well", "to": "pad", "capacity": 300},
                {"name": "W2", "kind": "well", "to": "pad", "capacity": 100},
                {"name": "Trunk", "kind": "pipe", "from": "pad", "to": "city", "capacity": 400},
                {"name": "Loop", "kind": "pipe", "from": "pad", "to": "city", "capacity": 160},
                {"name": "Gate", "kind": "outlet", "from": "city", "capacity": 400}]
  `

pub const small = field_on(paired_wells, `
  "from": "2027-05-01", "to": "2027-05-03",
  "commitments": [{"name": "Town", "outlet": "Gate", "volume": 50}],
  "crews": [{"name": "Rig", "jobs_at_once": 2}],
  "jobs": [{"name": "Survey", "equipment": ["W2"], "days": 1, "crew": "Rig", "to": "2027-05-02"},
           {"name": "Choke", "equipment": ["W1"], "days": 1, "crew": "Rig", "to": "2027-05-01"}]
  `)

// Both wells would have to be out on the first day, so there's no calendar.
pub const no_room = field_on(paired_wells, `
  "from": "2027-05-01", "to": "2027-05-03",
  "commitments": [{"name": "Town", "outlet": "Gate", "volume": 50}],
  "crews": [{"name": "Rig", "jobs_at_once": 2}],
  "jobs": [{"name": "Survey", "equipment": ["W2"], "days": 1, "crew": "Rig", "to": "2027-05-01"},
           {"name": "Choke", "equipment": ["W1"], "days": 1, "crew": "Rig", "to": "2027-05-01"}]
  `)

pub const overhaul = field_on(two_wells, `
  "from": "2027-06-01", "to": "2027-06-08",
  "crews": [{"name": "Mechanics"}, {"name": "Wireline"}, {"name": "Vendor"}],
  "jobs": [{"name": "K1 overhaul", "equipment": ["K1"], "days": 3, "crew": "Mechanics",
            "from": "2027-06-01", "to": "2027-06-03"},
           {"name": "W1 tubing", "equipment": ["W1"], "days": 2, "crew": "Wireline",
            "from": "2027-06-02", "to": "2027-06-08"},
           {"name": "W2 survey", "equipment": ["W2"], "days": 1, "crew": "Wireline"}]
  `)
