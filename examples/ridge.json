{
  "from": "2027-05-24",
  "to": "2027-06-06",
  "seasons": [{"name": "summer", "from": "06-01", "to": "08-31"}],
  "junctions": ["north", "south", "hub", "city"],
  "equipment": [
    {"name": "N1", "kind": "well", "to": "north", "capacity": 120},
    {"name": "N2", "kind": "well", "to": "north", "capacity": 100},
    {"name": "N3", "kind": "well", "to": "north", "capacity": 80},
    {"name": "S1", "kind": "well", "to": "south", "capacity": 150},
    {"name": "S2", "kind": "well", "to": "south", "capacity": 130},
    {"name": "K1", "kind": "compressor", "from": "north", "to": "hub", "capacity": 300,
     "seasonal": {"summer": 270}},
    {"name": "K2", "kind": "compressor", "from": "south", "to": "hub", "capacity": 280,
     "seasonal": {"summer": 250}, "backup": "K3"},
    {"name": "K3", "kind": "compressor", "from": "south", "to": "hub", "capacity": 150},
    {"name": "Trunk", "kind": "pipe", "from": "hub", "to": "city", "capacity": 500},
    {"name": "Loop", "kind": "pipe", "from": "hub", "to": "city", "capacity": 160, "two_way": true},
    {"name": "City gate", "kind": "outlet", "from": "city", "capacity": 500},
    {"name": "Plant tap", "kind": "outlet", "from": "hub", "capacity": 100}
  ],
  "commitments": [
    {"name": "Town", "outlet": "City gate", "volume": 320, "seasonal": {"summer": 200}},
    {"name": "Power plant", "outlet": "Plant tap", "volume": 70, "from": "2027-05-28"}
  ],
  "crews": [
    {"name": "Mechanics", "jobs_at_once": 2},
    {"name": "Wireline", "away": [{"from": "2027-05-29", "to": "2027-05-30"}]},
    {"name": "Pipeline"}
  ],
  "jobs": [
    {"name": "K1 overhaul", "equipment": ["K1"], "days": 5, "crew": "Mechanics"},
    {"name": "K2 valves", "equipment": ["K2"], "days": 3, "crew": "Mechanics"},
    {"name": "K3 service", "equipment": ["K3"], "days": 2, "crew": "Mechanics"},
    {"name": "N1 tubing", "equipment": ["N1"], "days": 2, "crew": "Wireline"},
    {"name": "N2 survey", "equipment": ["N2"], "days": 2, "crew": "Wireline"},
    {"name": "N3 choke", "equipment": ["N3"], "days": 1, "crew": "Wireline"},
    {"name": "S2 cleanout", "equipment": ["S2"], "days": 3, "crew": "Wireline"},
    {"name": "Trunk tie-in", "equipment": ["Trunk"], "days": 1, "crew": "Pipeline",
     "from": "2027-05-27", "to": "2027-06-03"}
  ]
}
