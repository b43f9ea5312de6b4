// Reads the planners' JSON file, and refuses one that doesn't describe a field.
import json { Json }
import time
import ./field { Commitment, Connection, Crew, Days, Equipment, Field, Job, Positive }
import ./flow { Volume }
import ./seasons { Rate, Season }

pub data InvalidField { message: Text }

pub type Name = Text
  where not it.is_blank() and not it.chars.any(c => c.is_unsafe_to_print()),
    "must be printable, and not blank"

data FieldFile {
  from: time.Date,
  to: time.Date,
  seasons: List<Season> = [],
  junctions: List<Name>,
  equipment: List<EquipmentEntry>,
  commitments: List<CommitmentEntry> = [],
  crews: List<CrewEntry> = [],
  jobs: List<JobEntry> = [],
}

FieldFile is Json

table Kind   | shape: Str {
  well       | `a well needs "to", and has no "from"`
  pipe       | `a pipe needs "from" and "to"`
  compressor | `a compressor needs "from" and "to"`
  outlet     | `an outlet needs "from", and has no "to"`
}

data EquipmentEntry {
  name: Name,
  kind: Kind,
  from: Name?,
  to: Name?,
  two_way: Bool = false,
  capacity: Volume,
  seasonal: Map<Text, Volume> = Map(),
  backup: Name?,
}

data CommitmentEntry {
  name: Name,
  outlet: Name,
  volume: Volume,
  seasonal: Map<Text, Volume> = Map(),
  from: time.Date?,
  to: time.Date?,
}

data CrewEntry { name: Name, jobs_at_once: Positive = 1, away: List<Absence> = [] }
data Absence { from: time.Date, to: time.Date }

data JobEntry {
  name: Name,
  equipment: List<Name>,
  days: Positive,
  from: time.Date?,
  to: time.Date?,
  crew: Name,
}

pub fn parse(bytes: [u8]) -> Field {
  claim if succeeds {
    every item in result.equipment { item.capacity.has_one_volume_a_day() }
  }

  claim if succeeds {
    every promise in result.commitments { promise.volume.has_one_volume_a_day() }
  }

  file = json.decode_strict<FieldFile>(bytes) catch e { fail misread(bytes, e) }
  plan = file.days("the plan", file.from, file.to)
  junctions = Names("junction", file.junctions.map(name => "{name}"))
  names = FieldNames {
    seasons: Names("season", file.seasons.map(season => "{season.name}")),
    junctions,
    equipment: Names("equipment", file.equipment.map(entry => "{entry.name}")),
    crews: Names("crew", file.crews.map(entry => "{entry.name}")),
  }

  _ = Names("job", file.jobs.map(entry => "{entry.name}"))
  _ = Names("commitment", file.commitments.map(entry => "{entry.name}"))

  field = Field {
    first_date: file.from,
    day_count: plan.end,
    junction_names: junctions.ids.keys(),
    equipment: file.equipment.map(entry => entry.resolve(file, names)),
    commitments: file.commitments.map(entry => entry.resolve(file, names)),
    crews: file.crews.map(entry => entry.resolve(file)),
    jobs: file.jobs.map(entry => entry.resolve(file, names, plan)),
  }

  check_totals_fit(field)
  field
}

// Only some of the library's messages give a line, so it's added to the rest.
fn misread(bytes: [u8], error: json.Error) -> InvalidField {
  message = "{error}"
  offset = error.offset else return InvalidField { message }
  line = "line {bytes[..offset].count(byte => byte == '\n') + 1}"
  if message.contains(line) { InvalidField { message } } else { invalid(line, message) }
}

fn invalid(subject: Str, problem: Str) -> InvalidField {
  InvalidField { message: "{subject}: {problem}" }
}

// The position of each name in one of the file's lists.
type Names { noun: Text, ids: Map<Text, Size> }
data FieldNames { seasons: Names, junctions: Names, equipment: Names, crews: Names }

// Fails if a name is repeated.
fn Names.new(noun: Str, names: [Text]) -> Names {
  var ids = Map<Text, Size>()
  for id, name in names {
    if ids.has(name) {
      fail invalid("{noun} {json.quote(name)}", "the name is used twice")
    }

    ids[name] = id
  }

  Names { noun, ids }
}

fn Names.find(self, subject: Str, name: Str) -> Size {
  @ids.get(name) else fail invalid(subject, "there is no {@noun} named {json.quote(name)}")
}

// The days from one date through another. An end that's left out is the plan's own.
fn FieldFile.days(self, subject: Str, from: time.Date?, to: time.Date?) -> Days {
  if from is some(first) and to is some(last) and last < first {
    fail invalid(subject, "{first} to {last} ends before it begins")
  }

  Days {
    start: time.days_between(@from, from else @from),
    end: time.days_between(@from, to else @to) + 1,
  }
}

fn FieldFile.rate(
  self,
  names: FieldNames,
  subject: Str,
  usual: Volume,
  seasonal: Map<Text, Volume>,
) -> Rate {
  claim if succeeds { result.has_one_volume_a_day() }

  var rate = Rate { usual }
  for name, volume in seasonal {
    season = @seasons[names.seasons.find(subject, name)]
    if rate.seasonal.first_where(((earlier, _)) => earlier.overlaps(season)) is some((other, _)) {
      fail invalid(subject, "its seasons {json.quote(other.name)} and {json.quote(name)} overlap")
    }

    rate.seasonal.push((season, volume))
  }

  rate
}

fn EquipmentEntry.resolve(self, file: FieldFile, names: FieldNames) -> Equipment {
  claim if succeeds { result.capacity.has_one_volume_a_day() }

  subject = "equipment {json.quote(@name)}"
  if @backup == @name { fail invalid(subject, "it can't be its own backup") }

  Equipment {
    name: @name,
    connection: @connection(subject, names.junctions),
    capacity: file.rate(names, subject, @capacity, @seasonal),
    backup: if @backup is some(name) { names.equipment.find(subject, name) } else { none },
  }
}

fn EquipmentEntry.connection(self, subject: Str, junctions: Names) -> Connection {
  if @two_way and @kind != :pipe { fail invalid(subject, "only a pipe can be two-way") }
  from = if @from is some(name) { some(junctions.find(subject, name)) } else { none }
  to = if @to is some(name) { some(junctions.find(subject, name)) } else { none }
  if from is not none and from == to { fail invalid(subject, "it joins a junction to itself") }

  match (@kind, from, to) {
    (:well, none, some(end)) => :well(end)
    (:pipe, some(start), some(end)) => :pipe(start, end, @two_way)
    (:compressor, some(start), some(end)) => :compressor(start, end)
    (:outlet, some(start), none) => :outlet(start)
    else => fail invalid(subject, @kind.shape)
  }
}

fn CommitmentEntry.resolve(self, file: FieldFile, names: FieldNames) -> Commitment {
  claim if succeeds { result.volume.has_one_volume_a_day() }

  subject = "commitment {json.quote(@name)}"
  outlet = names.equipment.find(subject, @outlet)
  if file.equipment[outlet].kind != :outlet {
    fail invalid(subject, "{json.quote(@outlet)} isn't an outlet")
  }

  Commitment {
    name: @name,
    outlet,
    volume: file.rate(names, subject, @volume, @seasonal),
    days: file.days(subject, @from, @to),
  }
}

fn CrewEntry.resolve(self, file: FieldFile) -> Crew {
  away = @away.map(absence => file.days("crew {json.quote(@name)}", absence.from, absence.to))
  Crew { name: @name, jobs_at_once: @jobs_at_once, away }
}

fn JobEntry.resolve(self, file: FieldFile, names: FieldNames, plan: Days) -> Job {
  subject = "job {json.quote(@name)}"
  window = file.days(subject, @from, @to).shared_with(plan)
  if window.count() < @days {
    needed = @days.with_noun("day", "days")
    fail invalid(subject, "it takes {needed}, but its window has {window.count()} inside the plan")
  }

  equipment = @equipment.map(name => names.equipment.find(subject, name))
  for id in equipment {
    if file.equipment[id].backup is some(backup) and @equipment.has(backup) {
      fail invalid(
        subject,
        "it takes out both {json.quote(file.equipment[id].name)} and its backup",
      )
    }
  }

  Job { name: @name, equipment, duration: @days, window, crew: names.crews.find(subject, @crew) }
}

// No total over the plan exceeds this sum. Half an Int leaves room to add or subtract two totals.
fn check_totals_fit(field: Field) {
  var daily = i128(0)
  for item in field.equipment { daily += item.capacity.peak() }
  for commitment in field.commitments { daily += commitment.volume.peak() }
  if daily > Int.max_value() / 2 / field.day_count {
    fail invalid("the plan", "its volumes are too large to add up, so use a larger unit")
  }
}
