// Reads the planners' JSON file, and refuses one that doesn't describe a field.
import json { Json }
import time
import ./field { Commitment, Connection, Days, Equipment, Field }
import ./flow { Volume }
import ./seasons { Rate, Season }

pub data InvalidField { message: Text }

type Name = Text
  where not it.is_blank() and not it.chars.any(c => c.is_unsafe_to_print()),
    "must be printable, and not blank"

data FieldFile {
  from: time.Date,
  to: time.Date,
  seasons: List<Season> = [],
  junctions: List<Name>,
  equipment: List<EquipmentEntry>,
  commitments: List<CommitmentEntry> = [],
}

FieldFile is Json

table Kind   | shape: Str {
  well       | `a well needs "to", and has no "from"`
  pipe       | `a pipe needs "from" and "to"`
  compressor | `a compressor needs "from" and "to"`
  outlet     | `an outlet needs "from", and has no "to"`
}

data EquipmentEntry {
  name: Name,
  kind: Kind,
  from: Name?,
  to: Name?,
  two_way: Bool = false,
  capacity: Volume,
  seasonal: Map<Text, Volume> = Map(),
  backup: Name?,
}

data CommitmentEntry {
  name: Name,
  outlet: Name,
  volume: Volume,
  seasonal: Map<Text, Volume> = Map(),
  from: time.Date?,
  to: time.Date?,
}

pub fn parse(bytes: [u8]) -> Field {
  file = json.decode_strict<FieldFile>(bytes) catch e { fail misread(bytes, e) }
  day_count = file.days("the plan", file.from, file.to).end
  junctions = Names("junction", file.junctions.map(name => "{name}"))
  names = FieldNames {
    seasons: Names("season", file.seasons.map(season => "{season.name}")),
    junctions,
    equipment: Names("equipment", file.equipment.map(entry => "{entry.name}")),
  }

  _ = Names("commitment", file.commitments.map(entry => "{entry.name}"))

  field = Field {
    first_date: file.from,
    day_count,
    junction_names: junctions.ids.keys(),
    equipment: file.equipment.map(entry => entry.resolve(file, names)),
    commitments: file.commitments.map(entry => entry.resolve(file, names)),
  }

  check_totals_fit(field)
  field
}

fn misread(bytes: [u8], error: json.Error) -> InvalidField {
  offset = error.offset else return InvalidField { message: "{error}" }
  invalid("line {bytes[..offset].count(byte => byte == '\n') + 1}", "{error}")
}

fn invalid(subject: Str, problem: Str) -> InvalidField {
  InvalidField { message: "{subject}: {problem}" }
}

// The position of each name in one of the file's lists.
type Names { noun: Text, ids: Map<Text, Size> }
data FieldNames { seasons: Names, junctions: Names, equipment: Names }

// Fails if a name is repeated.
fn Names.new(noun: Str, names: [Text]) -> Names {
  var ids = Map<Text, Size>()
  for id, name in names {
    if ids.has(name) {
      fail invalid("{noun} {json.quote(name)}", "the name is used twice")
    }

    ids[name] = id
  }

  Names { noun, ids }
}

fn Names.find(self, subject: Str, name: Str) -> Size {
  @ids.get(name) else fail invalid(subject, "there is no {@noun} named {json.quote(name)}")
}

// The days from one date through another. An end that's left out is the plan's own.
fn FieldFile.days(self, subject: Str, from: time.Date?, to: time.Date?) -> Days {
  if from is some(first) and to is some(last) and last < first {
    fail invalid(subject, "{first} to {last} ends before it begins")
  }

  Days {
    start: time.days_between(@from, from else @from),
    end: time.days_between(@from, to else @to) + 1,
  }
}

fn FieldFile.rate(
  self,
  names: FieldNames,
  subject: Str,
  usual: Volume,
  seasonal: Map<Text, Volume>,
) -> Rate {
  var rate = Rate { usual }
  for name, volume in seasonal {
    season = @seasons[names.seasons.find(subject, name)]
    if rate.seasonal.first_where(((earlier, _)) => earlier.overlaps(season)) is some((other, _)) {
      fail invalid(subject, "its seasons {json.quote(other.name)} and {json.quote(name)} overlap")
    }

    rate.seasonal.push((season, volume))
  }

  rate
}

fn EquipmentEntry.resolve(self, file: FieldFile, names: FieldNames) -> Equipment {
  subject = "equipment {json.quote(@name)}"
  if @backup == @name { fail invalid(subject, "it can't be its own backup") }

  Equipment {
    name: @name,
    connection: @connection(subject, names.junctions),
    capacity: file.rate(names, subject, @capacity, @seasonal),
    backup: if @backup is some(name) { names.equipment.find(subject, name) } else { none },
  }
}

fn EquipmentEntry.connection(self, subject: Str, junctions: Names) -> Connection {
  if @two_way and @kind != :pipe { fail invalid(subject, "only a pipe can be two-way") }
  from = if @from is some(name) { some(junctions.find(subject, name)) } else { none }
  to = if @to is some(name) { some(junctions.find(subject, name)) } else { none }
  if from is not none and from == to { fail invalid(subject, "it joins a junction to itself") }

  match (@kind, from, to) {
    (:well, none, some(end)) => :well(end)
    (:pipe, some(start), some(end)) => :pipe(start, end, @two_way)
    (:compressor, some(start), some(end)) => :compressor(start, end)
    (:outlet, some(start), none) => :outlet(start)
    else => fail invalid(subject, @kind.shape)
  }
}

fn CommitmentEntry.resolve(self, file: FieldFile, names: FieldNames) -> Commitment {
  subject = "commitment {json.quote(@name)}"
  outlet = names.equipment.find(subject, @outlet)
  if file.equipment[outlet].kind != :outlet {
    fail invalid(subject, "{json.quote(@outlet)} isn't an outlet")
  }

  Commitment {
    name: @name,
    outlet,
    volume: file.rate(names, subject, @volume, @seasonal),
    days: file.days(subject, @from, @to),
  }
}

// No total over the plan exceeds this sum. Half an Int leaves room to add or subtract two totals.
fn check_totals_fit(field: Field) {
  var daily = i128(0)
  for item in field.equipment { daily += item.capacity.peak() }
  for commitment in field.commitments { daily += commitment.volume.peak() }
  if daily > Int.max_value() / 2 / field.day_count {
    fail invalid("the plan", "its volumes are too large to add up, so use a larger unit")
  }
}
