// A gas field and the work that's due on it, with every name resolved to a position in a list.
import time
import ./flow { Volume }
import ./seasons { Rate }

pub type JunctionId = Size
pub type EquipmentId = Size
pub type CrewId = Size
pub type JobId = Size
pub type Positive = Size where it >= 1
pub type MoveCost = Int where 0 <= it <= 1_000_000_000_000

// What a refusal holds, so that it always has a job to name.
pub type SomeJobs = List<JobId> where not it.is_empty()

// Days are numbered from the first of the plan, which is day 0. `end` is the first day left out.
pub data Days { start: Int, end: Int }

pub fn Days.has(self, day: Int) -> Bool { @start <= day < @end }

pub fn Days.count(self) -> Int { max(@end - @start, 0) }

pub fn Days.shared_with(self, other: Days) -> Days {
  Days { start: max(@start, other.start), end: min(@end, other.end) }
}

pub fn Days.overlaps(self, other: Days) -> Bool { @shared_with(other).count() > 0 }

// Gas enters the field at wells, and leaves it for customers at outlets.
pub type Connection =
  | well(to: JunctionId)
  | pipe(from: JunctionId, to: JunctionId, is_two_way: Bool)
  | compressor(from: JunctionId, to: JunctionId)
  | outlet(from: JunctionId)

pub data Equipment { name: Text, connection: Connection, capacity: Rate, backup: EquipmentId? }

// A promise of so much gas at an outlet, on each of some days.
pub data Commitment { name: Text, outlet: EquipmentId, volume: Rate, days: Days }

pub data Crew { name: Text, jobs_at_once: Positive, away: List<Days> }

// How many jobs the crew can work on that day.
pub fn Crew.capacity(self, day: Int) -> Size {
  if @away.any(days => days.has(day)) { 0 } else { @jobs_at_once }
}

// A job takes all of its equipment out for all of its days.
pub data Job {
  name: Text,
  equipment: List<EquipmentId>,
  duration: Positive,
  window: Days,
  crew: CrewId,
  published: Int? = none,  // Its first day in the calendar that's being revised.
}

pub fn Job.run_from(self, start: Int) -> Days { Days { start, end: start + @duration } }

pub fn Job.last_start(self) -> Int { @window.end - @duration }

pub fn Job.start_count(self) -> Int { @last_start() - @window.start + 1 }

pub fn Job.published_run(self) -> Days? { @run_from(try @published) }

// A job that was never published isn't moved, wherever it starts.
pub fn Job.is_moved_at(self, start: Int) -> Bool { @published is some(day) and day != start }

pub fn Job.distance_to(self, start: Int) -> Int { (start - (@published else start)).abs() }

pub data Field {
  first_date: time.Date,
  day_count: Size,
  junction_names: List<Text>,
  equipment: List<Equipment>,
  commitments: List<Commitment>,  // The earlier ones are served first.
  crews: List<Crew> = [],
  jobs: List<Job> = [],         // Their windows are inside the plan.
  move_cost: MoveCost? = none,  // The lost gas that a move counts as. If none, it outweighs any.
}

pub fn Field.job_ids(self) -> List<JobId> { List.filled_by(@jobs.size, id => JobId(id)) }

pub fn Field.is_revision(self) -> Bool { @jobs.any(job => job.published is not none) }

pub fn Field.date(self, day: Int) -> time.Date {
  @first_date.plus_days(day) else panic("a day of the plan has a date")
}

// All that a day's date decides: each piece of equipment's capacity, and each commitment's volume.
pub data Conditions { capacities: List<Volume>, promises: List<Volume> }

pub fn Field.conditions(self, day: Int) -> Conditions {
  date = @date(day)
  Conditions {
    capacities: @equipment.map(item => item.capacity.on(date)),
    promises: @commitments.map(promise => if promise.days.has(day) {
      promise.volume.on(date)
    } else {
      0
    }),
  }
}
