// The short days, gathered into runs that the report can describe once.
import ./field { Days, EquipmentId }
import ./forecast { Forecast }

pub data ShortCommitment { id: Size, served: Int, promised: Int }

pub type Holdup = out(EquipmentId) | full(EquipmentId, capacity: Int) | no_route(EquipmentId)

// All that the report says of a short day, and no more, since days with equal shortages are merged.
// That includes the bottleneck, because one day's needn't hold back any gas on the next.
pub data Shortage {
  shortfall: Int,
  normal_shortfall: Int,
  commitments: List<ShortCommitment>,
  bottleneck: List<Holdup>,
}

spec fn shortfall_on(day: Forecast) -> Int {
  day.conditions.promises.sum() - day.planned.served.sum()
}

// The figures are the day's, and it lists just the commitments that go short, in their order.
spec fn Shortage.is_true_of(self, day: Forecast) -> Bool {
  promises = day.conditions.promises
  @shortfall == shortfall_on(day)
    and @normal_shortfall == promises.sum() - day.normal.served.sum()
    and @commitments.map(short => Int(short.id)) == range_list(0, day.planned.served.size)
      .filter(id => day.planned.served.get(id) != promises.get(id).map(p => Int(p)))
    and (every short in @commitments {
      day.planned.served.get(short.id) == short.served
        and promises.get(short.id) is some(promised)
        and promised == short.promised
    })
    and names_bottleneck(@bottleneck, day)
}

spec fn names_bottleneck(holdups: [Holdup], day: Forecast) -> Bool {
  pieces = day.planned.bottleneck
  holdups.size == pieces.size + day.cut_off_outlets.size and every at, holdup in holdups {
    match holdup {
      :out(id) => pieces.get(at) == id and day.out.has(id)
      :full(id, capacity) => pieces.get(at) == id
        and not day.out.has(id)
        and day.conditions.capacities.get(id) is some(limit)
        and limit == capacity
      :no_route(id) => day.cut_off_outlets.get(at - pieces.size) == id
    }
  }
}

fn Shortage.of(day: Forecast) -> Shortage {
  claim result.is_true_of(day)

  var commitments = List<ShortCommitment>()
  for id, served in day.planned.served {
    promised = day.conditions.promises[id]
    if served != promised { commitments.push(ShortCommitment { id, served, promised }) }
  }

  pieces = day.planned.bottleneck.map(id => if day.out.has(id) {
    Holdup.out(id)
  } else {
    Holdup.full(id, day.conditions.capacities[id])
  })

  Shortage {
    shortfall: day.shortfall(),
    normal_shortfall: day.normal_shortfall(),
    commitments,
    bottleneck: pieces + day.cut_off_outlets.map(id => Holdup.no_route(id)),
  }
}

// Consecutive days that each have this shortage.
pub data Run { days: Days, shortage: Shortage }

spec fn Run.total(self) -> Int { @shortage.shortfall * (@days.end - @days.start) }

pub fn runs(forecasts: [Forecast]) -> List<Run> {
  // Every short day is in exactly one run, and no other day is in any.
  claim every day: Int {
    result.count(run => run.days.has(day))
      == if forecasts.get(day) is some(today) and shortfall_on(today) != 0 { 1 } else { 0 }
  }

  claim result.sum(run => run.total()) == forecasts.sum(today => shortfall_on(today))

  // A run says nothing that's untrue of any of its days.
  claim every run in result {
    0 <= run.days.start < run.days.end <= forecasts.size
      and every day in run.days.start..run.days.end { run.shortage.is_true_of(forecasts[day]) }
  }

  // The runs are in date order, and two that touch have something different to say.
  claim every at in 1..result.size {
    result[at - 1].days.end < result[at].days.start
      or (result[at - 1].days.end == result[at].days.start
        and result[at - 1].shortage != result[at].shortage)
  }

  var found = List<Run>()
  for day, today in forecasts {
    if today.shortfall() == 0 { continue }

    shortage = Shortage.of(today)
    if found.last() is some(last) and last.days.end == day and last.shortage == shortage {
      found[found.size - 1].days.end = day + 1
    } else {
      found.push(Run { days: Days { start: day, end: day + 1 }, shortage })
    }
  }

  found
}
