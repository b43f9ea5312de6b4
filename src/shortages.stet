// The short days, gathered into runs that the report can describe once.
import ./field { Days, EquipmentId }
import ./forecast { Forecast }

pub data ShortCommitment { id: Size, served: Int, promised: Int }

pub type Holdup = out(EquipmentId) | full(EquipmentId, capacity: Int) | no_route(EquipmentId)

// All that the report says of a short day, and no more, since days with equal shortages are merged.
// That includes the bottleneck, because one day's needn't hold back any gas on the next.
pub data Shortage {
  shortfall: Int,
  normal_shortfall: Int,
  commitments: List<ShortCommitment>,
  bottleneck: List<Holdup>,
}

fn Shortage.of(day: Forecast) -> Shortage {
  var commitments = List<ShortCommitment>()
  for id, served in day.planned.served {
    promised = day.conditions.promises[id]
    if served != promised { commitments.push(ShortCommitment { id, served, promised }) }
  }

  pieces = day.planned.bottleneck.map(id => if day.out.has(id) {
    Holdup.out(id)
  } else {
    Holdup.full(id, day.conditions.capacities[id])
  })

  Shortage {
    shortfall: day.shortfall(),
    normal_shortfall: day.normal_shortfall(),
    commitments,
    bottleneck: pieces + day.cut_off_outlets.map(id => Holdup.no_route(id)),
  }
}

// Consecutive days that each have this shortage.
pub data Run { days: Days, shortage: Shortage }

pub fn runs(forecasts: [Forecast]) -> List<Run> {
  var found = List<Run>()
  for day, today in forecasts {
    if today.shortfall() == 0 { continue }

    shortage = Shortage.of(today)
    if found.last() is some(last) and last.days.end == day and last.shortage == shortage {
      found[found.size - 1].days.end = day + 1
    } else {
      found.push(Run { days: Days { start: day, end: day + 1 }, shortage })
    }
  }

  found
}
