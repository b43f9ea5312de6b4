// What a calendar means for each day's gas.
import ./calendar { Calendar }
import ./delivery { Delivery, Piping }
import ./field { Conditions, EquipmentId }

pub data Forecast {
  conditions: Conditions,
  out: List<EquipmentId>,  // In order, each once.
  planned: Delivery,
  normal: Delivery,  // The same day with nothing out.
}

pub fn each_day(calendar: Calendar) -> List<Forecast> {
  piping = Piping(calendar.field)
  List.filled_by(calendar.field.day_count, day => {
    conditions = calendar.field.conditions(day)
    var out = calendar.out_on(day).sorted()
    out.dedup()
    planned = piping.deliver(conditions, out)
    normal = piping.deliver(conditions, [])
    Forecast { conditions, out, planned, normal }
  })
}

// Loss belongs to the day and not to its jobs, so outages that idle the same gas count it once.
pub fn Forecast.lost(self) -> Int { @normal.total - @planned.total }

pub fn Forecast.promised(self) -> Int { @conditions.promises.sum() }

pub fn Forecast.shortfall(self) -> Int { @promised() - @planned.served.sum() }

pub fn Forecast.normal_shortfall(self) -> Int { @promised() - @normal.served.sum() }
