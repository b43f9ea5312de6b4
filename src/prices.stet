// What the search weighs: the gas that jobs cost, and how they disturb a published calendar.
import ./costs { Cost }
import ./field { Job, MoveCost }

// `distance` is how many days the moved jobs are from their published days, in all.
pub data Price { shortfall: Int = 0, lost: Int = 0, moves: Int = 0, distance: Int = 0 }

// The price of a job that costs so much at that start.
pub fn Price.of(job: Job, start: Int, cost: Cost) -> Price {
  Price {
    shortfall: cost.shortfall,
    lost: cost.lost,
    moves: if job.is_moved_at(start) { 1 } else { 0 },
    distance: job.distance_to(start),
  }
}

pub fn Price.plus(self, other: Price) -> Price {
  Price {
    shortfall: @shortfall + other.shortfall,
    lost: @lost + other.lost,
    moves: @moves + other.moves,
    distance: @distance + other.distance,
  }
}

// The lower rank is the better. Distance only chooses between calendars that are equally good.
pub fn Price.rank(self, move_cost: MoveCost?) -> (Int, i128, Int, Int) {
  match move_cost {
    none => (@shortfall, i128(@moves), @lost, @distance)
    some(volume) => (@shortfall, i128(@lost) + i128(volume) * i128(@moves), @moves, @distance)
  }
}
