// What a cutoff hands out, and how two cutoffs compare.
part of rationing

spec fn total_for(demands: [Demand], level: Int, rounded_up: Int) -> Int {
  require lowest_level <= level <= highest_level and 0 <= rounded_up <= demands.size

  demands[..rounded_up].sum(demand => demand.filled_to(level + 1))
    + demands[rounded_up..].sum(demand => demand.filled_to(level))
}

spec fn share_at(demands: [Demand], cutoff: Cutoff, at: Int) -> Int {
  require 0 <= at < demands.size and lowest_level <= cutoff.level <= highest_level

  demands[at].filled_to(if at < cutoff.rounded_up { cutoff.level + 1 } else { cutoff.level })
}

// The total of the first `count` shares.
spec fn subtotal(demands: [Demand], cutoff: Cutoff, count: Int) -> Int {
  require 0 <= count <= demands.size and lowest_level <= cutoff.level <= highest_level
  claim result == total_for(demands[..count], cutoff.level, min(cutoff.rounded_up, count))

  if count == 0 { return 0 }
  subtotal(demands, cutoff, count - 1) + share_at(demands, cutoff, count - 1)
}

// The higher of two cutoffs gives every demand at least as much as the lower, so what one demand
// gains shows in the total.
proof fn cutoffs_are_ordered(demands: [Demand], low: Cutoff, high: Cutoff, index: Size) {
  require lowest_level <= low.level <= high.level <= highest_level
  require max(low.rounded_up, high.rounded_up) <= demands.size and index < demands.size
  require low.level < high.level or low.rounded_up <= high.rounded_up
  claim 0
    <= share_at(demands, high, index) - share_at(demands, low, index)
    <= total_for(demands, high.level, high.rounded_up)
      - total_for(demands, low.level, low.rounded_up)

  gains_add_up(demands, low, high, index, demands.size)
}

proof fn gains_add_up(demands: [Demand], low: Cutoff, high: Cutoff, index: Size, count: Int) {
  require lowest_level <= low.level <= high.level <= highest_level and 0 <= count <= demands.size
  require every at in 0..count { share_at(demands, low, at) <= share_at(demands, high, at) }
  claim subtotal(demands, high, count) - subtotal(demands, low, count)
    >= if index < count {
      share_at(demands, high, index) - share_at(demands, low, index)
    } else {
      0
    }

  if count > 0 { gains_add_up(demands, low, high, index, count - 1) }
}

spec fn wanted_before(demands: [Demand], day: Int) -> Int {
  demands.sum(demand => if demand.right.priority < day { demand.amount } else { 0 })
}

// Partway through a date, the older rights are full and the newer ones have nothing.
proof fn total_splits(demands: [Demand], day: DayNumber, step: Step) {
  claim demands.sum(demand => demand.filled_to(start_of(day) + step))
    == wanted_before(demands, day) + demands
      .filter(demand => demand.right.priority == day)
      .sum(demand => demand.after_steps(step))
}
