// What a cutoff hands out, and how two cutoffs compare.
part of rationing

spec fn total_for(demands: [Demand], level: Int, rounded_up: Int) -> Int {
  require lowest_level <= level <= highest_level and 0 <= rounded_up <= demands.size

  demands[..rounded_up].sum(demand => demand.filled_to(level + 1))
    + demands[rounded_up..].sum(demand => demand.filled_to(level))
}

spec fn level_at(cutoff: Cutoff, at: Int) -> i128 {
  if at < cutoff.rounded_up { cutoff.level + 1 } else { cutoff.level }
}

spec fn share_at(demands: [Demand], cutoff: Cutoff, at: Int) -> Int {
  require 0 <= at < demands.size and lowest_level <= cutoff.level <= highest_level

  demands[at].filled_to(level_at(cutoff, at))
}

// The total of the first `count` shares.
spec fn subtotal(demands: [Demand], cutoff: Cutoff, count: Int) -> Int {
  require 0 <= count <= demands.size and lowest_level <= cutoff.level <= highest_level
  claim result == total_for(demands[..count], cutoff.level, min(cutoff.rounded_up, count))

  if count == 0 { return 0 }
  subtotal(demands, cutoff, count - 1) + share_at(demands, cutoff, count - 1)
}

// The higher of two cutoffs gives every demand at least as much as the lower, so what one demand
// gains shows in the total.
proof fn cutoffs_are_ordered(demands: [Demand], low: Cutoff, high: Cutoff, index: Size) {
  require lowest_level <= low.level <= high.level <= highest_level
  require max(low.rounded_up, high.rounded_up) <= demands.size and index < demands.size
  require low.level < high.level or low.rounded_up <= high.rounded_up
  claim 0
    <= share_at(demands, high, index) - share_at(demands, low, index)
    <= total_for(demands, high.level, high.rounded_up)
      - total_for(demands, low.level, low.rounded_up)

  gains_add_up(demands, low, high, index, demands.size)
}

proof fn gains_add_up(demands: [Demand], low: Cutoff, high: Cutoff, index: Size, count: Int) {
  require lowest_level <= low.level <= high.level <= highest_level and 0 <= count <= demands.size
  require every at in 0..count { share_at(demands, low, at) <= share_at(demands, high, at) }
  claim subtotal(demands, high, count) - subtotal(demands, low, count)
    >= if index < count {
      share_at(demands, high, index) - share_at(demands, low, index)
    } else {
      0
    }

  if count > 0 { gains_add_up(demands, low, high, index, count - 1) }
}

spec fn wanted_before(demands: [Demand], day: Int) -> Int {
  demands.sum(demand => if demand.right.priority < day { demand.amount } else { 0 })
}

// Partway through a date, the older rights are full and the newer ones have nothing.
proof fn total_splits(demands: [Demand], day: DayNumber, step: Step) {
  claim demands.sum(demand => demand.filled_to(start_of(day) + step))
    == wanted_before(demands, day) + demands
      .filter(demand => demand.right.priority == day)
      .sum(demand => demand.after_steps(step))
}

proof fn cutoff_is_proportional(demands: [Demand], cutoff: Cutoff) {
  require lowest_level <= cutoff.level <= highest_level
  claim every at, demand in demands {
    every other, rival in demands {
      if share_at(demands, cutoff, at) < demand.amount {
        not is_out_of_proportion(
          rival.right,
          share_at(demands, cutoff, other),
          demand.right,
          share_at(demands, cutoff, at),
          other > at,
        )
      }
    }
  } by {
    levels_are_proportional(
      rival,
      level_at(cutoff, other),
      demand,
      level_at(cutoff, at),
      other > at,
    )
  }
}

// Only a rival that's listed earlier is ever filled to a higher level, and then by one step.
proof fn levels_are_proportional(
  rival: Demand,
  rival_level: i128,
  demand: Demand,
  level: i128,
  is_rival_later: Bool,
) {
  require rival_level <= level + if is_rival_later { 0 } else { 1 }
  require demand.filled_to(level) < demand.amount
  claim not is_out_of_proportion(
    rival.right,
    rival.filled_to(rival_level),
    demand.right,
    demand.filled_to(level),
    is_rival_later,
  )

  start = start_of(demand.right.priority)
  if rival.right.priority == demand.right.priority and rival.filled_to(rival_level) > 0 {
    fractions_are_ordered(
      rival.filled_to(rival_level),
      rival.right.entitlement,
      rival_level - start,
      demand.filled_to(level) + 1,
      demand.right.entitlement,
      level - start,
    )
  }
}

// The fraction a / b is reached by the step `early`, and c / d isn't by the step `late`.
proof fn fractions_are_ordered(a: Int, b: Int, early: Int, c: Int, d: Int, late: Int) {
  require 0 < b <= flow.max_flow and 0 < d <= flow.max_flow
  require a * steps_per_day <= b * early and d * late < c * steps_per_day
  claim if early <= late { a * d < c * b }
  claim if early == late + 1 { a * d <= c * b }

  prove a * d * steps_per_day <= b * d * early
  prove b * d * late < c * b * steps_per_day

  // This is why a day needs so many steps: one step is less than any gap between two fractions.
  prove 0 < b * d < steps_per_day
}
