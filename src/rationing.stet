// Shares a limited flow among water rights: the oldest first, and rights of the same date in
// proportion to their entitlements.
//
// Picture a level that rises through the priority dates. While it passes through a date, each right
// of that date fills evenly from nothing to its entitlement. Rationing stops the level where the
// water runs out.
part proofs/rationing

import time { DayNumber }
import ./flow { Flow, max_flow }

pub data Right { priority: DayNumber, entitlement: Flow }

// `amount` is what a right can still use, after any limits downstream.
pub data Demand { right: Right, amount: Flow } where amount <= right.entitlement

// With this many steps, no right gains more than a hundredth of a cfs in one.
const steps_per_day = max_flow
const first_day: DayNumber = -719_528  // 0000-01-01
const last_day: DayNumber = 2_932_896  // 9999-12-31
const lowest_level = first_day * steps_per_day
const highest_level = (last_day + 1) * steps_per_day

// Where the water runs out. The last hundredths don't go round everyone, so the first `rounded_up`
// demands are filled to one step above `level`.
data Cutoff { level: Int, rounded_up: Size }

fn Right.allowance(self, level: Int) -> Flow {
  start = @priority * steps_per_day
  if level <= start { return 0 }
  if level >= start + steps_per_day { return @entitlement }
  @entitlement * (level - start) / steps_per_day
}

fn Demand.filled_to(self, level: Int) -> Flow { min(@amount, @right.allowance(level)) }

fn total_at(demands: [Demand], level: Int) -> Int { demands.sum(demand => demand.filled_to(level)) }

fn shares_at(demands: [Demand], cutoff: Cutoff) -> List<Flow> {
  require lowest_level <= cutoff.level <= highest_level and cutoff.rounded_up <= demands.size
  claim result.sum() == total_for(demands, cutoff.level, cutoff.rounded_up)

  List.filled_by(demands.size, at => {
    demands[at].filled_to(if at < cutoff.rounded_up { cutoff.level + 1 } else { cutoff.level })
  })
}

fn find_cutoff(demands: [Demand], limit: Size) -> Cutoff {
  claim lowest_level <= result.level <= highest_level and result.rounded_up <= demands.size
  claim total_for(demands, result.level, result.rounded_up) <= limit
  claim result.level == highest_level
    or total_for(demands, result.level, result.rounded_up) == limit

  if total_at(demands, highest_level) <= limit {
    return Cutoff { level: highest_level, rounded_up: 0 }
  }

  var level = lowest_level, too_high = highest_level
  while too_high - level > 1 {
    invariant demands.sum(demand => demand.filled_to(level)) <= limit
    invariant demands.sum(demand => demand.filled_to(too_high)) > limit

    middle = level + (too_high - level) / 2
    if total_at(demands, middle) <= limit { level = middle } else { too_high = middle }
  }

  var total = total_at(demands, level), rounded_up = 0
  while total < limit {
    invariant total == total_for(demands, level, rounded_up) and total <= limit

    demand = demands[rounded_up]
    total += demand.filled_to(level + 1) - demand.filled_to(level)
    rounded_up += 1
  }

  Cutoff { level, rounded_up }
}

// Returns each demand's share of `limit`.
pub fn ration(demands: [Demand], limit: Size) -> List<Flow> {
  claim result.size == demands.size
  claim every at, demand in demands { result[at] <= demand.amount }
  claim result.sum() <= limit

  // If a demand isn't met, then the whole limit is used, and none of it by a newer right.
  claim every at, demand in demands {
    if result[at] < demand.amount {
      result.sum() == limit and every other, rival in demands {
        if rival.right.priority > demand.right.priority { result[other] == 0 }
      }
    }
  }

  shares_at(demands, find_cutoff(demands, limit))
}

// Returns the smallest limit at which `ration` gives `amount` to the demand at `index`.
pub fn limit_needed(demands: [Demand], index: Size, amount: Flow) -> Int {
  require index < demands.size and 0 < amount <= demands[index].amount

  cutoff = Cutoff { level: demands[index].right.level_just_short_of(amount), rounded_up: index + 1 }
  shares_at(demands, cutoff).sum(share => Int(share))
}

fn Right.level_just_short_of(self, amount: Flow) -> Int {
  require 0 < amount <= @entitlement
  claim lowest_level <= result < highest_level
  claim @allowance(result) < amount <= @allowance(result + 1)

  @priority * steps_per_day + (amount * steps_per_day).ceil_div(@entitlement) - 1
}

pub proof fn limit_needed_is_exact(demands: [Demand], index: Size, amount: Flow, limit: Size) {
  require index < demands.size and 0 < amount <= demands[index].amount
  claim (ration(demands, limit)[index] >= amount) == (limit >= limit_needed(demands, index, amount))

  needed = Cutoff { level: demands[index].right.level_just_short_of(amount), rounded_up: index + 1 }
  prove every found: Cutoff {
    if lowest_level <= found.level <= highest_level and found.rounded_up <= demands.size {
      (share_at(demands, found, index) >= amount)
        == (total_for(demands, found.level, found.rounded_up)
          >= total_for(demands, needed.level, needed.rounded_up))
    }
  } by {
    if found.level < needed.level or (found.level == needed.level and found.rounded_up <= index) {
      cutoffs_are_ordered(demands, found, needed, index)
    } else {
      cutoffs_are_ordered(demands, needed, found, index)
    }
  }
}

pub proof fn more_never_takes_away(demands: [Demand], index: Size, less: Size, more: Size) {
  require index < demands.size and less <= more
  claim ration(demands, less)[index] <= ration(demands, more)[index]
}
