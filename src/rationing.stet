// Shares a flow among water rights: the oldest first, and rights of the same date in
// proportion to their entitlements.
//
// Picture a level that rises through the priority dates. While it passes through a date, each right
// of that date fills evenly from nothing to its entitlement. Rationing stops the level where the
// water runs out.
part proofs/rationing

import time { DayNumber }
import ./flow { Flow }

pub data Right { priority: DayNumber, entitlement: Flow }

// `amount` is what a right can still use, after the canals downstream have been rationed.
pub data Demand { right: Right, amount: Flow } where amount <= right.entitlement

// The flows of this many rights can be added up in an Int. Their file would be over 60 GB.
pub const max_rights = 1 << 32

// Two different fractions of entitlements are at least 1 / max_flow² apart. With this many steps,
// they're never reached in the same one.
const steps_per_day = 1 << 60
const first_day: DayNumber = -719_528  // 0000-01-01
const last_day: DayNumber = 2_932_896  // 9999-12-31
const lowest_level: i128 = start_of(first_day)
const highest_level: i128 = start_of(last_day) + steps_per_day

type Step = Int where 0 <= it <= steps_per_day

// Where the water runs out. The last hundredths don't go round everyone, so the first `rounded_up`
// demands are filled to one step above `level`.
data Cutoff { level: i128, rounded_up: Size }

fn start_of(day: DayNumber) -> i128 { i128(day) * steps_per_day }

fn Right.allowance(self, level: i128) -> Flow {
  start = start_of(@priority)
  if level <= start { return 0 }
  if level >= start + steps_per_day { return @entitlement }
  Flow(@entitlement * (level - start) / steps_per_day)
}

fn Demand.filled_to(self, level: i128) -> Flow { min(@amount, @right.allowance(level)) }

fn total_at(demands: [Demand], level: i128) -> Int {
  demands.sum(demand => demand.filled_to(level))
}

fn shares_at(demands: [Demand], cutoff: Cutoff) -> List<Flow> {
  require lowest_level <= cutoff.level <= highest_level and cutoff.rounded_up <= demands.size
  claim result.sum() == total_for(demands, cutoff.level, cutoff.rounded_up)

  List.filled_by(demands.size, at => {
    demands[at].filled_to(if at < cutoff.rounded_up { cutoff.level + 1 } else { cutoff.level })
  })
}

fn find_cutoff(demands: [Demand], available: Size) -> Cutoff {
  claim lowest_level <= result.level <= highest_level and result.rounded_up <= demands.size
  claim total_for(demands, result.level, result.rounded_up) <= available
  claim result.level == highest_level
    or total_for(demands, result.level, result.rounded_up) == available

  if total_at(demands, highest_level) <= available {
    return Cutoff { level: highest_level, rounded_up: 0 }
  }

  prove every demand in demands { demand.filled_to(highest_level) == demand.amount }
  level = find_level(demands, available)
  var total = total_at(demands, level), rounded_up = 0
  while total < available {
    invariant total == total_for(demands, level, rounded_up) and total <= available

    demand = demands[rounded_up]
    total += demand.filled_to(level + 1) - demand.filled_to(level)
    rounded_up += 1
  }

  Cutoff { level, rounded_up }
}

// What a demand has once the level is `step` steps into its own date.
fn Demand.after_steps(self, step: Step) -> Flow {
  min(@amount, Flow(i128(@right.entitlement) * step / steps_per_day))
}

// Returns the highest level that `available` is enough for. The date is found first, so that the
// long search within it only has to visit the rights of that date.
fn find_level(demands: [Demand], available: Size) -> i128 {
  proved require demands.sum(demand => demand.amount) > available
  claim lowest_level <= result < highest_level
  claim demands.sum(demand => demand.filled_to(result))
    <= available
    < demands.sum(demand => demand.filled_to(result + 1))

  day = find_day(demands, available)
  left = available - total_before(demands, day)
  sharing = demands.filter(demand => demand.right.priority == day)
  proof total_splits(demands, day, steps_per_day)
  prove every demand in demands {
    demand.filled_to(start_of(day) + steps_per_day)
      == if demand.right.priority <= day { demand.amount } else { 0 }
  }

  var step = 0, too_high = steps_per_day
  while too_high - step > 1 {
    invariant 0 <= step < too_high <= steps_per_day
    invariant sharing.sum(demand => demand.after_steps(step)) <= left
    invariant sharing.sum(demand => demand.after_steps(too_high)) > left

    middle = step + (too_high - step) / 2
    if sharing.sum(demand => demand.after_steps(middle)) <= left {
      step = middle
    } else {
      too_high = middle
    }
  }

  proof total_splits(demands, day, step)
  proof total_splits(demands, day, step + 1)
  start_of(day) + step
}

// Returns the priority date at which `available` runs out.
fn find_day(demands: [Demand], available: Size) -> DayNumber {
  proved require demands.sum(demand => demand.amount) > available
  claim wanted_before(demands, result) <= available
  claim wanted_before(demands, result + 1) > available

  var day: Int = first_day, too_late = last_day + 1
  while too_late - day > 1 {
    invariant wanted_before(demands, day) <= available < wanted_before(demands, too_late)

    middle = day + (too_late - day) / 2
    if total_before(demands, middle) <= available { day = middle } else { too_late = middle }
  }

  day
}

fn total_before(demands: [Demand], day: Int) -> Int {
  demands.sum(demand => if demand.right.priority < day { demand.amount } else { 0 })
}

// Of two rights with the same date, `rival` has been given too much: its last hundredth left it
// with a larger fraction of its entitlement than one more would leave `right` with. If the
// fractions are equal, the hundredth belongs to the one that's listed first.
pub spec fn is_out_of_proportion(
  rival: Right,
  rival_share: Int,
  right: Right,
  share: Int,
  is_rival_later: Bool,
) -> Bool {
  excess = rival_share * right.entitlement - (share + 1) * rival.entitlement
  rival.priority == right.priority
    and rival_share > 0
    and (excess > 0 or (excess == 0 and is_rival_later))
}

// Returns each demand's share of `available`.
pub fn ration(demands: [Demand], available: Size) -> List<Flow> {
  require demands.size <= max_rights
  claim never panics
  claim terminates
  claim result.size == demands.size
  claim every at, demand in demands { result[at] <= demand.amount }
  claim result.sum() <= available

  // If a demand isn't met, then all of the water is used, and none of it by a newer right.
  claim every at, demand in demands {
    if result[at] < demand.amount {
      result.sum() == available and every other, rival in demands {
        if rival.right.priority > demand.right.priority { result[other] == 0 }
      }
    }
  }

  // Nor does a right of its own date get more than its proportion.
  claim every at, demand in demands {
    every other, rival in demands {
      if result[at] < demand.amount {
        not is_out_of_proportion(rival.right, result[other], demand.right, result[at], other > at)
      }
    }
  }

  cutoff = find_cutoff(demands, available)
  proof cutoff_is_proportional(demands, cutoff)
  shares_at(demands, cutoff)
}

// Returns the smallest flow at which `ration` gives `amount` to the demand at `index`.
pub fn flow_needed(demands: [Demand], index: Size, amount: Flow) -> Int {
  require index < demands.size <= max_rights and 0 < amount <= demands[index].amount
  claim never panics
  claim terminates

  cutoff = Cutoff { level: demands[index].right.level_just_short_of(amount), rounded_up: index + 1 }
  shares_at(demands, cutoff).sum(share => Int(share))
}

fn Right.level_just_short_of(self, amount: Flow) -> i128 {
  require 0 < amount <= @entitlement
  claim lowest_level <= result < highest_level
  claim @allowance(result) < amount <= @allowance(result + 1)

  start_of(@priority) + (i128(amount) * steps_per_day - 1) / @entitlement
}

pub proof fn flow_needed_is_exact(demands: [Demand], index: Size, amount: Flow, available: Size) {
  require index < demands.size <= max_rights and 0 < amount <= demands[index].amount
  claim (ration(demands, available)[index] >= amount)
    == (available >= flow_needed(demands, index, amount))

  needed = Cutoff { level: demands[index].right.level_just_short_of(amount), rounded_up: index + 1 }
  prove every found: Cutoff {
    if lowest_level <= found.level <= highest_level and found.rounded_up <= demands.size {
      (share_at(demands, found, index) >= amount)
        == (total_for(demands, found.level, found.rounded_up)
          >= total_for(demands, needed.level, needed.rounded_up))
    }
  } by {
    if found.level < needed.level or (found.level == needed.level and found.rounded_up <= index) {
      cutoffs_are_ordered(demands, found, needed, index)
    } else {
      cutoffs_are_ordered(demands, needed, found, index)
    }
  }
}

pub proof fn more_never_takes_away(demands: [Demand], index: Size, less: Size, more: Size) {
  require index < demands.size <= max_rights and less <= more
  claim ration(demands, less)[index] <= ration(demands, more)[index]
}
