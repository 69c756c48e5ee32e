// What the clerk tells a farmer, in sentences that she can read out over the phone.
import time
import ./allocation { Allocation }
import ./district { Farm }
import ./flow
import ./shortage { Limit }
import ./status { Tally }

pub fn priority_date(farm: Farm) -> Text { "{time.Date.from_day_number(farm.right.priority)}" }

// Sums up the rights that draw on a canal, or on the supply.
pub fn tally(allocation: Allocation, limit: Limit) -> Text {
  Tally { rights, served, short, dry, delivered, owed } = Tally.of(allocation, limit)
  water = "{flow.text(delivered)} of {flow.text(owed)} cfs delivered"
  counts = "{served.with_commas()} served, {short.with_commas()} short, {dry.with_commas()} dry"
  "{rights.with_noun("right", "rights")}: {counts}. {water}."
}

pub fn share(allocation: Allocation, farm: Size) -> Text {
  delivered = allocation.today.deliveries[farm]
  entitlement = allocation.district.farms[farm].right.entitlement
  if delivered == entitlement { return "All of its {flow.text(entitlement)} cfs." }
  if delivered == 0 { return "None of its {flow.text(entitlement)} cfs." }

  // This rounds down, so that a farm that's short is never said to get 100%.
  percent = 100 * delivered / entitlement
  fraction = if percent == 0 { "under 1%" } else { "{percent}%" }
  "{flow.text(delivered)} of its {flow.text(entitlement)} cfs ({fraction})."
}

// Says why a farm is short, or returns none if it's served in full.
pub fn reason(allocation: Allocation, farm: Size) -> Text? {
  limit = try shortage.cause(allocation, farm)
  var sentences: List<Text> = [used_up(allocation, limit)]
  taken = shortage.takings(allocation, farm, limit)
  if shortage.last_served_before(allocation, farm, limit) is some(last) {
    sentences.push(taken_by_older(allocation, taken.older, last))
  }

  if taken.same_date > 0 {
    together = taken.same_date + allocation.today.deliveries[farm]
    sentences.push("The rights of its date share {flow.text(together)}.")
  }

  sentences.join(" ")
}

fn used_up(allocation: Allocation, limit: Limit) -> Text {
  match limit {
    :supply if allocation.supply == 0 => "There's no supply today."
    :supply => "The supply of {flow.text(allocation.supply)} cfs is used up."
    :canal(at) => {
      canal = allocation.district.canals[at]
      if canal.capacity == 0 { return "{canal.name} is shut." }
      "{canal.name} is full at {flow.text(canal.capacity)} cfs."
    }
  }
}

fn taken_by_older(allocation: Allocation, taken: Int, last: Size) -> Text {
  farm = allocation.district.farms[last]
  holder = "{farm.name} ({priority_date(farm)})"
  if taken == allocation.today.deliveries[last] {
    "The older right of {holder} takes {flow.text(taken)}."
  } else {
    "Older rights take {flow.text(taken)}, ending with {holder}."
  }
}

// Says whether more supply would help a farm, or returns none if it's served in full.
pub fn outlook(allocation: Allocation, farm: Size) -> Text? {
  canals = allocation.district.canals
  bottleneck = shortage.bottleneck(allocation, farm)
  gain = shortage.gain(allocation, farm) else {
    canal = try bottleneck
    if shortage.cause(allocation, farm) == :supply {
      return "Wouldn't help. Other rights would fill {canals[canal].name} first."
    }

    return "Wouldn't help. No more can get through {canals[canal].name}."
  }

  start = "Would help, from a supply of {flow.text(gain.starts_at)} cfs."
  most = match bottleneck {
    some(canal) => "{flow.text(gain.most)}, which is all that {canals[canal].name} has room for"
    none => "its full {flow.text(gain.most)}"
  }

  "{start} At {flow.text(gain.ends_at)} it gets {most}."
}

pub fn place_in_line(allocation: Allocation, farm: Size) -> Text {
  district = allocation.district
  limit = shortage.contested(allocation, farm)
  rivals = shortage.rivals(district, farm, limit)
  var counts = rivals.older.size.with_noun("older right", "older rights")
  if not rivals.same_date.is_empty() {
    counts.add(" and {rivals.same_date.size.with_commas()} of the same date")
  }

  :canal(canal) = limit else return "Ahead of it in the district: {counts}."
  in_all = shortage.rivals(district, farm, :supply).older.size.with_commas()
  "Ahead of it on {district.canals[canal].name}: {counts} ({in_all} older in the district)."
}
