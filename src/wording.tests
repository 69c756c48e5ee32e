import ./district { Canal, District }
import ./flow { Flow }
import ./model { Plan, Supply, cfs, valley }
import ./rationing { Right }

// These rights have the same date, and are all on one ditch.
fn ditch(capacity: Flow, entitlements: [Flow], supply: Size) -> Allocation {
  farms = entitlements.map(entitlement => Farm {
    name: "Farm",
    canal: 0,
    right: Right { priority: 0, entitlement },
  })

  Allocation.new(District.new([Canal { name: "Ditch", feeder: none, capacity }], farms), supply)
}

test "a tally counts the rights below a canal, or all of them" {
  expect tally(valley(60), :supply)
    == "4 rights: 1 served, 2 short, 1 dry. 0.60 of 1.20 cfs delivered."
  expect tally(valley(60), :canal(1))
    == "2 rights: 0 served, 1 short, 1 dry. 0.30 of 0.60 cfs delivered."
}

test "rights that are off are counted apart, and the total is of today's orders" {
  expect tally(valley(60).with_order(0, 0).with_order(1, 30), :supply)
    == "4 rights: 1 served, 1 short, 1 dry, 1 off. 0.60 of 0.80 cfs delivered."
  expect tally(ditch(900, [0], 0).with_order(0, 0), :supply)
    == "1 right: 1 served, 0 short, 0 dry. 0.00 of 0.00 cfs delivered."
}

test "today's figures are called that, and the usual ones are given too" {
  expect share(valley(5).with_order(0, 10), 0) == "0.05 of today's order of 0.10 cfs (50%)."
  expect title(valley(5).with_order(0, 10).district, 0)
    == "Oldest, right of 1970-01-02, usually 0.20 cfs"
  expect outlook(valley(5).with_order(0, 10), 0)
    == "Would help, from a supply of 0.06 cfs. At 0.10 it gets its whole order of 0.10."
  expect load(valley(25), 1) == "0.05 cfs, and its capacity is 0.30."
  expect load(valley(25).with_limit(1, 8), 1)
    == "0.05 cfs, and today's limit is 0.08. Its capacity is 0.30."
}

test "a farm that's served in full needs no explanation" {
  expect share(valley(20), 0) == "All of its 0.20 cfs."
  expect reason(valley(20), 0) is none and outlook(valley(20), 0) is none
}

test "a part share is never called 0% or 100%" {
  expect share(ditch(900, [500], 0), 0) == "None of its 5.00 cfs."
  expect share(ditch(900, [500], 1), 0) == "0.01 of its 5.00 cfs (under 1%)."
  expect share(ditch(900, [500], 499), 0) == "4.99 of its 5.00 cfs (99%)."
}

test "when the supply runs out, the last older right to get water is named" {
  expect reason(valley(0), 1) == "There's no supply today."
  expect reason(valley(5), 0) == "The supply of 0.05 cfs is used up."
  expect reason(valley(35), 1)
    == "The supply of 0.35 cfs is used up. The older right of Oldest (1970-01-02) takes 0.20."
  expect reason(valley(35), 3)
    == "The supply of 0.35 cfs is used up. Older rights take 0.35, ending with Old (1970-01-03)."
}

test "a full canal is named, with the rights that fill it" {
  expect reason(valley(60), 1) == "Narrow is full at 0.30 cfs."
  expect reason(valley(60), 2)
    == "Narrow is full at 0.30 cfs. The older right of Old (1970-01-03) takes 0.30."
  expect reason(ditch(300, [200, 400], 900), 0)
    == "Ditch is full at 3.00 cfs. The rights of its date share 3.00."
  expect reason(ditch(0, [200], 900), 0) == "Ditch is shut."
}

test "the outlook says how much supply it would take, or which canal is in the way" {
  expect outlook(valley(35), 3)
    == "Would help, from a supply of 0.51 cfs. At 0.90 it gets its full 0.40."
  expect outlook(valley(35), 1)
    == "Would help, from a supply of 0.36 cfs. At 0.50 it gets 0.30, which is all that Narrow has room for."
  expect outlook(valley(35), 2) == "Wouldn't help. Other rights would fill Narrow first."
  expect outlook(valley(60), 1) == "Wouldn't help. No more can get through Narrow."
}

test "a farm's place in line is counted where it's held back" {
  expect place_in_line(valley(35), 0) == "Ahead of it in the district: 0 older rights."
  expect place_in_line(valley(35), 2) == "Ahead of it in the district: 2 older rights."
  expect place_in_line(valley(60), 2)
    == "Ahead of it on Narrow: 1 older right (2 older in the district)."
  expect place_in_line(ditch(900, [200, 400], 1), 0)
    == "Ahead of it in the district: 0 older rights and 1 of the same date."
}

test "every short farm is told why, and truly whether supply helps" (plan: Plan, supply: Supply) {
  district = plan.each_district()
  allocation = Allocation.new(district, supply)
  today = model.deliveries_at(district, supply)
  ample = model.deliveries_at(district, model.plenty)
  for at, order in district.orders {
    is_short = today[at] < order
    expect (reason(allocation, at) is not none) == is_short

    said = outlook(allocation, at) else ""
    expect said.starts_with("Would help") == (ample[at] > today[at])
    expect said.starts_with("Wouldn't help") == (is_short and ample[at] == today[at])
  }
}

test "every tally's counts and totals are right" (plan: Plan, supply: Supply) {
  allocation = plan.at_each_scale(supply)
  district = allocation.district
  expect tally(allocation, :supply) == expected_tally(allocation, model.farms_on(district, none))
  for canal in 0..district.canals.size {
    expect tally(allocation, :canal(canal))
      == expected_tally(allocation, model.farms_on(district, canal))
  }
}

fn expected_tally(allocation: Allocation, farms: [Size]) -> Text {
  gets = model.amounts(allocation.today)
  owed = allocation.district.orders.map(order => Int(order))
  off = farms.count(farm => owed[farm] == 0 < allocation.district.farms[farm].right.entitlement)
  served = farms.count(farm => gets[farm] == owed[farm]) - off
  dry = farms.count(farm => gets[farm] == 0 and owed[farm] > 0)
  apart: Text = if off > 0 { ", {off} off" } else { "" }
  "{farms.size} right{if farms.size == 1 { "" } else { "s" }}: "
    + "{served} served, {farms.size - served - dry - off} short, {dry} dry{apart}. "
    + "{cfs(farms.sum(farm => gets[farm]))} of {cfs(farms.sum(farm => owed[farm]))} cfs delivered."
}

test "every share is given exactly, with its percentage rounded down" (plan: Plan, supply: Supply) {
  allocation = plan.at_each_scale(supply)
  for at, gets in model.amounts(allocation.today) {
    owed = allocation.district.orders[at]
    entitlement = allocation.district.farms[at].right.entitlement
    whose = if owed == entitlement { "its" } else { "today's order of" }
    expect title(allocation.district, at).ends_with(", usually {cfs(entitlement)} cfs")
      == (owed < entitlement)

    percent = List.filled_by(100, n => n + 1).count(n => n * owed <= 100 * gets)
    expect share(allocation, at) == match percent {
      _ if owed == 0 < entitlement => "Nothing, since it's off today."
      100 => "All of {whose} {cfs(owed)} cfs."
      0 if gets == 0 => "None of {whose} {cfs(owed)} cfs."
      0 => "{cfs(gets)} of {whose} {cfs(owed)} cfs (under 1%)."
      else => "{cfs(gets)} of {whose} {cfs(owed)} cfs ({percent}%)."
    }
  }
}

test "every reason has the right names and figures" (plan: Plan, supply: Supply) {
  allocation = plan.at_each_scale(supply)
  for at, order in allocation.district.orders {
    if allocation.today.deliveries[at] == order {
      expect reason(allocation, at) is none
    } else {
      expect reason(allocation, at) == expected_reason(allocation, at)
    }
  }
}

fn expected_reason(allocation: Allocation, farm: Size) -> Text {
  district = allocation.district
  gets = model.amounts(allocation.today)
  days = district.farms.map(other => other.right.priority)
  full = model.full_canal(district, gets, farm)
  var said: Text = match full {
    some(canal) if district.canals[canal].capacity == 0 => "Canal {canal} is shut."
    some(canal) if district.limits[canal] == 0 => "Canal {canal} is shut today."
    some(canal) if model.is_limited(district, canal) =>
      "Canal {canal} is full at today's limit of {cfs(district.limits[canal])} cfs."
    some(canal) => "Canal {canal} is full at {cfs(district.canals[canal].capacity)} cfs."
    none if gets.sum() == 0 => "There's no supply today."
    none => "The supply of {cfs(gets.sum())} cfs is used up."
  }

  watered = model.farms_on(district, full).filter(other => gets[other] > 0)
  older = watered.filter(other => days[other] < days[farm])
  if older.max_by(other => (days[other], other)) is some(last) {
    holder = "{district.farms[last].name} (1970-01-0{days[last] + 1})"
    taken = cfs(older.sum(other => gets[other]))
    said += if older.size == 1 {
      " The older right of {holder} takes {taken}."
    } else {
      " Older rights take {taken}, ending with {holder}."
    }
  }

  same_date = watered.filter(other => days[other] == days[farm])
  if same_date.any(other => other != farm) {
    said += " The rights of its date share {cfs(same_date.sum(other => gets[other]))}."
  }

  said
}

test "every outlook comes true at the supplies that are read out" (plan: Plan, supply: Supply) {
  allocation = plan.at_each_scale(supply)
  district = allocation.district
  today = model.amounts(allocation.today)
  ample = model.amounts(allocation.at_supply(Size.largest()).today)
  for at, farm in district.farms {
    said = outlook(allocation, at) else {
      expect today[at] == district.orders[at]
      continue
    }

    full = model.full_canal(district, ample, at)
    narrow = full.map(canal => "Canal {canal}") else "no canal"
    is_limited = full is some(canal) and model.is_limited(district, canal)
    when = if is_limited { " at today's limit" } else { "" }
    if ample[at] == today[at] {
      expect today[at] < district.orders[at]
      expect said
        == if model.full_canal(district, today, at) is none {
          "Wouldn't help. Other rights would fill {narrow} first{when}."
        } else {
          "Wouldn't help. No more can get through {narrow}{when}."
        }

      continue
    }

    (start, end) = (figure_after("supply of ", said), figure_after("At ", said))
    expect gets_at(allocation, at, start - 1) == today[at] < gets_at(allocation, at, start)
    expect gets_at(allocation, at, end - 1) < ample[at] == gets_at(allocation, at, end)

    most = if ample[at] == farm.right.entitlement {
      "its full {cfs(ample[at])}"
    } else if ample[at] == district.orders[at] {
      "its whole order of {cfs(ample[at])}"
    } else {
      "{cfs(ample[at])}, which is all that {narrow} has room for{when}"
    }

    expect said == "Would help, from a supply of {cfs(start)} cfs. At {cfs(end)} it gets {most}."
  }
}

// Returns the hundredths of a cfs that follow these words.
fn figure_after(words: Str, sentences: Str) -> Int {
  rest = sentences.cut_text(words).1 else ""
  rest.cut(' ').0.replace(".", "").to_int() else panic("no figure follows {words} in {sentences}")
}

fn gets_at(allocation: Allocation, farm: Size, supply: Size) -> Int {
  allocation.at_supply(supply).today.deliveries[farm]
}

test "every place in line counts the right rivals" (plan: Plan, supply: Supply) {
  district = plan.each_district()
  allocation = Allocation.new(district, supply)
  gets = model.deliveries_at(district, supply)
  days = district.farms.map(farm => farm.right.priority)
  for at, order in district.orders {
    full = if gets[at] < order { model.full_canal(district, gets, at) } else { none }

    older = model.farms_on(district, full).count(other => days[other] < days[at])
    same_date = model.farms_on(district, full).count(other => days[other] == days[at]) - 1
    var counts = "{older} older right{if older == 1 { "" } else { "s" }}"
    if same_date > 0 { counts += " and {same_date} of the same date" }

    in_all = days.count(day => day < days[at])
    expect place_in_line(allocation, at) == match full {
      some(canal) => "Ahead of it on Canal {canal}: {counts} ({in_all} older in the district)."
      none => "Ahead of it in the district: {counts}."
    }
  }
}
