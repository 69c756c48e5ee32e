import ./district { Canal, District }
import ./flow { Flow }
import ./model { Plan, Supply, cfs, valley }
import ./rationing { Right }

// These rights have the same date, and are all on one ditch.
fn ditch(capacity: Flow, entitlements: [Flow], supply: Size) -> Allocation {
  farms = entitlements.map(entitlement => Farm {
    name: "Farm",
    canal: 0,
    right: Right { priority: 0, entitlement },
  })

  Allocation.new(District.new([Canal { name: "Ditch", feeder: none, capacity }], farms), supply)
}

test "a tally counts the rights below a canal, or all of them" {
  expect tally(valley(60), :supply)
    == "4 rights: 1 served, 2 short, 1 dry. 0.60 of 1.20 cfs delivered."
  expect tally(valley(60), :canal(1))
    == "2 rights: 0 served, 1 short, 1 dry. 0.30 of 0.60 cfs delivered."
}

test "a farm that's served in full needs no explanation" {
  expect share(valley(20), 0) == "All of its 0.20 cfs."
  expect reason(valley(20), 0) is none and outlook(valley(20), 0) is none
}

test "a part share is never called 0% or 100%" {
  expect share(ditch(900, [500], 0), 0) == "None of its 5.00 cfs."
  expect share(ditch(900, [500], 1), 0) == "0.01 of its 5.00 cfs (under 1%)."
  expect share(ditch(900, [500], 499), 0) == "4.99 of its 5.00 cfs (99%)."
}

test "when the supply runs out, the last older right to get water is named" {
  expect reason(valley(0), 1) == "There's no supply today."
  expect reason(valley(5), 0) == "The supply of 0.05 cfs is used up."
  expect reason(valley(35), 1)
    == "The supply of 0.35 cfs is used up. The older right of Oldest (1970-01-02) takes 0.20."
  expect reason(valley(35), 3)
    == "The supply of 0.35 cfs is used up. Older rights take 0.35, ending with Old (1970-01-03)."
}

test "a full canal is named, with the rights that fill it" {
  expect reason(valley(60), 1) == "Narrow is full at 0.30 cfs."
  expect reason(valley(60), 2)
    == "Narrow is full at 0.30 cfs. The older right of Old (1970-01-03) takes 0.30."
  expect reason(ditch(300, [200, 400], 900), 0)
    == "Ditch is full at 3.00 cfs. The rights of its date share 3.00."
  expect reason(ditch(0, [200], 900), 0) == "Ditch is shut."
}

test "the outlook says how much supply it would take, or which canal is in the way" {
  expect outlook(valley(35), 3)
    == "Would help, from a supply of 0.51 cfs. At 0.90 it gets its full 0.40."
  expect outlook(valley(35), 1)
    == "Would help, from a supply of 0.36 cfs. At 0.50 it gets 0.30, which is all that Narrow has room for."
  expect outlook(valley(35), 2) == "Wouldn't help. Other rights would fill Narrow first."
  expect outlook(valley(60), 1) == "Wouldn't help. No more can get through Narrow."
}

test "a farm's place in line is counted where it's held back" {
  expect place_in_line(valley(35), 0) == "Ahead of it in the district: 0 older rights."
  expect place_in_line(valley(35), 2) == "Ahead of it in the district: 2 older rights."
  expect place_in_line(valley(60), 2)
    == "Ahead of it on Narrow: 1 older right (2 older in the district)."
  expect place_in_line(ditch(900, [200, 400], 1), 0)
    == "Ahead of it in the district: 0 older rights and 1 of the same date."
}

test "every short farm is told why, and truly whether supply helps" (plan: Plan, supply: Supply) {
  district = plan.district()
  allocation = Allocation.new(district, supply)
  today = model.deliveries_at(district, supply)
  ample = model.deliveries_at(district, model.plenty)
  for at, farm in district.farms {
    is_short = today[at] < farm.right.entitlement
    expect (reason(allocation, at) is not none) == is_short

    said = outlook(allocation, at) else ""
    expect said.starts_with("Would help") == (ample[at] > today[at])
    expect said.starts_with("Wouldn't help") == (is_short and ample[at] == today[at])
  }
}

test "every tally's counts and totals are right" (plan: Plan, supply: Supply) {
  allocation = plan.at_each_scale(supply)
  district = allocation.district
  expect tally(allocation, :supply) == expected_tally(allocation, model.farms_on(district, none))
  for canal in 0..district.canals.size {
    expect tally(allocation, :canal(canal))
      == expected_tally(allocation, model.farms_on(district, canal))
  }
}

fn expected_tally(allocation: Allocation, farms: [Size]) -> Text {
  gets = model.amounts(allocation.today)
  owed = allocation.district.farms.map(farm => Int(farm.right.entitlement))
  served = farms.count(farm => gets[farm] == owed[farm])
  dry = farms.count(farm => gets[farm] == 0 and owed[farm] > 0)
  "{farms.size} right{if farms.size == 1 { "" } else { "s" }}: "
    + "{served} served, {farms.size - served - dry} short, {dry} dry. "
    + "{cfs(farms.sum(farm => gets[farm]))} of {cfs(farms.sum(farm => owed[farm]))} cfs delivered."
}
