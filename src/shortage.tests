import ./district { Canal, Farm }
import ./model { Plan, Supply, valley }
import ./rationing { Right }

test "the cause changes from the supply to a canal once that fills" {
  expect cause(valley(35), 0) is none
  expect cause(valley(35), 1) == :supply and cause(valley(50), 1) == :canal(1)
  expect gain(valley(35), 1) == Gain { starts_at: 36, most: 30, ends_at: 50 }
  expect gain(valley(50), 1) is none
}

test "more supply doesn't help behind a canal that older rights would fill first" {
  expect cause(valley(35), 2) == :supply
  expect gain(valley(35), 2) is none and bottleneck(valley(35), 2) == 1
}

test "an older right that a canal blocks doesn't delay a newer one" {
  expect gain(valley(0), 3) == Gain { starts_at: 51, most: 40, ends_at: 90 }
  expect last_served_before(valley(60), 3, :supply) == 1
}

test "the rights ahead of a farm are those that draw on the same source" {
  expect rivals(valley(0).district, 2, :supply) == Rivals { older: [0, 1], same_date: [] }
  expect rivals(valley(0).district, 2, :canal(1)) == Rivals { older: [1], same_date: [] }
  expect last_served_before(valley(60), 1, :canal(1)) is none
}

test "of two full canals, the one that's blamed isn't carrying water for a newer right" {
  canals: List<Canal> = [
    Canal { name: "Main", feeder: none, capacity: 20 },
    Canal { name: "Narrow", feeder: 0, capacity: 10 },
  ]

  farms: List<Farm> = [
    Farm { name: "Old", canal: 1, right: Right { priority: 1, entitlement: 15 } },
    Farm { name: "New", canal: 0, right: Right { priority: 2, entitlement: 15 } },
  ]

  allocation = Allocation.new(District.new(canals, farms), 100)
  expect cause(allocation, 0) == :canal(1) and cause(allocation, 1) == :canal(0)
}

test "what's blamed is used up, and by no newer right" (plan: Plan, supply: Supply) {
  district = plan.each_district()
  allocation = Allocation.new(district, supply)
  deliveries = model.deliveries_at(district, supply)
  for at, farm in district.farms {
    source = cause(allocation, at) else {
      expect deliveries[at] == district.orders[at]
      continue
    }

    expect deliveries[at] < district.orders[at]
    sharing = List.filled_by(deliveries.size, other => Size(other)).filter(other => match source {
      :supply => true
      :canal(canal) => model.is_below(district, other, canal)
    })

    available = if source is :canal(canal) { Int(district.limits[canal]) } else { Int(supply) }

    expect sharing.has(at) and sharing.sum(other => deliveries[other]) == available

    priority = farm.right.priority
    older = sharing.filter(other => district.farms[other].right.priority < priority)
    newer = sharing.filter(other => district.farms[other].right.priority > priority)
    same_date =
      sharing.filter(other => other != at and not older.has(other) and not newer.has(other))
    expect newer.all(other => deliveries[other] == 0)
    expect rivals(district, at, source) == Rivals { older, same_date }
    expect last_served_before(allocation, at, source)
      == older.filter(other => deliveries[other] > 0).last()
  }
}

test "a forecast comes true at just the supplies that it names" (plan: Plan, supply: Supply) {
  district = plan.each_district()
  allocation = Allocation.new(district, supply)
  today = model.deliveries_at(district, supply)
  ample = model.deliveries_at(district, model.plenty)
  for at in 0..district.farms.size {
    expect (bottleneck(allocation, at) is none) == (ample[at] == district.orders[at])
    if bottleneck(allocation, at) is some(canal) {
      expect cause(allocation.at_supply(model.plenty), at) == :canal(canal)
    }

    promised = gain(allocation, at) else {
      expect ample[at] == today[at]
      continue
    }

    expect promised.starts_at > supply and promised.most == ample[at]
    expect model.deliveries_at(district, promised.starts_at - 1)[at] == today[at]
    expect model.deliveries_at(district, promised.starts_at)[at] > today[at]
    expect model.deliveries_at(district, promised.ends_at - 1)[at] < promised.most
    expect model.deliveries_at(district, promised.ends_at)[at] == promised.most
  }
}
