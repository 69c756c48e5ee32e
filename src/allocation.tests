import ./model { Plan, Supply, valley }

test "a newer right gets the water that a full canal keeps from an older one" {
  expect valley(35).today.deliveries == [20, 15, 0, 0]
  expect valley(60).today.deliveries == [20, 30, 0, 10]
  expect valley(60).today.flows == [60, 30]
  expect valley(500).today.deliveries == [20, 30, 0, 40]
}

test "what a right doesn't order goes to the next, and a limit acts as a capacity" {
  expect valley(35).with_order(0, 0).today.deliveries == [0, 30, 0, 5]
  expect valley(60).with_order(1, 25).today.deliveries == [20, 25, 5, 10]
  expect valley(60).with_limit(1, 8).today.deliveries == [20, 8, 0, 32]
  expect valley(60).with_order(1, 0).with_order(1, 50).today == valley(60).today
}

test "a district with no canals or farms gets nothing" {
  expect Allocation.new(District.new([], []), 10).today.deliveries.is_empty()
}

test "deliveries and flows match the model" (plan: Plan, earlier: Supply, supply: Supply) {
  district = plan.each_district()
  today = Allocation.new(district, earlier).at_supply(supply).today
  expected = model.deliveries_at(district, supply)
  expect today.deliveries.map(amount => Int(amount)) == expected
  for canal, carried in today.flows { expect carried == model.flow_into(district, expected, canal) }
}

// The model is too slow to reach such a supply from nothing, so it's followed for a stretch.
test "at real sizes, each further hundredth goes where the model sends it" (
  plan: Plan,
  supply: Supply,
) {
  start = plan.at_each_scale(supply)
  var expected = model.amounts(start.today)
  for more in 1..=20 {
    model.add_drop(start.district, edit expected)
    expect model.amounts(start.at_supply(start.supply + more).today) == expected
  }
}

test "lowering an order takes from nobody, and changes nothing if it covers what the right got" (
  plan: Plan,
  supply: Supply,
) {
  scale = each(1, 10_007)
  before = Allocation.new(plan.each_district(scale), supply * scale / 2)
  for farm, got in before.today.deliveries {
    wanted = before.district.orders[farm]
    for order in [0, got / 2, max(got - 1, 0), got, (got + wanted) / 2] {
      after = before.with_order(farm, order).today.deliveries
      expect after[farm] == min(order, got)
      for other, amount in before.today.deliveries {
        if order >= got { expect after[other] == amount }
        if other != farm { expect after[other] >= amount }
      }
    }
  }
}
