import ./model { Plan, Supply, valley }

test "a newer right gets the water that a full canal keeps from an older one" {
  expect valley(35).today.deliveries == [20, 15, 0, 0]
  expect valley(60).today.deliveries == [20, 30, 0, 10]
  expect valley(60).today.flows == [60, 30]
  expect valley(500).today.deliveries == [20, 30, 0, 40]
}

test "a district with no canals or farms gets nothing" {
  expect Allocation.new(District.new([], []), 10).today.deliveries.is_empty()
}

test "deliveries and flows match the model" (plan: Plan, earlier: Supply, supply: Supply) {
  district = plan.district()
  today = Allocation.new(district, earlier).at_supply(supply).today
  expected = model.deliveries_at(district, supply)
  expect today.deliveries.map(amount => Int(amount)) == expected
  for canal, carried in today.flows { expect carried == model.flow_into(district, expected, canal) }
}

// The model is too slow to reach such a supply from nothing, so it's followed for a stretch.
test "at real sizes, each further hundredth goes where the model sends it" (
  plan: Plan,
  supply: Supply,
) {
  start = plan.at_each_scale(supply)
  var expected = model.amounts(start.today)
  for more in 1..=20 {
    model.add_drop(start.district, edit expected)
    expect model.amounts(start.at_supply(start.supply + more).today) == expected
  }
}
