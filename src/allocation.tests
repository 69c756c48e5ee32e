import ./district { Canal, Farm }
import ./model { Plan }
import ./rationing { Right }

type Supply = Int where 0 <= it <= 60

// Main carries 100 and feeds Narrow, which carries 30. The farms are in order of priority.
fn valley(supply: Size) -> Allocation {
  canals: List<Canal> = [
    Canal { name: "Main", feeder: none, capacity: 100 },
    Canal { name: "Narrow", feeder: 0, capacity: 30 },
  ]

  farms: List<Farm> = [
    Farm { name: "Oldest", canal: 0, right: Right { priority: 1, entitlement: 20 } },
    Farm { name: "Old", canal: 1, right: Right { priority: 2, entitlement: 50 } },
    Farm { name: "New", canal: 1, right: Right { priority: 3, entitlement: 10 } },
    Farm { name: "Newest", canal: 0, right: Right { priority: 4, entitlement: 40 } },
  ]

  Allocation.new(District.new(canals, farms), supply)
}

test "a newer right gets the water that a full canal keeps from an older one" {
  expect valley(35).today.deliveries == [20, 15, 0, 0]
  expect valley(60).today.deliveries == [20, 30, 0, 10]
  expect valley(60).today.flows == [60, 30]
  expect valley(500).today.deliveries == [20, 30, 0, 40]
}

test "a district with no canals or farms gets nothing" {
  expect Allocation.new(District.new([], []), 10).today.deliveries.is_empty()
}

test "deliveries and flows match the model" (plan: Plan, earlier: Supply, supply: Supply) {
  district = plan.district()
  today = Allocation.new(district, earlier).at_supply(supply).today
  expected = model.deliveries_at(district, supply)
  expect today.deliveries.map(amount => Int(amount)) == expected
  for canal, carried in today.flows { expect carried == model.flow_into(district, expected, canal) }
}
