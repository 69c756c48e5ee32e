import ./flow { max_flow }

// Each pair is a priority day and an entitlement, all of which is wanted.
fn wanting(rights: [(DayNumber, Flow)]) -> List<Demand> {
  rights.map(((priority, amount)) => Demand {
    right: Right { priority, entitlement: amount },
    amount,
  })
}

test "older rights are filled first, in whatever order they're listed" {
  demands = wanting([(30, 500), (10, 300), (20, 400)])
  expect ration(demands, 0) == [0, 0, 0]
  expect ration(demands, 450) == [0, 300, 150]
  expect ration(demands, 700) == [0, 300, 400]
  expect ration(demands, 5000) == [500, 300, 400]
  expect ration([], 100).is_empty()
}

test "rights of one date get the same fraction" {
  expect ration(wanting([(5, 100), (5, 300), (1, 50), (9, 50)]), 250) == [50, 150, 50, 0]
}

test "an odd hundredth goes to the right that's listed first" {
  expect ration(wanting([(5, 100), (5, 100), (5, 100)]), 101) == [34, 34, 33]
}

test "an odd hundredth goes to the smaller fraction, however close the two are" {
  expect ration(wanting([(5, 400_00), (5, 400_01)]), 1) == [0, 1]

  demands = wanting([(5, max_flow), (5, max_flow - 1)])
  expect ration(demands, 2 * max_flow - 4) == [max_flow - 2, max_flow - 2]
  expect ration(demands.reversed(), 1) == [0, 1]
}

test "what one right of a date can't use goes to the others" {
  right = Right { priority: 5, entitlement: 100 }
  expect ration([Demand { right, amount: 10 }, Demand { right, amount: 100 }], 100) == [10, 90]
}

test "the earliest and latest dates, and the largest flows, are rationed exactly" {
  demands = wanting([(last_day, max_flow), (first_day, max_flow), (last_day, max_flow)])
  expect ration(demands, 1) == [0, 1, 0]
  expect ration(demands, 3 * max_flow - 1) == [max_flow, max_flow, max_flow - 1]
}

test "rounding costs no right of one date two hundredths" (
  entitlements: List<Flow>,
  available: Flow,
) {
  owed = entitlements.sum(entitlement => Int(entitlement))
  shares = ration(wanting(entitlements.map(entitlement => (5, entitlement))), available)
  for at, entitlement in entitlements {
    expect shares[at] == entitlement or i128(shares[at] + 2) * owed > i128(available) * entitlement
  }
}
