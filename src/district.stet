// The district's canals and farms. Both are known by their positions in its lists.
import ./flow { Flow }
import ./rationing { Right }

// A canal with no feeder draws straight from the supply.
pub data Canal { name: Text, feeder: Size?, capacity: Flow }

// `canal` is the one that the farm's headgate is on.
pub data Farm { name: Text, canal: Size, right: Right }

pub type District {
  // Each canal comes after its feeder, so there are no loops.
  pub readonly canals: List<Canal>,
  // The oldest right comes first.
  pub readonly farms: List<Farm>,
  // For each canal, the farms whose water passes through it, in the same order.
  pub readonly farms_below: List<List<Size>>,
}

pub fn District.new(take canals: List<Canal>, take farms: List<Farm>) -> District {
  require every at, canal in canals {
    if canal.feeder is some(feeder) { feeder < at }
  }

  require every farm in farms { farm.canal < canals.size }

  farms.sort_by(farm => farm.right.priority)
  farms_below = list_farms_below(canals, farms)
  District { canals, farms, farms_below }
}

fn list_farms_below(canals: [Canal], farms: [Farm]) -> List<List<Size>> {
  var below = List.filled(canals.size, List<Size>())
  for at, farm in farms {
    for canal in route_up(canals, farm.canal) { below[canal].push(at) }
  }

  below
}

// Returns `start`, then its feeder, and so on up to the supply.
pub fn route_up(canals: [Canal], start: Size) -> List<Size> {
  var route: List<Size> = [start], canal = start
  while canals[canal].feeder is some(feeder) {
    route.push(feeder)
    canal = feeder
  }

  route
}

test "farms are put in order of priority, and listed under every canal on their way" {
  canals: List<Canal> = [
    Canal { name: "Main", feeder: none, capacity: 10 },
    Canal { name: "East", feeder: 0, capacity: 10 },
    Canal { name: "West", feeder: 0, capacity: 10 },
    Canal { name: "Far East", feeder: 1, capacity: 10 },
  ]

  farms: List<Farm> = [
    Farm { name: "New", canal: 3, right: Right { priority: 9, entitlement: 1 } },
    Farm { name: "Old", canal: 1, right: Right { priority: 2, entitlement: 1 } },
    Farm { name: "Also new", canal: 0, right: Right { priority: 9, entitlement: 1 } },
  ]

  district = District.new(canals, farms)
  expect district.farms.map(farm => farm.name) == ["Old", "New", "Also new"]
  expect district.farms_below == [[0, 1, 2], [0, 1], [], [1]]
  expect route_up(district.canals, 3) == [3, 1, 0]
}
