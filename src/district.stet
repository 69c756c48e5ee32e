// The district's canals and farms. Both are known by their positions in its lists.
import ./flow { Flow }
import ./rationing { Right, max_rights }

// A canal with no feeder draws straight from the supply.
pub data Canal { name: Text, feeder: Size?, capacity: Flow }

// `canal` is the one that the farm's headgate is on.
pub data Farm { name: Text, canal: Size, right: Right }

pub type District {
  pub readonly canals: List<Canal>,
  // The oldest right comes first.
  pub readonly farms: List<Farm>,
  // For each canal, the farms whose water passes through it, in the same order. It's shared, since
  // it's huge if the canals run deep, and each order or limit makes a copy of the district.
  pub readonly farms_below: Frozen<List<List<Size>>>,
  // What each farm wants today. A farm that has no order of its own wants its whole entitlement.
  pub readonly orders: List<Flow>,
  // What each canal can carry today, which is its capacity unless it's been limited.
  pub readonly limits: List<Flow>,
}
  claim @farms.size <= max_rights
  claim has_feeders_first(@canals) and every farm in @farms { farm.canal < @canals.size }
  claim every at, farm in @farms {
    every earlier in 0..at { @farms[earlier].right.priority <= farm.right.priority }
  }

  claim @farms_below.size == @canals.size
  claim every canal, below in @farms_below { lists_farms_below(@canals, @farms, canal, below) }

  claim @orders.size == @farms.size and @limits.size == @canals.size
  claim every at, farm in @farms { @orders[at] <= farm.right.entitlement }
  claim every at, canal in @canals { @limits[at] <= canal.capacity }

// Each canal comes after its feeder, so there are no loops.
pub spec fn has_feeders_first(canals: [Canal]) -> Bool {
  every at, canal in canals {
    if canal.feeder is some(feeder) { feeder < at }
  }
}

// Whether the water for `lower` passes through `upper`, which may be the same canal.
pub spec fn leads_to(canals: [Canal], upper: Int, lower: Int) -> Bool {
  decreases max(lower, 0)
  claim if result { upper <= lower }

  if upper == lower { return true }
  canal = canals.get(lower) else return false
  canal.feeder is some(feeder) and feeder < lower and leads_to(canals, upper, feeder)
}

pub spec fn is_ascending(positions: [Size]) -> Bool {
  every i, position in positions {
    every j in 0..i { positions[j] < position }
  }
}

// `below` has each farm that `canal` leads to, just once, and nothing else.
spec fn lists_farms_below(canals: [Canal], farms: [Farm], canal: Int, below: [Size]) -> Bool {
  below.size <= farms.size
    and (every farm in below { farm < farms.size })
    and is_ascending(below)
    and every at, farm in farms { below.has(at) == leads_to(canals, canal, farm.canal) }
}

pub fn District.new(take canals: List<Canal>, take farms: List<Farm>) -> District {
  require every at, canal in canals {
    if canal.feeder is some(feeder) { feeder < at }
  }

  require farms.size <= max_rights and every farm in farms { farm.canal < canals.size }
  claim never panics
  claim terminates
  claim result.canals == old canals and is_permutation(result.farms, old farms)

  // Rights of one date keep their order, which settles a tie for an odd hundredth.
  claim keeps_ties(result.farms, old farms, (a, b) => a.right.priority < b.right.priority)

  claim every at, farm in result.farms { result.orders[at] == farm.right.entitlement }
  claim every at, canal in result.canals { result.limits[at] == canal.capacity }

  farms.sort_by(farm => farm.right.priority)
  farms_below = Frozen.of(list_farms_below(canals, farms))
  orders = farms.map(farm => farm.right.entitlement)
  limits = canals.map(canal => canal.capacity)
  District { canals, farms, farms_below, orders, limits }
}

// The full figure doesn't count as an order, or as a limit.
pub fn District.has_order(self, farm: Size) -> Bool {
  @orders[farm] < @farms[farm].right.entitlement
}

pub fn District.has_limit(self, canal: Size) -> Bool { @limits[canal] < @canals[canal].capacity }

pub fn District.limited_canals(self) -> List<Size> {
  claim every at, canal in @canals { result.has(at) == (@limits[at] != canal.capacity) }
  claim is_ascending(result)

  List.filled_by(@canals.size, canal => Size(canal)).filter(canal => @has_limit(canal))
}

// The oldest right comes first.
pub fn District.farms_with_orders(self) -> List<Size> {
  claim every at, farm in @farms { result.has(at) == (@orders[at] != farm.right.entitlement) }
  claim is_ascending(result)

  List.filled_by(@farms.size, farm => Size(farm)).filter(farm => @has_order(farm))
}

pub fn District.has_orders_or_limits(self) -> Bool {
  not @limited_canals().is_empty() or not @farms_with_orders().is_empty()
}

pub fn District.set_order(edit self, farm: Size, order: Flow) {
  require farm < @farms.size and order <= @farms[farm].right.entitlement

  @orders[farm] = order
}

pub fn District.set_limit(edit self, canal: Size, limit: Flow) {
  require canal < @canals.size and limit <= @canals[canal].capacity

  @limits[canal] = limit
}

fn list_farms_below(canals: [Canal], farms: [Farm]) -> List<List<Size>> {
  proved require has_feeders_first(canals)
  claim result.size == canals.size
  claim every canal, listed in result { lists_farms_below(canals, farms, canal, listed) }

  var below = List.filled(canals.size, List<Size>())
  for at, farm in farms {
    invariant every canal, listed in below { lists_farms_below(canals, farms[..at], canal, listed) }

    spec before = below
    route = route_up(canals, farm.canal)
    for step, canal in route {
      invariant every other, listed in below {
        listed == if route[..step].has(other) { before[other] + [at] } else { before[other] }
      }

      below[canal].push(at)
    }
  }

  below
}

// Returns `start`, then its feeder, and so on up to the supply.
pub fn route_up(canals: [Canal], start: Size) -> List<Size> {
  proved require has_feeders_first(canals)
  claim every upper: Size { result.has(upper) == leads_to(canals, upper, start) }
  claim every i, upper in result {
    every j in 0..i { result[j] > upper }
  }

  var route: List<Size> = [start], canal = start
  while canals[canal].feeder is some(feeder) {
    invariant route.has(canal) and every upper in route { upper >= canal }
    invariant every upper: Size {
      leads_to(canals, upper, start) == (route.has(upper) or leads_to(canals, upper, canal))
    }

    route.push(feeder)
    canal = feeder
  }

  route
}

// Canals never rejoin. So if two lead to the same farm, the upper one leads to all of the lower
// one's.
pub proof fn canals_nest(district: District, upper: Size, lower: Size, common: Size) {
  require upper <= lower < district.canals.size
  require district.farms_below[upper].has(common) and district.farms_below[lower].has(common)
  claim every farm in district.farms_below[lower] { district.farms_below[upper].has(farm) }

  prove every farm in district.farms_below[lower] {
    leads_to(district.canals, upper, district.farms[farm].canal)
      == leads_to(district.canals, upper, lower)
  } by {
    routes_merge(district.canals, upper, lower, district.farms[farm].canal)
  }
}

proof fn routes_merge(canals: [Canal], upper: Size, middle: Size, lower: Size) {
  require upper <= middle and leads_to(canals, middle, lower)
  claim leads_to(canals, upper, lower) == leads_to(canals, upper, middle)
}

test "farms are put in order of priority, and listed under every canal on their way" {
  canals: List<Canal> = [
    Canal { name: "Main", feeder: none, capacity: 10 },
    Canal { name: "East", feeder: 0, capacity: 10 },
    Canal { name: "West", feeder: 0, capacity: 10 },
    Canal { name: "Far East", feeder: 1, capacity: 10 },
  ]

  farms: List<Farm> = [
    Farm { name: "New", canal: 3, right: Right { priority: 9, entitlement: 1 } },
    Farm { name: "Old", canal: 1, right: Right { priority: 2, entitlement: 1 } },
    Farm { name: "Also new", canal: 0, right: Right { priority: 9, entitlement: 1 } },
  ]

  district = District.new(canals, farms)
  expect district.farms.map(farm => farm.name) == ["Old", "New", "Also new"]
  expect district.farms_below.value == [[0, 1, 2], [0, 1], [], [1]]
  expect route_up(district.canals, 3) == [3, 1, 0]
}
