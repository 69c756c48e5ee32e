// Districts for tests, and a slow model that hands out their water a drop at a time.
import ./allocation { Allocation, Water }
import ./district { Canal, District, Farm }
import ./rationing { Right }

// Main carries 100 and feeds Narrow, which carries 30. The farms are in order of priority.
pub fn valley(supply: Size) -> Allocation {
  canals: List<Canal> = [
    Canal { name: "Main", feeder: none, capacity: 100 },
    Canal { name: "Narrow", feeder: 0, capacity: 30 },
  ]

  farms: List<Farm> = [
    Farm { name: "Oldest", canal: 0, right: Right { priority: 1, entitlement: 20 } },
    Farm { name: "Old", canal: 1, right: Right { priority: 2, entitlement: 50 } },
    Farm { name: "New", canal: 1, right: Right { priority: 3, entitlement: 10 } },
    Farm { name: "Newest", canal: 0, right: Right { priority: 4, entitlement: 40 } },
  ]

  Allocation.new(District.new(canals, farms), supply)
}

// This is more than all the farms in a Plan are entitled to.
pub const plenty = 200

pub type Supply = Int where 0 <= it <= 60
pub type Drops = Int where 0 <= it <= 12
pub type Day = Int where 0 <= it <= 3  // There are few, so that dates are often the same.

// `feeder` and `canal` choose among the canals that exist, so that every Plan is a district. `odd`
// is added to an entitlement that's scaled up, so that fractions come close without being equal.
pub data CanalPlan { feeder: u8, capacity: Drops, limit: Drops? }
pub data FarmPlan { canal: u8, priority: Day, entitlement: Drops, odd: Drops, order: Drops? }

pub data Plan {
  main_capacity: Drops,
  main_limit: Drops?,
  branches: List<CanalPlan>,
  farms: List<FarmPlan>,
} where branches.size <= 6 and farms.size <= 10

// Returns the district as its two files give it, with no orders or limits.
pub fn Plan.district(self, scale: Size = 1) -> District {
  var canals: List<Canal> = [
    Canal { name: "Canal 0", feeder: none, capacity: 3 * @main_capacity * scale },
  ]
  for branch in @branches {
    choice = Int(branch.feeder) % (canals.size + 1)
    feeder: Size? = if choice < canals.size { choice } else { none }
    canals.push(Canal { name: "Canal {canals.size}", feeder, capacity: branch.capacity * scale })
  }

  var farms = List<Farm>()
  for at, farm in @farms {
    entitlement = farm.entitlement * scale + farm.odd % scale
    right = Right { priority: farm.priority, entitlement }
    farms.push(Farm { name: "Farm {at}", canal: Int(farm.canal) % canals.size, right })
  }

  District.new(canals, farms)
}

// Tries the district both without its orders and limits, and with them.
pub fn Plan.each_district(self, scale: Size = 1) -> District {
  var district = @district(scale)
  if each(true, false) { return district }
  for at, planned in [@main_limit] + @branches.map(branch => branch.limit) {
    limit = planned else continue
    district.set_limit(at, limit * scale % (district.canals[at].capacity + 1))
  }

  for at, farm in @farms.sorted_by(farm => farm.priority) {
    order = farm.order else continue
    district.set_order(at, order * scale % (district.farms[at].right.entitlement + 1))
  }

  district
}

// Tries the Plan as it is, and with entitlements of up to 12 cfs, 1,200 cfs and 3,000,000 cfs. A
// quarter of the supply is more often too little, and doesn't divide evenly.
pub fn Plan.at_each_scale(self, supply: Supply) -> Allocation {
  scale = each(1, 101, 10_007, 25_000_009)
  Allocation.new(@each_district(scale), supply * scale / each(1, 4))
}

pub fn is_limited(district: District, canal: Size) -> Bool {
  district.limits[canal] != district.canals[canal].capacity
}

pub fn amounts(water: Water) -> List<Int> { water.deliveries.map(amount => Int(amount)) }

pub fn cfs(hundredths: Int) -> Text { "{hundredths / 100}.{(hundredths % 100).zero_pad(2)}" }

// Returns the farms below a canal, or with none, all of them.
pub fn farms_on(district: District, canal: Size?) -> List<Size> {
  all = List.filled_by(district.farms.size, farm => Size(farm))
  if canal is some(at) { all.filter(farm => is_below(district, farm, at)) } else { all }
}

pub fn is_below(district: District, farm: Size, canal: Size) -> Bool {
  var next: Size? = district.farms[farm].canal
  while next is some(current) {
    if current == canal { return true }
    next = district.canals[current].feeder
  }

  false
}

pub fn flow_into(district: District, deliveries: [Int], canal: Size) -> Int {
  var total = 0
  for farm, amount in deliveries {
    if is_below(district, farm, canal) { total += amount }
  }

  total
}

// Walks up from the farm's headgate, and returns the first canal that's full.
pub fn full_canal(district: District, deliveries: [Int], farm: Size) -> Size? {
  var canal = district.farms[farm].canal
  while flow_into(district, deliveries, canal) < district.limits[canal] {
    canal = try district.canals[canal].feeder
  }

  canal
}

// Each drop goes to the oldest right that it can reach, and that hasn't got its order. Among rights
// of one date, it goes to the one that it would leave with the smallest fraction of its
// entitlement, or the first of those.
pub fn add_drop(district: District, edit deliveries: List<Int>) {
  var taker: Size? = none
  for at, farm in district.farms {
    if deliveries[at] == district.orders[at] or full_canal(district, deliveries, at) is not none {
      continue
    }

    best = taker else at
    rival = district.farms[best].right
    own_turn = (farm.right.priority, (deliveries[at] + 1) * rival.entitlement)
    rival_turn = (rival.priority, (deliveries[best] + 1) * farm.right.entitlement)
    taker = if own_turn < rival_turn { at } else { best }
  }

  if taker is some(farm) { deliveries[farm] += 1 }
}

pub fn deliveries_at(district: District, supply: Size) -> List<Int> {
  var deliveries = List.filled(district.farms.size, 0)
  for _ in 0..supply { add_drop(district, edit deliveries) }
  deliveries
}
