// Who gets how much at a given supply.
//
// Every farm starts with its entitlement. Each canal, from the smallest branches up, then rations
// its capacity among the farms below it, and last of all the supply is rationed among everyone.
import ./district { District }
import ./flow { Flow }
import ./rationing { Demand, limit_needed, ration }

// There's a delivery for each farm, and a flow for each canal.
pub data Water { deliveries: List<Flow>, flows: List<Int> }

// The large fields are shared, because the screen copies its state for every key.
pub type Allocation {
  pub readonly district: Frozen<District>,
  pub readonly supply: Size,
  pub readonly today: Frozen<Water>,
  // What the canals would deliver if the supply had no limit.
  pub readonly ample: Frozen<Water>,
}
  claim @today.deliveries.sum() <= @supply
  claim is_deliverable(@district, @today) and is_deliverable(@district, @ample)
  claim every farm, amount in @today.deliveries { amount <= @ample.deliveries[farm] }

// No farm gets more than its entitlement. Each canal's flow equals the deliveries below it, and is
// within its capacity.
spec fn is_deliverable(district: District, water: Water) -> Bool {
  is_within_entitlements(district, water.deliveries)
    and water.flows.size == district.canals.size
    and every at, canal in district.canals {
      water.flows[at] == delivered_below(district, water.deliveries, at)
        and water.flows[at] <= canal.capacity
    }
}

spec fn is_within_entitlements(district: District, amounts: [Flow]) -> Bool {
  amounts.size == district.farms.size
    and every at, farm in district.farms { amounts[at] <= farm.right.entitlement }
}

pub spec fn delivered_below(district: District, amounts: [Flow], canal: Size) -> Int {
  require canal < district.canals.size

  district.farms_below[canal].sum(farm => amounts.get(farm) else 0)
}

pub fn Allocation.new(take district: District, supply: Size) -> Allocation {
  ample = water_for(district, fit_to_canals(district))
  today = fit_to_supply(district, ample.deliveries, supply)
  Allocation {
    district: Frozen.of(district),
    supply,
    today: Frozen.of(today),
    ample: Frozen.of(ample),
  }
}

pub fn Allocation.at_supply(self, supply: Size) -> Allocation {
  today = fit_to_supply(@district, @ample.deliveries, supply)
  Allocation { ..self, supply, today: Frozen.of(today) }
}

// Returns the smallest supply at which a farm gets `amount`, which its canals must be able to
// bring.
pub fn Allocation.supply_needed(self, farm: Size, amount: Flow) -> Int {
  require farm < @ample.deliveries.size and 0 < amount <= @ample.deliveries[farm]

  limit_needed(demands_for(@district, @ample.deliveries), farm, amount)
}

fn fit_to_canals(district: District) -> List<Flow> {
  claim is_within_entitlements(district, result)
  claim every at, canal in district.canals {
    delivered_below(district, result, at) <= canal.capacity
  }

  var amounts = district.farms.map(farm => farm.right.entitlement)
  for canal in reverse 0..district.canals.size {
    invariant is_within_entitlements(district, amounts)
    invariant every done in canal..district.canals.size {
      delivered_below(district, amounts, done) <= district.canals[done].capacity
    }

    fit_to_canal(district, canal, edit amounts)
  }

  amounts
}

fn fit_to_canal(district: District, canal: Size, edit amounts: List<Flow>) {
  proved require canal < district.canals.size and is_within_entitlements(district, amounts)
  claim amounts.size == (old amounts).size
    and every farm, amount in amounts { amount <= (old amounts)[farm] }
  claim delivered_below(district, amounts, canal) <= district.canals[canal].capacity
  claim every other in 0..district.canals.size {
    delivered_below(district, amounts, other) <= delivered_below(district, old amounts, other)
  }

  below = district.farms_below[canal]
  demands = below.map(farm => Demand { right: district.farms[farm].right, amount: amounts[farm] })
  shares = ration(demands, district.canals[canal].capacity)
  for at, farm in below {
    invariant amounts.size == (old amounts).size
    invariant every done in 0..at { amounts[below[done]] == shares[done] }
    invariant every other, amount in amounts { amount <= (old amounts)[other] }

    amounts[farm] = shares[at]
  }

  prove below.map(farm => amounts.get(farm) else 0) == shares
  prove delivered_below(district, amounts, canal) == shares.sum()
}

fn fit_to_supply(district: District, amounts: [Flow], supply: Size) -> Water {
  water_for(district, ration(demands_for(district, amounts), supply))
}

fn demands_for(district: District, amounts: [Flow]) -> List<Demand> {
  List.filled_by(amounts.size, farm => Demand {
    right: district.farms[farm].right,
    amount: amounts[farm],
  })
}

fn water_for(district: District, take deliveries: List<Flow>) -> Water {
  flows: List<Int> = district.farms_below.map(below => below.sum(farm => Int(deliveries[farm])))
  Water { deliveries, flows }
}
