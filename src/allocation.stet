// Who gets how much at a given supply.
//
// Every farm starts with today's order. Each canal, from the smallest branches up, then rations
// today's limit among the farms below it, and last of all the supply is rationed among everyone.
part proofs/allocation, proofs/orders

import ./district { District, canals_nest, is_ascending }
import ./flow { Flow }
import ./rationing { Demand, is_out_of_proportion, flow_needed, ration }

// There's a delivery for each farm, and a flow for each canal.
pub data Water { deliveries: List<Flow>, flows: List<Int> }

// The large fields are shared, because the screen copies its state for every key.
pub type Allocation {
  pub readonly district: Frozen<District>,
  pub readonly supply: Size,
  pub readonly today: Frozen<Water>,
  // What the canals would deliver if the supply had no limit.
  pub readonly ample: Frozen<Water>,
}
  claim @today.deliveries.sum() <= @supply
  claim is_deliverable(@district, @today) and is_deliverable(@district, @ample)
  claim every farm, amount in @today.deliveries { amount <= @ample.deliveries[farm] }
  claim @today.deliveries == ration(demands_for(@district, @ample.deliveries), @supply)

  // A newer right gets water while an older one goes short only when a full canal blocks the older.
  claim every older in 0..@district.farms.size {
    every newer in 0..@district.farms.size {
      if is_newer(@district, newer, older)
          and @today.deliveries[newer] > 0
          and is_short(@district, @today.deliveries, older) {
        is_blocked(@district, @today.deliveries, older)
      }
    }
  }

  // Rights of one date share in proportion, to the last hundredth, unless a full canal is in the
  // way of one and not of the other.
  claim every farm in 0..@district.farms.size {
    every rival in 0..@district.farms.size {
      if is_short(@district, @today.deliveries, farm)
          and is_favored(@district, @today.deliveries, rival, farm) {
        any canal, below in @district.farms_below {
          blocks(@district, @today.deliveries, canal, farm) and not below.has(rival)
        }
      }
    }
  }

  // No water is held back from a farm that it could reach.
  claim every farm in 0..@district.farms.size {
    if is_short(@district, @today.deliveries, farm) {
      runs_out(@district, @today.deliveries, @supply, farm)
        or is_blocked(@district, @today.deliveries, farm)
    }
  }

  claim every farm in 0..@district.farms.size {
    if is_short(@district, @ample.deliveries, farm) {
      is_blocked(@district, @ample.deliveries, farm)
    }
  }

// No farm gets more than its order or its entitlement. Each canal's flow equals the deliveries
// below it, and is within its limit and its capacity.
pub spec fn is_deliverable(district: District, water: Water) -> Bool {
  is_within_orders(district, water.deliveries)
    and water.flows.size == district.canals.size
    and every at, canal in district.canals {
      water.flows[at] == delivered_below(district, water.deliveries, at)
        and water.flows[at] <= district.limits[at] <= canal.capacity
    }
}

spec fn is_within_orders(district: District, amounts: [Flow]) -> Bool {
  amounts.size == district.farms.size and every at, farm in district.farms {
    amounts[at] <= district.orders[at] <= farm.right.entitlement
  }
}

pub spec fn delivered_below(district: District, amounts: [Flow], canal: Size) -> Int {
  require canal < district.canals.size

  district.farms_below[canal].sum(farm => amounts.get(farm) else 0)
}

pub spec fn is_short(district: District, amounts: [Flow], farm: Size) -> Bool {
  require farm < amounts.size and amounts.size == district.farms.size

  amounts[farm] < district.orders[farm]
}

pub spec fn is_newer(district: District, farm: Size, than: Size) -> Bool {
  require farm < district.farms.size and than < district.farms.size

  district.farms[farm].right.priority > district.farms[than].right.priority
}

// `rival` has the farm's date, and a hundredth that sharing in proportion would give to the farm.
pub spec fn is_favored(district: District, amounts: [Flow], rival: Size, farm: Size) -> Bool {
  require rival < amounts.size and farm < amounts.size and amounts.size == district.farms.size

  is_out_of_proportion(
    district.farms[rival].right,
    amounts[rival],
    district.farms[farm].right,
    amounts[farm],
    rival > farm,
  )
}

// `rival` has water that the farm has the better right to.
pub spec fn jumps_ahead(district: District, amounts: [Flow], rival: Size, farm: Size) -> Bool {
  require rival < amounts.size and farm < amounts.size and amounts.size == district.farms.size

  (is_newer(district, rival, farm) and amounts[rival] > 0)
    or is_favored(district, amounts, rival, farm)
}

// The canal is on the farm's way, it's full, and the farm has the better right to none of its
// water.
pub spec fn blocks(district: District, amounts: [Flow], canal: Size, farm: Size) -> Bool {
  require canal < district.canals.size and amounts.size == district.farms.size

  district.farms_below[canal].has(farm)
    and delivered_below(district, amounts, canal) == district.limits[canal]
    and every other in district.farms_below[canal] {
      not jumps_ahead(district, amounts, other, farm)
    }
}

// The supply is used up, and the farm has the better right to none of it.
pub spec fn runs_out(district: District, amounts: [Flow], supply: Size, farm: Size) -> Bool {
  require farm < amounts.size and amounts.size == district.farms.size

  amounts.sum() == supply
    and every other in 0..amounts.size { not jumps_ahead(district, amounts, other, farm) }
}

spec fn is_blocked(district: District, amounts: [Flow], farm: Size) -> Bool {
  require amounts.size == district.farms.size

  any canal in 0..district.canals.size { blocks(district, amounts, canal, farm) }
}

pub fn Allocation.new(take district: District, supply: Size) -> Allocation {
  claim never panics
  claim terminates
  claim result.supply == supply and result.district.value == old district

  ample = water_for(district, fit_to_canals(district))
  today = fit_to_supply(district, ample.deliveries, supply)
  Allocation {
    district: Frozen.of(district),
    supply,
    today: Frozen.of(today),
    ample: Frozen.of(ample),
  }
}

pub fn Allocation.at_supply(self, supply: Size) -> Allocation {
  claim never panics
  claim terminates
  claim result.supply == supply and result.district == @district and result.ample == @ample

  today = fit_to_supply(@district, @ample.deliveries, supply)
  Allocation { ..self, supply, today: Frozen.of(today) }
}

pub fn Allocation.with_order(self, farm: Size, order: Flow) -> Allocation {
  require farm < @district.farms.size and order <= @district.farms[farm].right.entitlement
  claim never panics
  claim terminates
  claim result.supply == @supply and result.district.limits == @district.limits
  claim result.district.orders == @district.orders.with_item_at(farm, order)
  claim result.district.farms == @district.farms and result.district.canals == @district.canals

  var district = copy @district.value
  district.set_order(farm, order)
  Allocation.new(district, @supply)
}

pub fn Allocation.with_limit(self, canal: Size, limit: Flow) -> Allocation {
  require canal < @district.canals.size and limit <= @district.canals[canal].capacity
  claim never panics
  claim terminates
  claim result.supply == @supply and result.district.orders == @district.orders
  claim result.district.limits == @district.limits.with_item_at(canal, limit)
  claim result.district.farms == @district.farms and result.district.canals == @district.canals

  var district = copy @district.value
  district.set_limit(canal, limit)
  Allocation.new(district, @supply)
}

// Returns the smallest supply at which a farm gets `amount`, which its canals must be able to
// bring.
pub fn Allocation.supply_needed(self, farm: Size, amount: Flow) -> Int {
  require farm < @ample.deliveries.size and 0 < amount <= @ample.deliveries[farm]

  flow_needed(demands_for(@district, @ample.deliveries), farm, amount)
}

pub proof fn supply_needed_is_exact(
  allocation: Allocation,
  farm: Size,
  amount: Flow,
  supply: Size,
) {
  require farm < allocation.district.farms.size and 0 < amount <= allocation.ample.deliveries[farm]
  claim if allocation.at_supply(supply) returns other {
    (other.today.deliveries[farm] >= amount) == (supply >= allocation.supply_needed(farm, amount))
  }

  rationing.flow_needed_is_exact(
    demands_for(allocation.district, allocation.ample.deliveries),
    farm,
    amount,
    supply,
  )
}

pub proof fn more_supply_harms_nobody(allocation: Allocation, farm: Size, supply: Size) {
  require farm < allocation.district.farms.size and supply >= allocation.supply
  claim allocation.at_supply(supply).today.deliveries[farm] >= allocation.today.deliveries[farm]

  rationing.more_never_takes_away(
    demands_for(allocation.district, allocation.ample.deliveries),
    farm,
    allocation.supply,
    supply,
  )
}

// Lowering an order takes water from no other right. If the new order still covers what the right
// was getting, nobody's water changes.
pub proof fn lower_order_harms_nobody(allocation: Allocation, farm: Size, order: Flow) {
  spec had = allocation.today.deliveries

  require farm < allocation.district.farms.size and order <= allocation.district.orders[farm]

  claim if allocation.with_order(farm, order) returns after {
    every other, amount in after.today.deliveries {
      (other == farm or amount >= had[other]) and (order < had[farm] or amount == had[other])
    }
  }

  if allocation.with_order(farm, order) returns after {
    prove asks_no_more(allocation, after)
    prove every other, amount in after.today.deliveries {
      amount >= min(had[other], after.district.orders[other])
    } by {
      keeps_what_it_wants(allocation, after, other)
    }

    if order >= had[farm] {
      prove every other, amount in after.today.deliveries { amount == had[other] } by {
        nobody_gains_alone(allocation, after, other)
      }
    }
  }
}

// Two neighbors with rights of one date can compare their shares. Unless it has stopped at a lower
// order, the larger right never gets less, and one more hundredth would always give either at least
// the other's fraction.
pub proof fn neighbors_are_treated_alike(allocation: Allocation, one: Size, other: Size) {
  spec farms = allocation.district.farms
  spec gets = allocation.today.deliveries

  require one < farms.size and other < farms.size
  require farms[one].canal == farms[other].canal
  require farms[one].right.priority == farms[other].right.priority
  require gets[one] < allocation.district.orders[one] or gets[one] == farms[one].right.entitlement

  claim if farms[one].right.entitlement > farms[other].right.entitlement {
    gets[one] >= gets[other]
  }

  claim (gets[one] + 1) * farms[other].right.entitlement
    >= gets[other] * farms[one].right.entitlement

  prove every below in allocation.district.farms_below { below.has(one) == below.has(other) }
}

fn fit_to_canals(district: District) -> List<Flow> {
  claim is_within_orders(district, result)
  claim every canal, limit in district.limits { delivered_below(district, result, canal) <= limit }

  claim every farm in 0..district.farms.size {
    if is_short(district, result, farm) { is_blocked(district, result, farm) }
  }

  var amounts = copy district.orders
  for canal in reverse 0..district.canals.size {
    // Each farm that's been cut so far is blocked by one of the canals that have been rationed.
    invariant every farm in 0..district.farms.size {
      if is_short(district, amounts, farm) { is_blocked_from(district, amounts, farm, canal) }
    }

    spec before = amounts
    fit_to_canal(district, canal, edit amounts)
    prove every farm in 0..district.farms.size {
      if is_short(district, amounts, farm) { is_blocked_from(district, amounts, farm, canal) }
    } by {
      stays_blocked(district, before, amounts, canal, farm)
    }
  }

  amounts
}

fn fit_to_canal(district: District, canal: Size, edit amounts: List<Flow>) {
  proved require canal < district.canals.size and is_within_orders(district, amounts)
  claim never panics
  claim terminates
  claim amounts.size == (old amounts).size
    and every farm, amount in amounts { amount <= (old amounts)[farm] }
  claim delivered_below(district, amounts, canal) <= district.limits[canal]
  claim every other in 0..district.canals.size {
    delivered_below(district, amounts, other) <= delivered_below(district, old amounts, other)
  }

  claim every farm, amount in amounts {
    amount == (old amounts)[farm] or blocks(district, amounts, canal, farm)
  }

  below = district.farms_below[canal]

  // Most canals have room, and this is much quicker than rationing them.
  if below.sum(farm => Int(amounts[farm])) <= district.limits[canal] { return }
  demands = below.map(farm => Demand { right: district.farms[farm].right, amount: amounts[farm] })
  shares = ration(demands, district.limits[canal])
  for at, farm in below {
    invariant every other, amount in amounts { amount == (old amounts)[other] or below.has(other) }

    amounts[farm] = shares[at]
  }

  prove below.map(farm => amounts.get(farm) else 0) == shares
}

fn fit_to_supply(district: District, amounts: [Flow], supply: Size) -> Water {
  proved require is_within_orders(district, amounts)
  proved require every farm in 0..district.farms.size {
    if is_short(district, amounts, farm) { is_blocked(district, amounts, farm) }
  }

  claim result.deliveries.size == amounts.size
  claim every farm in 0..district.farms.size {
    if is_short(district, result.deliveries, farm) {
      is_blocked(district, result.deliveries, farm)
        or runs_out(district, result.deliveries, supply, farm)
    }
  }

  deliveries = ration(demands_for(district, amounts), supply)
  prove every farm in 0..district.farms.size {
    if is_short(district, deliveries, farm) {
      is_blocked(district, deliveries, farm) or runs_out(district, deliveries, supply, farm)
    }
  } by {
    stays_blocked_or_runs_out(district, amounts, deliveries, supply, farm)
  }

  water_for(district, deliveries)
}

fn demands_for(district: District, amounts: [Flow]) -> List<Demand> {
  proved require is_within_orders(district, amounts)

  List.filled_by(amounts.size, farm => Demand {
    right: district.farms[farm].right,
    amount: amounts[farm],
  })
}

fn water_for(district: District, take deliveries: List<Flow>) -> Water {
  proved require deliveries.size == district.farms.size
  claim never panics
  claim terminates

  flows: List<Int> = district.farms_below.map(below => below.sum(farm => Int(deliveries[farm])))
  Water { deliveries, flows }
}
