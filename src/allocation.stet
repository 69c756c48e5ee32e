// Who gets how much at a given supply.
//
// Every farm starts with its entitlement. Each canal, from the smallest branches up, then rations
// its capacity among the farms below it, and last of all the supply is rationed among everyone.
import ./district { District }
import ./flow { Flow }
import ./rationing { Demand, limit_needed, ration }

// There's a delivery for each farm, and a flow for each canal.
pub data Water { deliveries: List<Flow>, flows: List<Int> }

// The large fields are shared, because the screen copies its state for every key.
pub type Allocation {
  pub readonly district: Frozen<District>,
  pub readonly supply: Size,
  pub readonly today: Frozen<Water>,
  // What the canals would deliver if the supply had no limit.
  pub readonly ample: Frozen<Water>,
}

pub fn Allocation.new(take district: District, supply: Size) -> Allocation {
  ample = water_for(district, fit_to_canals(district))
  today = fit_to_supply(district, ample.deliveries, supply)
  Allocation {
    district: Frozen.of(district),
    supply,
    today: Frozen.of(today),
    ample: Frozen.of(ample),
  }
}

pub fn Allocation.at_supply(self, supply: Size) -> Allocation {
  today = fit_to_supply(@district, @ample.deliveries, supply)
  Allocation { ..self, supply, today: Frozen.of(today) }
}

// Returns the smallest supply at which a farm gets `amount`, which its canals must be able to
// bring.
pub fn Allocation.supply_needed(self, farm: Size, amount: Flow) -> Int {
  require farm < @ample.deliveries.size and 0 < amount <= @ample.deliveries[farm]

  limit_needed(demands_for(@district, @ample.deliveries), farm, amount)
}

fn fit_to_canals(district: District) -> List<Flow> {
  var amounts = district.farms.map(farm => farm.right.entitlement)
  for canal in reverse 0..district.canals.size { fit_to_canal(district, canal, edit amounts) }
  amounts
}

fn fit_to_canal(district: District, canal: Size, edit amounts: List<Flow>) {
  below = district.farms_below[canal]
  demands = below.map(farm => Demand { right: district.farms[farm].right, amount: amounts[farm] })
  shares = ration(demands, district.canals[canal].capacity)
  for at, farm in below { amounts[farm] = shares[at] }
}

fn fit_to_supply(district: District, amounts: [Flow], supply: Size) -> Water {
  water_for(district, ration(demands_for(district, amounts), supply))
}

fn demands_for(district: District, amounts: [Flow]) -> List<Demand> {
  List.filled_by(amounts.size, farm => Demand {
    right: district.farms[farm].right,
    amount: amounts[farm],
  })
}

fn water_for(district: District, take deliveries: List<Flow>) -> Water {
  flows: List<Int> = district.farms_below.map(below => below.sum(farm => Int(deliveries[farm])))
  Water { deliveries, flows }
}
