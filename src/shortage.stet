// Why a farm goes short, who is ahead of it, and whether more supply would help.
part proofs/shortage

import ./allocation {
  Allocation, Water, blocks, delivered_below, full_canal_gains_nothing, is_deliverable, is_newer,
  is_short, runs_out, supply_needed_is_exact,
}
import ./district { District, canals_nest, is_ascending, leads_to, route_up }
import ./flow { Flow }

// Something that rights draw on, and compete for.
pub type Source = supply | canal(Size)

pub fn Source.is_in(self, district: District) -> Bool {
  if self is :canal(canal) { canal < district.canals.size } else { true }
}

// What more supply would do for a farm. It starts to gain at a supply of `starts_at`, and reaches
// `most`, which is all that it can ever get, at `ends_at`.
pub data Gain { starts_at: Int, most: Flow, ends_at: Int }

spec fn is_full_on_way(district: District, water: Water, canal: Size, farm: Size) -> Bool {
  require canal < district.canals.size

  draws_on(district, farm, :canal(canal))
    and delivered_below(district, water.deliveries, canal) == district.limits[canal]
}

// Returns what keeps a farm short today, or none if it gets all that it wants.
pub fn cause(allocation: Allocation, farm: Size) -> Source? {
  require farm < allocation.district.farms.size
  claim never panics
  claim terminates
  claim (result is not none) == is_short(allocation.district, allocation.today.deliveries, farm)
  claim if result is some(:supply) {
    runs_out(allocation.district, allocation.today.deliveries, allocation.supply, farm)
  }

  claim if result is some(:canal(full)) {
    full < allocation.district.canals.size
      and blocks(allocation.district, allocation.today.deliveries, full, farm)
  }

  // A full canal is blamed before the supply, and the one nearest the farm before any other.
  claim every canal in 0..allocation.district.canals.size {
    if result is some(source)
        and is_full_on_way(allocation.district, allocation.today, canal, farm) {
      source is :canal(blamed) and canal <= blamed
    }
  }

  if allocation.today.deliveries[farm] == allocation.district.orders[farm] { return none }
  canal = nearest_full_canal(allocation.district, allocation.today, farm) else return :supply
  :canal(canal)
}

// Returns the canal that would keep a farm short at any supply. It may not be full today. This is
// `cause` for ample water, where the supply is never to blame.
pub fn bottleneck(allocation: Allocation, farm: Size) -> Size? {
  require farm < allocation.district.farms.size
  claim never panics
  claim terminates
  claim (result is not none) == is_short(allocation.district, allocation.ample.deliveries, farm)
  claim if result is some(full) {
    full < allocation.district.canals.size
      and blocks(allocation.district, allocation.ample.deliveries, full, farm)
  }

  claim every canal in 0..allocation.district.canals.size {
    if result is some(nearest)
        and is_full_on_way(allocation.district, allocation.ample, canal, farm) {
      canal <= nearest
    }
  }

  if allocation.ample.deliveries[farm] == allocation.district.orders[farm] { return none }
  nearest_full_canal(allocation.district, allocation.ample, farm)
}

// The canal that a forecast names is the one that the farm will find blamed, once the supply is
// enough for all that the canals can carry.
pub proof fn bottleneck_comes_true(allocation: Allocation, farm: Size, supply: Size) {
  require farm < allocation.district.farms.size and supply >= allocation.ample.deliveries.sum()
  claim if allocation.at_supply(supply) returns flush {
    match bottleneck(allocation, farm) {
      some(canal) => cause(flush, farm) == :canal(canal)
      none => cause(flush, farm) is none
    }
  }

  if allocation.at_supply(supply) returns flush {
    prove flush.today.deliveries == allocation.ample.deliveries
  }
}

// A farm that a full canal stops today is never told to wait for more supply, or of another canal.
pub proof fn full_canal_is_final(allocation: Allocation, farm: Size) {
  require farm < allocation.district.farms.size
  claim if cause(allocation, farm) is some(:canal(full))
      and bottleneck(allocation, farm) returns named {
    gain(allocation, farm) is none and named == full
  }

  district = allocation.district
  if cause(allocation, farm) is some(:canal(full)) {
    full_canal_gains_nothing(allocation, full)

    // So neither the farm nor any canal between it and the full one would get more from ample
    // water.
    prove allocation.today.deliveries[farm] == allocation.ample.deliveries[farm]
    prove every lower in full..district.canals.size {
      if district.farms_below[lower].has(farm) {
        delivered_below(district, allocation.today.deliveries, lower)
          == delivered_below(district, allocation.ample.deliveries, lower)
      }
    } by {
      canals_nest(district, full, lower, farm)
    }
  }
}

// A full canal further up may be carrying water for newer rights, so widening it wouldn't help.
fn nearest_full_canal(district: District, water: Water, farm: Size) -> Size? {
  proved require farm < district.farms.size and is_deliverable(district, water)
  claim if result is some(nearest) {
    nearest < district.canals.size
      and district.farms_below[nearest].has(farm)
      and water.flows[nearest] == district.limits[nearest]
  }

  claim every at, limit in district.limits {
    if district.farms_below[at].has(farm) and water.flows[at] == limit {
      result is some(nearest) and at <= nearest
    }
  }

  // If any canal blocks the farm, this one does.
  claim every other in 0..district.canals.size {
    if blocks(district, water.deliveries, other, farm) {
      result is some(nearest) and blocks(district, water.deliveries, nearest, farm)
    }
  }

  route = route_up(district.canals, district.farms[farm].canal)
  nearest = route[try route.find_where(canal => water.flows[canal] == district.limits[canal])]
  prove every other in 0..district.canals.size {
    if blocks(district, water.deliveries, other, farm) {
      blocks(district, water.deliveries, nearest, farm)
    }
  } by {
    canals_nest(district, other, nearest, farm)
  }

  nearest
}

// Returns none if no supply would bring the farm more than it gets today.
pub fn gain(allocation: Allocation, farm: Size) -> Gain? {
  require farm < allocation.district.farms.size
  claim never panics
  claim terminates

  delivered = allocation.today.deliveries[farm]
  most = allocation.ample.deliveries[farm]
  if delivered == most { return none }
  Gain {
    starts_at: allocation.supply_needed(farm, delivered + 1),
    most,
    ends_at: allocation.supply_needed(farm, most),
  }
}

// What `gain` says is just what happens at any other supply.
pub proof fn gain_comes_true(allocation: Allocation, farm: Size, supply: Size) {
  require farm < allocation.district.farms.size

  spec now = allocation.today.deliveries[farm]
  claim if gain(allocation, farm) returns forecast and allocation.at_supply(supply) returns other {
    then = other.today.deliveries[farm]
    if forecast is some(promised) {
      (then > now) == (supply >= promised.starts_at)
        and then <= promised.most
        and (then == promised.most) == (supply >= promised.ends_at)
    } else {
      then <= now
    }
  }

  most = allocation.ample.deliveries[farm]
  if now < most {
    supply_needed_is_exact(allocation, farm, now + 1, supply)
    supply_needed_is_exact(allocation, farm, most, supply)
  }
}

pub spec fn draws_on(district: District, farm: Size, source: Source) -> Bool {
  farm < district.farms.size and match source {
    :supply => true
    :canal(canal) => leads_to(district.canals, canal, district.farms[farm].canal)
  }
}

// `other` draws on `source`, and its right is older than the farm's.
pub spec fn is_older_user(district: District, other: Size, farm: Size, source: Source) -> Bool {
  require farm < district.farms.size

  draws_on(district, other, source) and is_newer(district, farm, other)
}

// `other` draws on `source`, and is another right of the farm's date.
pub spec fn is_fellow_user(district: District, other: Size, farm: Size, source: Source) -> Bool {
  require farm < district.farms.size

  draws_on(district, other, source)
    and other != farm
    and district.farms[other].right.priority == district.farms[farm].right.priority
}

// Returns the farms that draw on `source`, the oldest right first.
pub fn users(district: District, source: Source) -> List<Size> {
  require source.is_in(district)
  claim never panics
  claim terminates
  claim every farm: Size { result.has(farm) == draws_on(district, farm, source) }
  claim is_ascending(result) and result.size <= district.farms.size

  match source {
    :supply => List.filled_by(district.farms.size, farm => farm)
    :canal(canal) => district.farms_below[canal]
  }
}

// Returns the source at which a farm's place in line matters today.
pub fn contested(allocation: Allocation, farm: Size) -> Source {
  cause(allocation, farm) else :supply
}

// The other rights that have a call on a source before a farm's own, or along with it.
pub data Rivals { older: List<Size>, same_date: List<Size> }

pub fn rivals(district: District, farm: Size, source: Source) -> Rivals {
  require farm < district.farms.size and source.is_in(district)
  claim never panics
  claim terminates
  claim every other: Size {
    result.older.has(other) == is_older_user(district, other, farm, source)
  }

  claim every other: Size {
    result.same_date.has(other) == is_fellow_user(district, other, farm, source)
  }

  claim is_ascending(result.older) and is_ascending(result.same_date)

  priority = district.farms[farm].right.priority
  others = users(district, source)
  Rivals {
    older: others.filter(other => district.farms[other].right.priority < priority),
    same_date: others.filter(
      other => other != farm and district.farms[other].right.priority == priority
    ),
  }
}

// How much of a source's water goes to the rights that are older than a farm's, and to the others
// of its date.
pub data Takings { older: Int, same_date: Int }

pub fn takings(allocation: Allocation, farm: Size, source: Source) -> Takings {
  require farm < allocation.district.farms.size and source.is_in(allocation.district)
  claim never panics
  claim terminates

  spec district = allocation.district
  spec gets = allocation.today.deliveries
  claim result.older
    == users(district, source)
      .sum(other => if is_older_user(district, other, farm, source) { gets[other] } else { 0 })
  claim result.same_date
    == users(district, source)
      .sum(other => if is_fellow_user(district, other, farm, source) { gets[other] } else { 0 })

  // With the farm's own share, they account for all of the supply or the canal that's blamed.
  claim if cause(allocation, farm) == source {
    result.older + result.same_date + gets[farm] == match source {
      :supply => allocation.supply
      :canal(canal) => district.limits[canal]
    }
  }

  proof if cause(allocation, farm) == source { takings_add_up(allocation, farm, source) }
  Rivals { older, same_date } = rivals(allocation.district, farm, source)
  Takings {
    older: older.sum(other => Int(allocation.today.deliveries[other])),
    same_date: same_date.sum(other => Int(allocation.today.deliveries[other])),
  }
}

// Returns the newest of the older rights that take water from `source`, which is the last to be
// served before this farm.
pub fn last_served_before(allocation: Allocation, farm: Size, source: Source) -> Size? {
  require farm < allocation.district.farms.size and source.is_in(allocation.district)
  claim never panics
  claim terminates
  claim if result is some(last) {
    is_older_user(allocation.district, last, farm, source) and allocation.today.deliveries[last] > 0
  }

  claim every other in 0..allocation.district.farms.size {
    if is_older_user(allocation.district, other, farm, source)
        and allocation.today.deliveries[other] > 0 {
      result is some(last) and not is_newer(allocation.district, other, last)
    }
  }

  farms = allocation.district.farms
  priority = farms[farm].right.priority
  candidates = users(allocation.district, source)
  candidates[
    try candidates.find_last_where(other => {
      farms[other].right.priority < priority and allocation.today.deliveries[other] > 0
    })
  ]
}
