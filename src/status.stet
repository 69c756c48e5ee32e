// Who is served, short, dry or off, and how many of each draw on a canal or on the supply.
import ./allocation { Allocation, delivered_below }
import ./shortage { Source, users }

pub type Status = served | short | dry | off

pub fn Status.of(allocation: Allocation, farm: Size) -> Status {
  require farm < allocation.district.farms.size

  spec gets = allocation.today.deliveries[farm]
  spec owed = allocation.district.orders[farm]
  spec entitlement = allocation.district.farms[farm].right.entitlement
  claim (result is :served) == (gets >= owed > 0 or entitlement == 0)
  claim (result is :short) == (0 < gets < owed)
  claim (result is :dry) == (gets == 0 and owed > 0)
  claim (result is :off) == (owed == 0 and entitlement > 0)

  district = allocation.district
  if district.orders[farm] == 0 and district.has_order(farm) { return :off }
  match allocation.today.deliveries[farm] {
    delivered if delivered == district.orders[farm] => :served
    0 => :dry
    else => :short
  }
}

// `delivered` and `owed` are totals, in hundredths of a cfs. A right is owed today's order.
pub data Tally {
  rights: Size,
  served: Size,
  short: Size,
  dry: Size,
  off: Size,
  delivered: Int,
  owed: Int,
}

pub fn Tally.of(allocation: Allocation, source: Source) -> Tally {
  require source.is_in(allocation.district)
  claim never panics
  claim terminates

  spec counted = users(allocation.district, source)
  spec gets = allocation.today.deliveries
  spec owed = allocation.district.orders
  spec entitled = allocation.district.farms.map(farm => farm.right.entitlement)
  claim result.served == counted.count(farm => gets[farm] == owed[farm] > 0 or entitled[farm] == 0)
  claim result.short == counted.count(farm => 0 < gets[farm] < owed[farm])
  claim result.dry == counted.count(farm => gets[farm] == 0 < owed[farm])
  claim result.off == counted.count(farm => owed[farm] == 0 < entitled[farm])
  claim result.owed == counted.sum(farm => owed[farm])

  // Nobody is left out or counted twice, and the water agrees with the canal's own flow.
  claim result.served + result.short + result.dry + result.off == result.rights == counted.size
  claim match source {
    :supply => result.delivered == gets.sum()
    :canal(canal) => result.delivered == allocation.today.flows[canal]
  }

  farms = users(allocation.district, source)
  var served = 0, short = 0, dry = 0, off = 0
  for farm in farms {
    match Status.of(allocation, farm) {
      :served => served += 1
      :short => short += 1
      :dry => dry += 1
      :off => off += 1
    }
  }

  Tally {
    rights: farms.size,
    served,
    short,
    dry,
    off,
    delivered: farms.sum(farm => Int(allocation.today.deliveries[farm])),
    owed: farms.sum(farm => Int(allocation.district.orders[farm])),
  }
}
