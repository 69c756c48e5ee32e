// Why a farm that's short still has a reason after the water upstream of it is rationed. If the
// canal that blocked it loses nothing, that's still full. Otherwise water that came ahead of the
// farm's was cut, so the rationing upstream has left nothing for any right that comes after it.
part of allocation

proof fn stays_blocked(district: District, before: [Flow], after: [Flow], canal: Size, farm: Size) {
  require canal < district.canals.size and farm < district.farms.size
  require is_reduction(district, before, after)
  require every at, amount in after { amount == before[at] or blocks(district, after, canal, at) }
  require if is_short(district, before, farm) { is_blocked_from(district, before, farm, canal + 1) }
  require is_short(district, after, farm)
  claim is_blocked_from(district, after, farm, canal)

  prove every lower in canal + 1..district.canals.size {
    if blocks(district, before, lower, farm) {
      blocks(district, after, lower, farm) or blocks(district, after, canal, farm)
    }
  } by {
    if district.farms_below[lower].first_where(other => after[other] < before[other]) is some(cut) {
      // The farm that was cut had water from `lower`, so its right isn't newer than this one.
      prove blocks(district, after, canal, cut) and not is_newer(district, cut, farm)
      canals_nest(district, canal, lower, cut)
    }
  }
}

proof fn stays_blocked_or_runs_out(
  district: District,
  before: [Flow],
  after: [Flow],
  supply: Size,
  farm: Size,
) {
  require farm < district.farms.size and is_reduction(district, before, after)
  require every at, amount in after {
    amount == before[at] or runs_out(district, after, supply, at)
  }

  require if is_short(district, before, farm) { is_blocked(district, before, farm) }
  require is_short(district, after, farm)
  claim is_blocked(district, after, farm) or runs_out(district, after, supply, farm)

  prove every canal in 0..district.canals.size {
    if blocks(district, before, canal, farm) {
      blocks(district, after, canal, farm) or runs_out(district, after, supply, farm)
    }
  }
}

spec fn is_reduction(district: District, before: [Flow], after: [Flow]) -> Bool {
  before.size == district.farms.size
    and after.size == before.size
    and every at, amount in after { amount <= before[at] }
}

// Like `is_blocked`, but only the canals from `first` on have been rationed yet.
spec fn is_blocked_from(district: District, amounts: [Flow], farm: Size, first: Size) -> Bool {
  require amounts.size == district.farms.size

  any canal in first..district.canals.size { blocks(district, amounts, canal, farm) }
}

// More supply takes water from nobody, and a full canal has no room to bring anyone more.
pub proof fn full_canal_gains_nothing(allocation: Allocation, canal: Size) {
  spec district = allocation.district

  require canal < district.canals.size
  require allocation.today.flows[canal] == district.limits[canal]

  claim every farm in district.farms_below[canal] {
    allocation.today.deliveries[farm] == allocation.ample.deliveries[farm]
  }
}
