// Why a lower order takes water from nobody else.
//
// Suppose that a farm lost water that it still wants. Something is then full of rights that come
// ahead of it, and since the farm lost, one of those gained. That one was short before, while the
// farm had water, so it was behind a full canal that doesn't lead to the farm. But the rights on
// such a canal can't gain in total, so nothing has taken the farm's place.
part of allocation

// Only the orders differ, and none is higher `after`.
spec fn asks_no_more(before: Allocation, after: Allocation) -> Bool {
  after.supply == before.supply
    and after.district.farms == before.district.farms
    and after.district.farms_below == before.district.farms_below
    and after.district.limits == before.district.limits
    and every farm, order in after.district.orders { order <= before.district.orders[farm] }
}

proof fn keeps_what_it_wants(before: Allocation, after: Allocation, farm: Size) {
  spec district = before.district
  spec had = before.today.deliveries
  spec has = after.today.deliveries

  require asks_no_more(before, after) and farm < district.farms.size

  claim has[farm] >= min(had[farm], after.district.orders[farm])

  if has[farm] >= min(had[farm], after.district.orders[farm]) { return }
  prove every canal in 0..district.canals.size { not blocks(after.district, has, canal, farm) } by {
    if blocks(after.district, has, canal, farm) {
      prove every other in 0..district.canals.size {
        is_all_or_none(district.farms_below[canal], district.farms_below[other])
          or district.farms_below[other].has(farm)
      } by {
        nest_or_part(district, canal, other)
      }

      loss_shows_in_total(before, after, farm, district.farms_below[canal])
    }
  }

  prove runs_out(after.district, has, after.supply, farm)
  everyone = List<Size>.filled_by(district.farms.size, at => at)
  prove every at in 0..district.farms.size { everyone[at] == at and everyone.has(at) }
  prove every below in district.farms_below {
    every other in below { everyone.has(other) }
  }

  loss_shows_in_total(before, after, farm, everyone)
  prove everyone.map(at => had.get(at) else 0) == had
  prove everyone.map(at => has.get(at) else 0) == has
}

// If nobody loses, nobody can gain, since whatever stopped them is still full.
proof fn nobody_gains_alone(before: Allocation, after: Allocation, farm: Size) {
  spec district = before.district
  spec had = before.today.deliveries
  spec has = after.today.deliveries

  require asks_no_more(before, after) and farm < district.farms.size
  require every other, amount in has { amount >= had[other] }

  claim has[farm] == had[farm]

  if has[farm] == had[farm] { return }
  prove every canal in 0..district.canals.size { not blocks(district, had, canal, farm) }
}

// `farm` has lost water, and nobody in `group` has jumped ahead of it.
proof fn loss_shows_in_total(before: Allocation, after: Allocation, farm: Size, group: [Size]) {
  spec district = before.district
  spec had = before.today.deliveries
  spec has = after.today.deliveries
  spec canals = district.canals.size

  require asks_no_more(before, after) and is_closed(district, group, farm)
  require group.has(farm) and has[farm] < had[farm]
  require every other in group { not jumps_ahead(district, has, other, farm) }

  claim total_of(group, has) < total_of(group, had)

  prove every other in group {
    has[other] <= had[other] or is_capped(district, had, has, farm, other, canals)
  } by {
    if has[other] > had[other] {
      turns_are_ordered(district, had, has, farm, other)
      prove is_blocked(district, had, other)
    }
  }

  capped_gain_nothing(district, had, has, farm, group, canals)
  prove not is_capped(district, had, has, farm, farm, canals)
  prove group.sum(other => gain_of(had, has, other))
    < capped_gain(district, had, has, farm, group, canals)
  gain_of_part(had, has, group, group)
  prove group.sum(other => gain_of(had, has, other))
    == group.sum(other => if group.has(other) { gain_of(had, has, other) } else { 0 })
}

// If `other` may keep what it has gained from `farm`, then `farm` had jumped ahead of it.
proof fn turns_are_ordered(district: District, had: [Flow], has: [Flow], farm: Size, other: Size) {
  require had.size == has.size == district.farms.size and max(farm, other) < had.size
  require has[farm] < had[farm] and has[other] > had[other]
  require not jumps_ahead(district, has, other, farm)
  claim jumps_ahead(district, had, farm, other)
}

spec fn total_of(group: [Size], amounts: [Flow]) -> Int {
  group.sum(farm => amounts.get(farm) else 0)
}

spec fn gain_of(had: [Flow], has: [Flow], farm: Size) -> Int {
  (has.get(farm) else 0) - (had.get(farm) else 0)
}

spec fn is_all_or_none(group: [Size], members: [Size]) -> Bool {
  (every farm in members { group.has(farm) }) or every farm in members { not group.has(farm) }
}

// `group` is a list of farms that splits no canal, apart from those that lead to `farm`.
spec fn is_closed(district: District, group: [Size], farm: Size) -> Bool {
  is_ascending(group)
    and (every other in group { other < district.farms.size })
    and every below in district.farms_below { is_all_or_none(group, below) or below.has(farm) }
}

proof fn nest_or_part(district: District, one: Size, other: Size) {
  require max(one, other) < district.canals.size
  claim is_all_or_none(district.farms_below[one], district.farms_below[other])
    or every farm in district.farms_below[one] { district.farms_below[other].has(farm) }
  claim if one <= other {
    is_all_or_none(district.farms_below[one], district.farms_below[other])
  }

  if district.farms_below[other].first_where(farm => district.farms_below[one].has(farm))
      is some(common) {
    canals_nest(district, min(one, other), max(one, other), common)
  }
}

// The canal doesn't lead to `farm`, and carries no more than it did.
spec fn is_cap(district: District, had: [Flow], has: [Flow], farm: Size, canal: Size) -> Bool {
  require canal < district.canals.size

  not district.farms_below[canal].has(farm)
    and delivered_below(district, has, canal) <= delivered_below(district, had, canal)
}

// `other` is below such a canal, among the first `count`.
spec fn is_capped(
  district: District,
  had: [Flow],
  has: [Flow],
  farm: Size,
  other: Size,
  count: Int,
) -> Bool {
  require 0 <= count <= district.canals.size

  any canal in 0..count {
    is_cap(district, had, has, farm, canal) and district.farms_below[canal].has(other)
  }
}

spec fn capped_gain(
  district: District,
  had: [Flow],
  has: [Flow],
  farm: Size,
  group: [Size],
  count: Int,
) -> Int {
  require 0 <= count <= district.canals.size

  group.sum(other => if is_capped(district, had, has, farm, other, count) {
    gain_of(had, has, other)
  } else {
    0
  })
}

// Feeders come first, so each cap brings in either all of its farms or no new ones.
proof fn capped_gain_nothing(
  district: District,
  had: [Flow],
  has: [Flow],
  farm: Size,
  group: [Size],
  count: Int,
) {
  require 0 <= count <= district.canals.size and is_closed(district, group, farm)
  claim capped_gain(district, had, has, farm, group, count) <= 0

  if count == 0 { return }
  canal = count - 1
  below = district.farms_below[canal]
  capped_gain_nothing(district, had, has, farm, group, canal)
  prove every upper in 0..canal { is_all_or_none(district.farms_below[upper], below) } by {
    nest_or_part(district, upper, canal)
  }

  if is_cap(district, had, has, farm, canal) and any other in below {
    group.has(other) and not is_capped(district, had, has, farm, other, canal)
  } {
    prove every other in below {
      group.has(other) and not is_capped(district, had, has, farm, other, canal)
    }

    gain_of_part(had, has, group, below)
    prove capped_gain(district, had, has, farm, group, count)
      == capped_gain(district, had, has, farm, group, canal)
        + group.sum(other => if below.has(other) { gain_of(had, has, other) } else { 0 })
  } else {
    prove every other in group {
      is_capped(district, had, has, farm, other, count)
        == is_capped(district, had, has, farm, other, canal)
    }
  }
}

proof fn gain_of_part(had: [Flow], has: [Flow], group: [Size], members: [Size]) {
  require is_ascending(group)
    and is_ascending(members)
    and every farm in members { group.has(farm) }
  claim group.sum(farm => if members.has(farm) { gain_of(had, has, farm) } else { 0 })
    == total_of(members, has) - total_of(members, had)

  last = group.last() else return
  rest = if members.last() == last { members[..members.size - 1] } else { members }
  gain_of_part(had, has, group[..group.size - 1], rest)
}
