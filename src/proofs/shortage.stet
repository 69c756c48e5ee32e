// Why the figures in a farm's explanation add up.
part of shortage

// No newer right has any of the water that's blamed, so the rest have all of it.
proof fn takings_add_up(allocation: Allocation, farm: Size, source: Source) {
  spec district = allocation.district
  spec gets = allocation.today.deliveries

  require farm < district.farms.size and source.is_in(district)
  require cause(allocation, farm) == source

  spec listed = users(district, source)
  claim listed.sum(other => if is_older_user(district, other, farm, source) {
    gets[other]
  } else {
    0
  })
      + listed.sum(other => if is_fellow_user(district, other, farm, source) {
        gets[other]
      } else {
        0
      })
      + gets[farm]
    == match source {
      :supply => allocation.supply
      :canal(canal) => district.limits[canal]
    }

  prove listed.has(farm)
  prove every other in listed {
    if is_newer(district, other, farm) { gets[other] == 0 }
  }

  prove listed.sum(other => gets[other]) == match source {
    :supply => allocation.supply
    :canal(canal) => district.limits[canal]
  }

  if listed.find(farm) is some(at) {
    sum_differs_at(
      listed,
      at,
      other => gets[other],
      other => if other == farm { 0 } else { gets[other] },
    )
  }

  prove listed.sum(other => if other == farm { 0 } else { gets[other] })
    == listed.sum(other => if is_older_user(district, other, farm, source) {
      gets[other]
    } else {
      0
    })
      + listed.sum(other => if is_fellow_user(district, other, farm, source) {
        gets[other]
      } else {
        0
      })
}
