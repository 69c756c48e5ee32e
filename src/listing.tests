import ./model { Plan, Supply, cfs }

test "every farm's row has its own figures and status" (plan: Plan, supply: Supply) {
  allocation = plan.at_each_scale(supply)
  district = allocation.district
  gets = model.amounts(allocation.today)
  for at, farm in district.farms {
    blamed: Text = match model.full_canal(district, gets, at) {
      some(canal) if model.is_limited(district, canal) => "*Canal {canal}"
      some(canal) => "Canal {canal}"
      none => "supply"
    }

    order = district.orders[at]
    expected: (Text, Color) = if order == 0 < farm.right.entitlement {
      ("off", :usual)
    } else if gets[at] == order {
      ("served", :green)
    } else if gets[at] > 0 {
      ("short: {blamed}", :yellow)
    } else {
      ("dry: {blamed}", :red)
    }

    row = row_for(allocation, :farm(at))
    expect (row.status, row.color) == expected
    expect row.name.trim() == farm.name and row.priority == "1970-01-0{farm.right.priority + 1}"
    expect row.flow == gets[at] and row.most == order
    expect row.is_lowered == (order != farm.right.entitlement)
  }
}

test "every canal's row has its own figures and status" (plan: Plan, supply: Supply) {
  allocation = plan.at_each_scale(supply)
  for at, canal in allocation.district.canals {
    carried = model.flow_into(allocation.district, model.amounts(allocation.today), at)
    limit = allocation.district.limits[at]
    row = row_for(allocation, :canal(at))
    expect row.name.ends_with(canal.name) and row.flow == carried and row.most == limit
    expect row.is_lowered == (limit != canal.capacity)
    if carried < limit {
      expect row.status == "{cfs(limit - carried)} to spare"
    } else {
      expect row.status == if carried > 0 { "full" } else { "shut" }
    }
  }
}

test "a long name loses its middle" {
  expect shorten("Highline No. 12", each(15, 16)) == "Highline No. 12"
  expect shorten("Highline No. 12", 14) == "Highline…o. 12"
  expect shorten("北の用水路の第十二", 12) == "北の用…十二"
  expect shorten("Lot\t\x1b12", 20) == "Lot ?12"
}

test "a shortened name fits its column" (name: Text, width: u8) {
  expect unicode.display_width(shorten(name, width)) <= width
}
