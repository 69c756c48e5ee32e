// The list that `w` opens, of the rights whose water the last entry changed.
import ./desk { Desk, down, enter, escape, to_highline, to_willow, unwrapped, wide_screen }
import ./model { Plan, Supply }

test "w lists the gates to reset, and the same ones when the order is removed" {
  var desk = Desk.new()
  _ = desk.order("whitlock", "0")
  expect desk.changes() == [
    "Whitlock Ranch 1882-05-01 Main Canal 8.00 0.00",
    "Okafor Seed Farm 1910-06-17 Willow Lateral 4.67 6.00",
    "Three Sisters Farm 1910-06-17 Willow Lateral 2.33 3.00",
    "Dunmore Alfalfa 1915-05-20 Slough Ditch 0.00 6.00",
  ]
  expect unwrapped(desk.press("")).contains(
    "Last entry: the order of Whitlock Ranch, right of 1882-05-01, from 8.00 to 0.00 cfs."
  )

  _ = desk.order("whitlock", "")
  expect desk.changes() == [
    "Whitlock Ranch 1882-05-01 Main Canal 0.00 8.00",
    "Okafor Seed Farm 1910-06-17 Willow Lateral 6.00 4.67",
    "Three Sisters Farm 1910-06-17 Willow Lateral 3.00 2.33",
    "Dunmore Alfalfa 1915-05-20 Slough Ditch 6.00 0.00",
  ]
}

test "w says so if an entry changed nobody's water, even after one that did" {
  var desk = Desk.new()
  _ = desk.press("s30" + enter + "s40" + enter)
  _ = desk.press(each("/okafor" + enter + "o5", "s40", "o") + enter)
  screen = desk.press("w")
  expect screen.contains("Last entry: ") and screen.contains("Nobody's water changed.")
}

test "w only goes back to the last entry" {
  var desk = Desk.new()
  expect desk.press(to_highline + "o8" + enter + "w")
    .contains("Last entry: the limit on Highline Canal, from 22.00 to 8.00 cfs.")
  expect desk.rows().has("O'Leary Hay 1902-05-31 Mesa Lateral 5.00 0.50")

  _ = desk.order("hale", "0")
  expect desk.changes() == [
    "Hale Orchards 1887-03-22 Orchard Lateral 4.50 0.00",
    "Ito Peach Farm 1896-07-09 Orchard Lateral 1.50 3.00",
    "O'Leary Hay 1902-05-31 Mesa Lateral 0.50 3.50",
  ]
}

test "an entry that's refused leaves w as it was" {
  var desk = Desk.new()
  before = desk.press(to_willow + "o0" + enter + "w")
  expect desk.press(escape + "o14.01" + enter).contains("from 0 to 14.00.")
  expect desk.press(escape + "s-1" + enter + escape + "w") == before
}

test "the first supply isn't a change, and the second is" {
  var desk = Desk.new(supply: each(40_00, none))
  if not desk.app.has_supply { _ = desk.press("40" + enter) }
  expect desk.press("w").contains("Nothing has been entered") and desk.rows().is_empty()
  expect desk.press("s41" + enter).contains("Last entry: the supply, from 40.00 to 41.00 cfs.")
  expect desk.rows().size == 2
}

test "on w, Enter opens a row, and Escape goes back" {
  var desk = Desk.new()
  start = desk.press("s41" + enter)
  list = desk.press("ww" + down)
  expect desk.press(enter).contains("Ahead of it in the district: 8 older rights and 1 of the same")
  expect desk.press(escape) == list and desk.press(escape) == start
}

test "after any entries, w lists just the rights whose water the model says has changed" (
  plan: Plan,
  supply: Supply,
  entries: [(u8, u8)],
) {
  var district = plan.each_district(), latest_supply: Size = supply
  var desk = Desk.of(district, supply, wide_screen)
  for (choice, amount) in entries.first_items(4) {
    before = model.deliveries_at(district, latest_supply)
    at = Int(choice) % (district.farms.size + 2)
    if district.farms.get(at) is some(farm) {
      order = Int(amount) % (farm.right.entitlement + 1)
      _ = desk.order(farm.name, model.cfs(order))
      district.set_order(at, order)
    } else if at == district.farms.size {
      limit = Int(amount) % (district.canals[0].capacity + 1)
      _ = desk.press(escape.repeat(2) + "o{model.cfs(limit)}" + enter)
      district.set_limit(0, limit)
    } else {
      latest_supply = amount / 4
      _ = desk.press("s{model.cfs(latest_supply)}" + enter)
    }

    after = model.deliveries_at(district, latest_supply)
    var expected = List<Text>()
    for other, farm in district.farms {
      if before[other] == after[other] { continue }
      figures = "{model.cfs(before[other])} {model.cfs(after[other])}"
      expected.push("{farm.name} 1970-01-0{farm.right.priority + 1} Canal {farm.canal} {figures}")
    }

    expect desk.changes() == expected
    _ = desk.press(escape)
  }
}
