// What today's orders and limits do to each page, and the list of them that `t` opens.
import ./desk { Desk, down, enter, escape, to_highline, to_willow, unwrapped }

test "a right that orders 0 is off, and its water goes to others" {
  var desk = Desk.new()
  page = desk.order("whitlock", "0")
  expect page.contains("18 rights: 8 served, 2 short, 7 dry, 1 off. 40.00 of 62.00 cfs delivered.")
  expect page.contains("Nothing, since it's off today.") and page.contains("usually 8.00 cfs")
  expect not page.contains("Why") and not page.contains("More supply")

  expect desk.press("/whitlock").contains("Out of * today")
  expect desk.selected() == "Whitlock Ranch 1882-05-01 0.00 *0.00 ········ off"
  _ = desk.press(down)
  expect desk.selected() == "Whitlock Ranch 1954-03-19 0.00 4.00 ········ dry: supply"

  _ = desk.press(escape + "/hale" + enter)
  expect desk.selected() == "Whitlock Ranch 1882-05-01 0.00 *0.00 ········ off"
  expect desk.page_of("dunmore")
    .contains("Would help, from a supply of 40.01 cfs. At 40.50 it gets its full 6.50.")
}

test "a blank or the full figure puts everything back" {
  var desk = Desk.new()
  before = desk.page_of("whitlock")
  expect desk.order("whitlock", "0") != before and not before.contains("*")
  expect desk.order("whitlock", each("", "  ", "8", "8.00")) == before
}

test "rights of one date share by their entitlements, and each stops at its order" {
  var desk = Desk.new()
  page = desk.order("okafor", "5")
  expect page.contains("4.67 of today's order of 5.00 cfs (93%).")
    and page.contains("usually 6.00 cfs")
  expect page.contains("At 40.49 it gets its whole order of 5.00.")
  expect desk.selected().starts_with("Three Sisters Farm 1910-06-17 2.33 3.00")

  expect desk.order("okafor", "4.5").contains("All of today's order of 4.50 cfs.")
  expect desk.selected().starts_with("Three Sisters Farm 1910-06-17 2.50 3.00")
  _ = desk.press("/okafor")
  expect desk.selected() == "Okafor Seed Farm 1910-06-17 4.50 *4.50 ━━━━━━━━ served"
}

test "a limit is blamed as today's" {
  var desk = Desk.new()
  screen = desk.press(to_highline + "o8" + enter)
  expect desk.selected() == "▸ Highline Canal 8.00 *8.00 ━━━━━━━━ full"
  expect screen.contains("8.00 cfs, and today's limit is 8.00. Its capacity is 22.00.")

  page = desk.page_of("oleary")
  expect page.contains("0.50 of its 5.00 cfs")
  expect page.contains("Highline Canal is full at today's limit of 8.00 cfs.")
  expect page.contains("Wouldn't help. No more can get through Highline Canal at today's limit.")
  _ = desk.press("g")
  expect desk.selected().ends_with("short: *Highline Canal")

  ito = desk.page_of("ito")
  expect ito.contains("1.50 of its 3.00 cfs") and ito.contains("Orchard Lateral is full at 6.00")
  expect desk.page_of("dunmore").contains("2.50 of its 6.50 cfs")
}

test "of two full canals the nearer is named, and the other once that has room" {
  var desk = Desk.new()
  _ = desk.press(to_highline + "o6" + enter + enter + "o4.5" + enter)
  page = desk.page_of("ito")
  expect page.contains("None of its 3.00 cfs.")
    and page.contains(
      "Orchard Lateral is full at today's limit of 4.50 cfs. "
        + "The older right of Hale Orchards (1887-03-22) takes 4.50."
    )

  expect desk.press(escape + escape + "o" + enter + "w").contains("Nobody's water changed.")
  expect desk.page_of("ito").contains(
    "Highline Canal is full at today's limit of 6.00 cfs. "
      + "Older rights take 6.00, ending with Yazzie Sheep Camp (1891-10-06)."
  )
}

test "the rights behind a canal that's shut today are dry, and not off" {
  var desk = Desk.new()
  expect not desk.press(to_willow + "o0" + enter).contains(" off")
  expect desk.selected() == "▸ Willow Lateral 0.00 *0.00 ········ shut"
  expect desk.press("/" + each("okafor", "sisters")).contains("Willow Lateral is shut today.")
  expect desk.selected().ends_with("dry: *Willow Lateral")

  _ = desk.press(escape)
  expect desk.page_of("dunmore").contains("All of its 6.50 cfs.")
  expect desk.page_of("baca").contains("0.50 of its 4.00 cfs")
}

test "a forecast doesn't name a canal that has room for the order" {
  var desk = Desk.new()
  page = desk.order("melons", "1.5")
  expect page.contains("None of today's order of 1.50 cfs.") and not page.contains("room")
  expect page.contains("from a supply of 60.06 cfs. At 61.55 it gets its whole order of 1.50.")
}

test "orders and limits stay when the supply changes" {
  var desk = Desk.new()
  _ = desk.press(to_willow + "o1" + enter)
  _ = desk.order("whitlock", "0")
  expect desk.press("s100" + enter).contains("1 off") and desk.page_of("okafor").contains("0.67 of")
}

test "t lists the limits, and then the orders from the oldest right" {
  var desk = Desk.new()
  _ = desk.order("melons", "1.5")
  _ = desk.order("hale", "0")
  _ = desk.press(escape + escape + to_highline + "o8" + enter + "t")
  expect desk.rows() == [
    "▸ Highline Canal 8.00 *8.00 ━━━━━━━━ full",
    "Hale Orchards 1887-03-22 0.00 *0.00 ········ off",
    "Last Chance Melons 1967-02-27 0.00 *1.50 ········ dry: *Highline Canal",
  ]
}

test "an order of the whole entitlement leaves t empty" {
  var desk = Desk.new()
  _ = desk.order("melons", "2.75")
  screen = desk.press("to" + enter)
  expect screen.contains("There are no limits or orders today.") and desk.app.prompt is none
}

test "on t, Enter opens a row, o changes it, and Escape goes back" {
  var desk = Desk.new()
  _ = desk.press(to_highline + "o8" + enter)
  start = desk.order("hale", "0")
  list = desk.press("tt")
  expect desk.press(enter).contains("Main Canal › Highline Canal") and desk.press(escape) == list
  expect desk.press(down + enter).contains("Ahead of it in the district")

  _ = desk.press(escape + "o" + enter)
  expect desk.rows() == ["▸ Highline Canal 8.00 *8.00 ━━━━━━━━ full"]
  expect unwrapped(desk.press(escape)).contains("Hale Orchards, right of 1887-03-22")
  expect desk.order("hale", "0") == start
}
