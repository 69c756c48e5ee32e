// Browsing the district: the canals, the gates and a farm's page.
import ./desk { Desk, down, enter, escape, fact, left, page_down, right, wide_screen }
import ./model { Plan, Supply }
import ./samples { canals_header, farms_header }

test "the first page lists the canals that draw from the supply" {
  var desk = Desk.new()
  screen = desk.press("")
  expect screen.contains("Supply 40.00 cfs") and screen.contains("Acequia Madre")
  expect not screen.contains("Highline")
  expect desk.selected() == "▸ Main Canal 34.50 60.00 ━━━━···· 25.50 to spare"
}

test "the canals lead down to each gate, which shows what holds it back" {
  var desk = Desk.new()
  _ = desk.press(enter + right)
  expect desk.selected() == "▸ Orchard Lateral 6.00 6.00 ━━━━━━━━ full"
  expect desk.press(enter).contains("Supply › Main Canal › Highline Canal › Orchard Lateral")
  expect desk.selected() == "Hale Orchards 1887-03-22 4.50 4.50 ━━━━━━━━ served"
  _ = desk.press(down)
  expect desk.selected() == "Ito Peach Farm 1896-07-09 1.50 3.00 ━━━━···· short: Orchard Lateral"
  _ = desk.press(left + down + enter + down + down)
  expect desk.selected() == "Red Mesa Beans 1938-08-12 0.00 3.25 ········ dry: supply"
}

test "going back returns to the row that was opened, and stops at the supply" {
  var desk = Desk.new()
  before = desk.press(down)
  back = each(left, escape)
  expect desk.press(enter + down + down + back) == before
  expect desk.press(back) == before and desk.selected().contains("Acequia Madre")
}

test "farms share a canal however they spell it, and it's shown as its own row has it" {
  farms = farms_header + """
    Ash,O'Leary Ditch,5,1901-05-31
    Birch,o’leary  ditch,5,1902-05-31
    """

  var desk = Desk.new(canals_header + "O'Leary Ditch,,5", farms, 10_00)
  _ = desk.press(enter)
  expect desk.selected() == "Ash 1901-05-31 5.00 5.00 ━━━━━━━━ served"
  screen = desk.press(down + enter)
  expect screen.contains("None of its 5.00 cfs.") and screen.contains("On O'Leary Ditch.")
  expect screen.contains("O'Leary Ditch is full at 5.00 cfs.")
}

test "each right of a farm is shown as its own row spells it" {
  farms = farms_header + """
    O'Leary Hay,ka'u ditch,5,1902-05-31
    O’LEARY  Hay,ka'u ditch,5,1905-05-31
    """

  var desk = Desk.new(canals_header + "Kaʻu  Ditch,,5", farms, 10_00)
  found = desk.press("/oleary")
  expect found.contains("O'Leary Hay") and found.contains("O’LEARY  Hay")
  page = desk.press(down + enter)
  expect page.contains("O’LEARY  Hay, right of 1905-05-31") and page.contains("On Kaʻu  Ditch.")
}

test "a canal with nothing on it says so" {
  var desk = Desk.new(farms: farms_header.trim())
  expect desk.press(down + enter + enter + down).contains("Nothing draws from here.")
}

test "the selected canal or farm is explained below the list" {
  var desk = Desk.new()
  screen = desk.press(down)
  expect screen.contains("18 rights: 7 served, 3 short, 8 dry. 40.00 of 70.00 cfs delivered.")
  expect screen.contains("5.50 cfs, and its capacity is 8.00.")
  expect screen.contains("3 rights: 2 served, 0 short, 1 dry. 5.50 of 9.50 cfs delivered.")

  served = desk.press(enter)
  expect served.contains("All of its 3.00 cfs.") and not served.contains("More supply")

  dry = desk.press(down + down)
  expect dry.contains("Baca Pasture, right of 1931-06-02") and dry.contains("None of its 4.00 cfs.")
  expect dry.contains("The supply of 40.00 cfs is used up.")
  expect dry.contains("Would help, from a supply of 48.51 cfs.")
}

test "a farm behind a full canal sees the rights ahead of it on that canal" {
  var desk = Desk.new()
  screen = desk.press(enter + enter + enter + down + down + enter)
  expect screen.contains("Stonecrop Vineyard, right of 1921-04-30")
  expect screen.contains("Wouldn't help. No more can get through Orchard Lateral.")
  expect screen.contains(
    "Ahead of it on Orchard Lateral: 2 older rights (11 older in the district)."
  )
  expect screen.contains("Hale Orchards") and not screen.contains("Whitlock")
  expect desk.selected().starts_with("Ito Peach Farm")

  expect desk.press(enter).contains("Ito Peach Farm, right of 1896-07-09")
  expect desk.press(escape) == screen
}

test "Page Down reaches the oldest right ahead, on a list that's longer than the screen" {
  var desk = Desk.new()
  expect not desk.press("/melon" + enter).contains("Peña")
  _ = desk.press(page_down + page_down)
  expect desk.selected().starts_with("Peña Family Farm")
}

test "every right ahead can be reached, however many there are" {
  var farms: Text = farms_header
  for at in 0..=120 { farms.add("Farm {at},Main Canal,1,{1880 + at}-01-01\n") }
  var desk = Desk.new(farms: farms)
  _ = desk.press("/120" + enter)
  for at in reverse 0..120 {
    expect desk.selected().starts_with("Farm {at} ")
    _ = desk.press(down)
  }
}

test "a right of the same date is listed, and a newer one isn't" {
  var desk = Desk.new()
  screen = desk.press(down + enter + enter)
  expect screen.contains("Peña Family Farm, right of") and not screen.contains("Baca")
  expect desk.selected().starts_with("Trujillo Chile 1868-04-15")
}

test "odd hundredths can favor a large right among many small ones of its date" {
  var farms = farms_header + "Big,Main Canal,10,1900-01-01\n"
  for at in 0..200 { farms.add("Small {at},Main Canal,0.05,1900-01-01\n") }
  var desk = Desk.new(farms: farms, supply: 9_99)
  expect model.amounts(desk.app.allocation.today) == [5_99] + List.filled(200, 2)
  expect desk.press("s1.99" + enter).contains("0 served, 1 short, 200 dry.")
  expect desk.page_of("big").contains("1.99 of its 10.00 cfs")
}

test "from a farm's page, g goes to its gate, and going back leads upstream" {
  var desk = Desk.new()
  expect desk.press("/melon" + enter + "g").contains("Mesa Lateral › Coyote Ditch")
  expect desk.selected().starts_with("Last Chance Melons")
  for canal in ["Coyote Ditch", "Mesa Lateral", "Highline Canal", "Main Canal"] {
    _ = desk.press(left)
    expect desk.selected().starts_with("▸ {canal}")
  }

  expect not desk.app.can_go_back()
}

test "a new supply keeps the page, and does what the page said it would" {
  var desk = Desk.new()
  expect desk.press("/baca" + enter).contains("from a supply of 48.51 cfs. At 51.00 it gets 2.50")
  expect desk.press("s48.5" + enter).contains("None of its 4.00 cfs.")
  expect desk.press("s48.51" + enter).contains("0.01 of its 4.00 cfs")

  screen = desk.press("s51" + enter)
  expect screen.contains("2.50 of its 4.00 cfs") and screen.contains("Acequia Madre is full")
}

test "after a new supply is typed, each farm's page is about that farm at that supply" (
  plan: Plan,
  earlier: Supply,
  supply: Supply,
) {
  district = plan.each_district()
  expected = Allocation.new(district, supply)
  gets = model.deliveries_at(district, supply)
  days = district.farms.map(farm => farm.right.priority)

  var desk = Desk.of(district, earlier, wide_screen)
  _ = desk.press("s{model.cfs(supply)}" + enter)
  for at, farm in district.farms {
    screen = desk.press("/{farm.name}" + enter)
    expect screen.contains("{farm.name}, right of") and screen.contains("On Canal {farm.canal}.")
    expect screen.contains(wording.tally(expected, :supply))
    expect screen.contains(wording.place_in_line(expected, at))
    expect fact(screen, "Gets") == wording.share(expected, at)
    expect fact(screen, "Why") == wording.reason(expected, at)
    expect fact(screen, "More supply") == wording.outlook(expected, at)

    full = if gets[at] < district.orders[at] { model.full_canal(district, gets, at) } else { none }

    rivals = model.farms_on(district, full).filter(other => other != at)
    ahead = rivals.filter(other => days[other] == days[at])
      + rivals.filter(other => days[other] < days[at]).reversed()
    rows = screen.lines().filter(line => line.trim().starts_with("Farm "))
    expect rows.size == ahead.size
    for position, other in ahead {
      rival = district.farms[other]
      mark = if district.orders[other] < rival.right.entitlement { "*" } else { "" }
      wanted = "{mark}{model.cfs(district.orders[other])}"
      figures = "1970-01-0{days[other] + 1} {model.cfs(gets[other])} {wanted}"
      expect rows[position].words().list().join(" ").starts_with("{rival.name} {figures} ")
    }
  }
}

test "g reaches every gate, and each canal on the way back is explained" (
  plan: Plan,
  supply: Supply,
) {
  district = plan.each_district()
  expected = Allocation.new(district, supply)
  gets = model.deliveries_at(district, supply)
  var desk = Desk.of(district, supply, wide_screen)
  for farm in district.farms {
    _ = desk.press("/{farm.name}" + enter + "g")
    expect desk.selected().starts_with("{farm.name} ")

    var next: Size? = farm.canal
    while next is some(at) {
      canal = district.canals[at]
      screen = desk.press(left)
      carried = model.cfs(model.flow_into(district, gets, at))
      expect desk.selected().starts_with("▸ {canal.name} {carried} ")
      (limit, capacity) = (model.cfs(district.limits[at]), model.cfs(canal.capacity))
      room = if limit == capacity { "its" } else { "today's limit is {limit}. Its" }
      expect fact(screen, "Carries") == "{carried} cfs, and {room} capacity is {capacity}."
      expect fact(screen, "Below it") == wording.tally(expected, :canal(at))
      next = canal.feeder
    }
  }
}

test "no keys make it panic, on a screen of any size" (
  plan: Plan,
  supply: Supply,
  size: (u8, u8),
  choices: List<u8>,
) {
  var desk = Desk.of(plan.each_district(), supply, (Int(size.0), Int(size.1) / 4))
  _ = desk.render()
  for choice in choices.first_items(40) {
    events = desk.session.active_events()
    if choice < 16 {
      desk.session.send_keys("{choice}")
    } else {
      desk.session.send_event(events[choice % events.size])
    }

    _ = desk.render()
    expect desk.app.items().is_empty() or desk.app.selection() is not none
  }
}
