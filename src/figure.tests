// The box in which the clerk types a supply, an order or a limit.
import ./app { Prompt }
import ./desk { Desk, down, enter, escape, to_highline, unwrapped }
import ./model { Plan, Supply }
import ./samples { canals_header, farms_header }

test "nobody is shown as dry before a supply has been entered" {
  var desk = Desk.new(supply: none)
  screen = desk.press(enter)
  expect screen.contains("Today's supply") and not screen.contains("dry")

  var given = Desk.new()
  expect desk.press("40" + enter) == given.press("")
}

test "Escape at the first question quits" {
  var desk = Desk.new(supply: none)
  _ = desk.press(escape)
  expect desk.session.has_quit()
}

test "a supply that's mistyped or canceled changes nothing" {
  var desk = Desk.new()
  before = desk.press(enter)
  refusal = desk.press("s" + each("4o", "-4", "-0.001", "10000000.011", "") + enter)
  expect refusal.contains("Type a number of cfs from 0 to 10000000.")
  expect desk.press(escape) == before
}

test "an order that's refused or canceled changes nothing, and the most that's allowed is given" {
  var desk = Desk.new()
  before = desk.page_of("melons")
  typed = each("2.76", "2.761", "-1", "-0.001", "1.333x", "1.33.3", "off")
  refusal = desk.press("o" + typed + enter)
  expect refusal.contains("Type a number of cfs from 0 to 2.75.")
    and not refusal.contains("decimal")
  expect unwrapped(desk.press(escape)) == before
  expect unwrapped(desk.press("o1" + escape)) == before
}

test "a forecast can name a supply that's too large to type, and each box gives its own most" {
  var desk = Desk.new(
    canals_header + "East,,10000000\nWest,,10000000",
    farms_header + "Ash,East,10000000,1900-01-01\nBirch,West,5,2100-01-01",
  )

  page = desk.page_of("birch")
  expect page.contains("None of its 5.00 cfs.")
    and page.contains(
      "Would help, from a supply of 10000000.01 cfs. At 10000005.00 it gets its full 5.00."
    )

  _ = desk.press("s10000000.01" + enter)
  expect desk.box().has("Type a number of cfs from 0 to 10000000.")
  _ = desk.press(escape)
  _ = desk.order("ash", "10000000.01")
  expect desk.box().has("Type a number of cfs from 0 to 10000000.00.")
}

test "o asks about a farm's own page, or else the selected row, and is a letter in a search" {
  var desk = Desk.new()
  expect desk.press("o").contains("A blank restores its capacity of 60.00.")
  expect desk.press(escape + down + enter + down + "o").contains("its entitlement of 2.50.")
  expect desk.press(escape + enter + "o").contains("its entitlement of 2.50.")
  expect desk.app.selection() == :farm(0)
  expect desk.press(escape + "/tow").contains("Find a farm: tow") and desk.app.prompt is none
}

test "a question's help shows Enter too" {
  var desk = Desk.new()
  expect desk.press(each("s", "o")).contains("│ enter accept  escape cancel ")
}

test "the box gives an order outside its empty field, and says that a blank removes it" {
  var desk = Desk.new()
  _ = desk.order("okafor", "1")
  _ = desk.press("o")
  expect desk.box() == [
    "Okafor Seed Farm, right of 1910-06-17",
    "Today's order is 1.00.",
    "Its entitlement is 6.00.",
    "Enter on a blank removes the order.",
    "",
    "enter accept  escape cancel",
  ]

  expect desk.press(escape).contains("All of today's order of 1.00 cfs.")
  expect desk.page_of("dunmore").contains("3.00 of its 6.50 cfs")
  expect desk.order("okafor", "").contains("4.67 of its 6.00 cfs")
  expect desk.page_of("dunmore").contains("None of its 6.50 cfs.")
}

test "the box gives a limit outside its empty field, and says that a blank removes it" {
  var desk = Desk.new()
  _ = desk.press(to_highline + "o8" + enter + "o")
  expect desk.box() == [
    "Highline Canal",
    "Today's limit is 8.00.",
    "Its capacity is 22.00.",
    "Enter on a blank removes the limit.",
    "",
    "enter accept  escape cancel",
  ]
}

test "the supply's box has the supply in its empty field, where Enter changes nothing" {
  var desk = Desk.new()
  _ = desk.press("s")
  expect desk.box() == ["now 40.00", "enter accept  escape cancel"]
  expect desk.press(enter + escape).contains("Supply 40.00 cfs")
}

test "Enter on an empty field keeps any figure that's shown there, and removes one only if it says so" (
  plan: Plan,
  supply: Supply,
  choice: u8,
) {
  district = plan.each_district()
  var figures: List<Figure> = [:supply]
  for at in 0..district.farms.size { figures.push(:order(at)) }
  for at in 0..district.canals.size { figures.push(:limit(at)) }
  figure = figures[Int(choice) % figures.size]

  var desk = Desk.of(district, supply)
  desk.app.prompt = Prompt { figure }
  (box, before) = (desk.box(), figure.now(desk.app.allocation))
  _ = desk.press(enter)
  after = figure.now(desk.app.allocation)

  (field, above) = (box[box.size - 2], box[..box.size - 2].join(" "))
  expect field == if figure is :supply { "now {model.cfs(after)}" } else { "" }
  expect above.contains("Enter on a blank removes") == (after != before)
  if figure is not :supply {
    expect above.contains(" {model.cfs(before)}.") and above.contains(" {model.cfs(after)}.")
  }
}
