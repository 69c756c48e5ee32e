// What fits on the screen, with long names, large figures and line breaks in names.
import ./allocation { Allocation }
import ./desk { Desk, down, enter, escape, left, unwrapped }
import ./district { Canal, District, Farm }
import ./district_files
import ./flow { Flow }
import ./model { Plan, Supply }
import ./samples { canals_header, farms_header, sample_canals, sample_farms }
import ./wording

test "a long name hides neither its own end nor the date of its right" {
  name = "The Robert and Margaret Whitlock Family Revocable Trust"
    + each(" Parcel 4", " of Mesa County, Colorado, Parcel 4")
  var desk = Desk.new(farms: sample_farms + "\"{name}\",Main Canal,1,1990-07-23\n")
  screen = desk.press("/trust" + enter)
  expect screen.contains("1990-07-23") and screen.contains("Parcel 4")
}

test "long names that differ at the end are told apart in a list" {
  lateral = "North Fork Highline Canal Lateral No."
  var desk = Desk.new(
    canals_header + "{lateral} 12,,1\n{lateral} 13,,1",
    farms_header + "Farm on {lateral} 13,{lateral} 13,2,1902-05-31",
  )

  _ = desk.press("")
  expect desk.selected() == "▸ North Fork…l No. 12 0.00 1.00 ········ 1.00 to spare"
  _ = desk.press(down)
  expect desk.selected() == "▸ North Fork…l No. 13 1.00 1.00 ━━━━━━━━ full"
  _ = desk.press(enter)
  expect desk.selected()
    == "Farm on No…l No. 13 1902-05-31 1.00 2.00 ━━━━···· short: North …l No. 13"
}

test "a farm's page leaves out the route if its canal's name is over 70 letters" {
  name = "x".repeat(each(70, 71))
  var desk = Desk.new(canals_header + "{name},,5", farms_header + "Lee,{name},1,1902-05-31")
  page = desk.press("/lee" + enter)
  expect page.contains("Supply › {name}\n╭") == (name.size == 70)
  expect page.contains("›") == (name.size == 70)
  expect unwrapped(page).replace(" ", "").contains("On{name}.")
  expect desk.press("g").contains("Supply › {name}")
}

test "the district's totals aren't cut off" {
  var farms: Text = farms_header
  for at in 0..30_000 { farms.add("Farm {at},Main,100,190{at % 3}-01-01\n") }
  var desk = Desk.new(canals_header + "Main,,2000000", farms, 1_500_000_00)

  // This page has no panel that could repeat the figure.
  expect desk.press("/zzz").contains("3000000.00")
}

test "each page's help shows all of its keys at 80 columns" {
  rest = "t today  w changes  q quit"
  (keys, help): (Text, Text) = each(
    ("", "enter open  / find  s supply  o limit  {rest}"),
    (down + enter, "enter open  escape back  / find  s supply  o order  {rest}"),
    ("/", "enter open  escape back"),
    ("o8" + enter + "t", "enter open  escape back  / find  s supply  o limit  {rest}"),
    ("o8" + enter + "w", "enter open  escape back  / find  s supply  o order  {rest}"),
    (
      "/ito" + enter,
      "enter open  escape back  / find  s supply  o order  {rest}\ng go to its gate",
    ),
  )

  var desk = Desk.new()
  expect desk.press(keys).trim_end().ends_with("\n{help}")
}

// Each farm's name has to end with "Farm" and its own digit.
fn expect_all_on_screen(district: District, supply: Flow) {
  var desk = Desk.of(district, supply)
  expected = Allocation.new(district, supply)
  for at, farm in district.farms {
    canal = district.canals[farm.canal]
    page = unwrapped(desk.press("/{farm.name.last_bytes(6)}" + enter))
    expect page.contains(wording.tally(expected, :supply))
    expect page.contains("{farm.name}, right of {wording.priority_date(farm)}")
    expect page.contains(wording.title(district, at))
    expect page.contains("On {canal.name}.") and page.contains(wording.share(expected, at))
    expect page.contains(wording.reason(expected, at) else "")
    expect page.contains(wording.outlook(expected, at) else "")
    expect page.contains(wording.place_in_line(expected, at)) and page.ends_with("its gate")

    upstream = unwrapped(desk.press("g" + left))
    expect upstream.contains(canal.name) and upstream.contains(wording.load(expected, farm.canal))
    expect upstream.contains(wording.tally(expected, :canal(farm.canal)))
  }
}

type NameLength = Int where 0 <= it <= 80

test "at 80 by 24, all that's read out is on the screen, however long the names are" (
  plan: Plan,
  supply: Supply,
  length: NameLength,
) {
  scale = each(1, 25_000_009)
  plain = plan.each_district(scale)
  owner = "The Whitlock Family Trust ".repeat(4).first_bytes(length)
  var district = District.new(
    plain.canals.map(canal => Canal { ..canal, name: owner + canal.name }),
    plain.farms.map(farm => Farm { ..farm, name: owner + farm.name }),
  )

  for at, limit in plain.limits { district.set_limit(at, limit) }
  for at, order in plain.orders { district.set_order(at, order) }

  expect_all_on_screen(district, supply * scale / 2)
}

// Generated districts seldom bring all of the longest sentences together.
test "at 80 by 24, there's room for an order behind a limit, with rights ahead and beside it" {
  owner = "The Whitlock Family Trust ".repeat(4).first_bytes(each(0..=80))
  scale = each(1, 100_000)
  var farms: Text = farms_header
  for at, year in [1900, 1901, 1902, 1902, 1902, 1903] {
    farms.add("{owner}Farm {at},{owner}Canal 0,{20 * scale},{year}-01-01\n")
  }

  var district = district_files.read(canals_header + "{owner}Canal 0,,{40 * scale}", farms)
  district.set_limit(0, 33_00 * scale)
  district.set_order(1, 0)
  district.set_order(2, 14_00 * scale)
  expect_all_on_screen(district, each(31_00, 90_00) * scale)
}

test "a name can't send codes to the terminal" {
  var desk = Desk.new(farms: sample_farms + "\"Odd\x1b[2J\nFarm\",Main Canal,99,1700-01-01\n")
  screen = desk.press("/" + each("odd", "baca") + enter)
  expect screen.contains("Odd") and not screen.contains(escape)
}

test "a canal's name of four lines leaves room for the reason and the rights ahead" {
  name = "Orchard Lateral\nNorth Extension\nBelow Siphon 4\nDivision 2"
  canals = canals_header + "\"CANAL\",,5\n"
  farms = farms_header + """
    Hale Orchards,"CANAL",4,1890-01-01
    Ito Peach Farm,"CANAL",4,1900-01-01
    Baca Pasture,"CANAL",4,1900-01-01
    """

  ending = each("\n", "\r\n")
  broken = [canals, farms].map(file => file.replace("CANAL", name).replace("\n", ending))
  spaced = [canals, farms].map(file => file.replace("CANAL", name.replace("\n", " ")))
  var desk = Desk.new(broken[0], broken[1], 6_00), plain = Desk.new(spaced[0], spaced[1], 6_00)
  page = desk.page_of("ito")
  expect page.contains("0.50 of its 4.00") and page.contains("The rights of its date share 1.00.")
  expect page.contains("Baca Pasture 1900-01-01") and page.contains("Hale Orchards 1890-01-01")
  expect desk.press("") == plain.press("/ito" + enter)
}

// The line endings of files, and Unicode's other line breaks.
const line_breaks: List<Str> = [
  "\n",
  "\r\n",
  "\r",
  "\x0b",
  "\x0c",
  "\u{85}",
  "\u{2028}",
  "\u{2029}",
]

// Returns a file of the sample with its names quoted, and `gap` for each space in them.
fn with_gaps(file: Str, gap: Str) -> Text {
  rows = file.lines().map(line => {
    line.split(',').map(cell => "\"{cell.replace(" ", gap)}\"").join(",")
  })

  rows.join("\n")
}

const every_page: List<Text> = [
  enter,
  enter,
  down,
  escape,
  "/ito{enter}",
  "/orchards",
  "/melon{enter}",
  "g",
  "t",
  "w",
  "o",
  "o1{enter}",
  "s55{enter}",
]

test "every screen is the same whether names have line breaks or spaces" (choices: List<u8>) {
  set_time_limit(120s)
  (line_break, count) = (each(line_breaks), each(1, 2))
  var desks = [line_break.repeat(count), " ".repeat(count)].map(gap => {
    Desk.new(with_gaps(sample_canals, gap), with_gaps(sample_farms, gap))
  })

  for choice in choices.first_items(12) {
    keys = every_page[Int(choice) % every_page.size]
    expect desks[0].press(keys) == desks[1].press(keys)
  }
}
