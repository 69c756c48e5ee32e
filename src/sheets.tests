import ./allocation { Allocation }
import ./model { Plan, cfs }
import ./samples { canals_header, day_header, farms_header, sample_canals, sample_farms }

// Reads these rows below the usual headers, and returns the error.
pub fn problem(canals: Str, farms: Str = "") -> Text {
  problem_in_files(canals_header + canals, farms_header + farms)
}

pub fn problem_in_files(canals: Str, farms: Str) -> Text {
  _ = read(canals, farms) catch e { return "{e.sheet.name} {e.line}: {e.message}" }

  "none"
}

test "a branch may be listed before its feeder" {
  district = read(
    canals_header + "Tail,West,1.5\nWest,Main,4\nEast,Main,0\nMain,,10\n",
    farms_header + "Young,Tail,0.25,1970-01-03\nElder,Main,2,1969-12-31\n",
  )

  expect district.canals.map(canal => (canal.name, canal.feeder, canal.capacity))
    == [("Main", none, 1000), ("West", 0, 400), ("East", 0, 0), ("Tail", 1, 150)]
  expect district.farms[0]
    == Farm { name: "Elder", canal: 0, right: Right { priority: -1, entitlement: 200 } }
  expect district.farms[1]
    == Farm { name: "Young", canal: 3, right: Right { priority: 2, entitlement: 25 } }
}

test "a spreadsheet's habits are accepted" {
  district = read(
    "\u{feff}Capacity,Canal,Fed by,Notes\r\n10,Acequia Peña ,,lined\r\n,,,\r\n",
    "Farm, Canal, Entitlement, Priority Date\r\n\"Lee, Ann\", ACEQUIA PEÑA, 2 , 1902-05-31\r\n",
  )

  expect district.canals.map(canal => canal.name) == ["Acequia Peña"]
  expect district.farms.map(farm => farm.name) == ["Lee, Ann"]
}

test "columns that aren't read may share a heading" {
  district = read("canal,Notes,fed_by,capacity,Notes\nMain,lined,,10,rated 1990\n", farms_header)
  expect district.canals == [Canal { name: "Main", feeder: none, capacity: 1000 }]
}

test "a table may start below an empty row" {
  district = read(",,\n" + canals_header + "Main,,10\n", farms_header)
  expect district.canals == [Canal { name: "Main", feeder: none, capacity: 1000 }]
}

test "a missing column is reported on the header's own line" {
  expect read("\n\ncanal,capacity\n", farms_header) fails SheetError { line: 3, .. }
}

test "a mistake among the canals is reported with its line" {
  expect problem("Main,,1\n\nmain,,2\n") == `canals 4: the canal "main" is already on line 2`
  expect problem("Main,River,1\n") == `canals 2: there's no canal called "River"`
  expect problem(" ,,1\n") == "canals 2: the name is blank"
  expect problem("Main,,-1\n") == "canals 2: \"-1\" isn't {flow.format}"
  expect problem("Main,,1\nEast,Main\n").starts_with("canals 3: ")
  expect problem("Main,,1,200\n").starts_with("canals 2: ")  // This mustn't be read as 1 cfs.
}

test "a loop is reported by a canal that's in it" {
  expect problem("A,A,1\n") == `canals 2: the canal "A" is in a loop, and never reaches the supply`
  expect problem("Main,,1\nTail,B,1\nA,B,1\nB,A,1\n").starts_with(`canals 5: the canal "B" is in`)
}

test "a mistake among the farms is reported with its line" {
  main = "Main,,1\n"
  expect problem(main, "Lee,Mian,1,1900-01-01\n") == `farms 2: there's no canal called "Mian"`
  expect problem(main, "Lee,Main,0.12x,1900-01-01\n") == "farms 2: \"0.12x\" isn't {flow.format}"
  expect problem(main, "Lee,Main,1,1900-02-29\n")
    == `farms 2: "1900-02-29" isn't a date such as 1902-05-31`
}

test "a farm may hold two rights, but not the same one twice" {
  first = "Lee,Main,1,1900-01-01\n"
  expect problem("Main,,1\n", first + "Lee,Main,1,1930-01-01\n") == "none"
  expect problem("Main,,1\n", first + "LEE,Main,2,1900-01-01\n")
    == `farms 3: "LEE" already has a right of this date on this canal, on line 2`
}

test "a column that's missing or repeated is refused" {
  expect read(each("", farms_header), farms_header) fails SheetError { sheet: :canals, line: 1, .. }
  expect read("canal,fed_by,capacity,Capacity\n", farms_header) fails SheetError {
    sheet: :canals,
    ..,
  }
}

test "canals in any order keep their feeders, unless there's a loop" (choices: List<u8>) {
  count = choices.size
  feeders = choices.map(choice => Int(choice) % (count + 1))  // `count` stands for the supply.
  var text: Text = canals_header
  for at, feeder in feeders {
    text.add("{at},{if feeder == count { "" } else { "{feeder}" }},1\n")
  }

  var reach = copy feeders
  for _ in 0..count {
    reach = reach.map(at => if at == count { count } else { feeders[at] })
  }

  if reach.any(at => at != count) {
    expect read(text, farms_header) fails SheetError { .. }
    return
  }

  canals = read(text, farms_header).canals
  expect canals.size == count
  for at, feeder in feeders {
    canal = canals.first_where(found => found.name == "{at}") else panic("it's missing")
    expect (if canal.feeder is some(above) { canals[above].name } else { "{count}" }) == "{feeder}"
  }
}

test "every right keeps its canal, flow and date, and its place among its date" (plan: Plan) {
  written = plan.district(each(1, 25_000_009))
  var canals: Text = canals_header, farms: Text = farms_header
  for canal in reverse written.canals {
    feeder: Text = canal.feeder.map(at => "Canal {at}") else ""
    canals.add("{canal.name},{feeder},{cfs(canal.capacity)}\n")
  }

  for day in reverse 0..4 {
    for farm in written.farms.filter(farm => farm.right.priority == day) {
      farms.add("{farm.name},Canal {farm.canal},{cfs(farm.right.entitlement)},1970-01-0{day + 1}\n")
    }
  }

  found = read(canals, farms)
  expect found.farms.map(farm => (farm.name, farm.right, found.canals[farm.canal].name))
    == written.farms.map(farm => (farm.name, farm.right, written.canals[farm.canal].name))
  expect found.canals.map(canal => (canal.name, canal.capacity)).sorted()
    == written.canals.map(canal => (canal.name, canal.capacity))
}

// Something in a sheet that isn't part of the district. `at` chooses where it goes.
type Clutter = column(at: u8, heading: u8) | blank_row(at: u8, cells: u8)

// Returns the lines of a file that has `table`, with the clutter around it and inside it.
fn cluttered(table: [Str], clutter: [Clutter]) -> List<Text> {
  headings = ["", "Notes", "notes ", "Acres"]
  blanks = ["", " ", "\u{a0}"]
  var rows: List<List<Text>> = table.map(line => line.split(',').map(cell => copy cell))
  for item in clutter {
    match item {
      :column(at, heading) => {
        // The column repeats its heading all the way down.
        for edit row in rows {
          if row.all(cell => blanks.has(cell)) { continue }
          row.insert(Int(at) % (row.size + 1), headings[heading % 4])
        }
      }
      :blank_row(at, cells) => {
        rows.insert(Int(at) % (rows.size + 1), List<Text>.filled(cells % 8, blanks[cells % 3]))
      }
    }
  }

  rows.map(row => row.join(","))
}

test "other columns and blank rows change nothing, wherever they are" (clutter: List<Clutter>) {
  canals = [canals_header.trim(), "Main,,10", "East,Main,4"]
  farms = [farms_header.trim(), "Lee,East,2,1902-05-31", "Kim,Main,3,1890-01-02"]
  plain = read(canals.join("\n"), farms.join("\n"))
  found = read(cluttered(canals, clutter).join("\n"), cluttered(farms, clutter).join("\n"))
  expect found.canals == plain.canals and found.farms == plain.farms
}

test "among other columns and blank rows, a mistake is found on its line" (clutter: List<Clutter>) {
  (header, row, culprit, message) = each(
    ("canal,capacity", "Main,1", "canal", "there's no column called fed_by"),
    ("canal,fed_by,capacity,Capacity", "Main,,1,2", "canal", "two columns"),
    ("canal,fed_by,capacity", "Main,,1,200", "Main", "a different number of cells"),
    ("canal,fed_by,capacity", "Main,1", "Main", "a different number of cells"),
    ("canal,fed_by,capacity", "Main,,lots", "Main", "\"lots\" isn't"),
  )

  lines = cluttered([header, row], clutter)
  _ = read(lines.join("\n"), farms_header) catch e {
    expect e.message.contains(message) and lines[e.line - 1].contains(culprit)
    return
  }

  panic("the mistake was accepted")
}

pub const main_canal = canals_header + "Main,,100\n"
pub const noted_header = "farm,canal,entitlement,priority_date,notes\n"
pub const joined = "a quote mark may have joined several rows into this one"

// Reads the files, and returns what each right gets, oldest first.
pub fn shares(canals: Str, farms: Str, supply: Flow) -> List<(Text, Int)> {
  allocation = Allocation.new(Frozen.of(read(canals, farms)), supply)
  List.filled_by(allocation.district.farms.size, at => {
    (allocation.district.farms[at].name, Int(allocation.today.deliveries[at]))
  })
}

test "ditto marks among the notes don't lose a right" {
  farms = """
    farm,canal,entitlement,priority_date,notes
    Ash,Main,4,1880-01-01,decree 12
    Birch,Main,4,1890-01-01,"
    Cedar,Main,4,1900-01-01,"
    Dogwood,Main,4,1910-01-01,
    """

  expect problem_in_files(main_canal, farms) == "farms 3: {joined}"
  expect shares(main_canal, farms.replace("\"", ""), 1200)
    == [("Ash", 400), ("Birch", 400), ("Cedar", 400), ("Dogwood", 0)]
}

test "ditto marks among the names don't lose a right" {
  farms = "Ash,Main,4,1880-01-01\n\",Main,4,1890-01-01\n\",Main,4,1900-01-01\n"
  expect problem("Main,,100\n", farms) == "farms 3: {joined}"
}

test "ditto marks don't lose a canal" {
  canals = "canal,fed_by,capacity,notes\nMain,,100,lined\nEast,Main,5,\"\nWest,Main,5,\"\n"
  expect problem_in_files(canals, farms_header) == "canals 3: {joined}"
}

test "a note of two lines loads, until its row has the commas of two rows" {
  (note, expected) = each(
    ("Call Ann, Bo, or Cy\nDog, at gate", "none"),
    ("Call Ann, Bo, or Cy\nDog, at gate, bites", "farms 2: {joined}"),
    ("Ann, ".repeat(20), "none"),
  )

  expect problem_in_files(main_canal, "{noted_header}Ash,Main,4,1880-01-01,\"{note}\"\n")
    == expected
}

// The ways that someone might put quote marks in a cell.
type Mark = ditto | opening | closing | around | around_comma

fn Mark.put_in(self, cell: Str) -> Text {
  match self {
    :ditto => "\""
    :opening => "\"{cell}"
    :closing => "{cell}\""
    :around => "\"{cell}\""
    :around_comma => "\"{cell}, too\""
  }
}

// Puts each mark in a cell of `lines`, counting across and then down. The file must then be
// refused, or give a canal or a right for each line below the header that isn't blank.
fn is_refused_or_whole(sheet: Sheet, lines: [Str], ending: Str, marks: [(u8, Mark)]) -> Bool {
  var cells: List<Text> = lines.join(",").split(',').map(cell => copy cell)
  for (place, mark) in marks {
    at = Int(place) % cells.size
    cells[at] = mark.put_in(cells[at])
  }

  rows = cells.chunks(cells.size / lines.size).list()
  text = rows.map(row => row.join(",")).join(ending)
  found = {
    match sheet {
      :canals => read(text, farms_header).canals.size
      :farms => read(main_canal, text).farms.size
      :day => {
        district = read_day(sample(), text)
        district.limited_canals().size + district.farms_with_orders().size
      }
    }
  } catch SheetError(_) {
    return true
  }

  found == rows.count(row => row.any(cell => cell != "" and cell != `""`)) - 1
}

// Every line has a cell for each column.
const full_tables: List<(Sheet, List<Str>)> = [
  (:canals, ["canal,fed_by,capacity", "A,,1", "B,,2", "C,A,3"]),
  (:canals, ["no,canal,fed_by,capacity,notes", "1,A,,1,old", ",,,,", "2,B,,2,"]),
  (:canals, [",,,", ",,,", "canal,fed_by,capacity,notes", "A,,1,"]),
  (:farms, ["farm,canal,entitlement,priority_date", "A,Main,1,1901-01-01", "B,Main,2,1902-01-01"]),
  (
    :farms,
    [
      "farm,canal,entitlement,priority_date,notes",
      "A,Main,1,1901-01-01,old",
      "B,Main,2,1902-01-01,",
      "C,Main,3,1903-01-01,",
    ],
  ),
  (
    :day,
    [
      "canal,farm,priority_date,today_cfs",
      "Main Canal,,,8",
      "Highline Canal,,,1",
      "Mesa Lateral,O'Leary Hay,1902-05-31,2",
    ],
  ),
]

test "no line is left out in silence, wherever two quote marks are" {
  (sheet, table) = each(full_tables)
  lines = table.first_items(each(2..=4))
  ending = each("\n", "\r\n", "\r")
  (first, second) = (each(Mark.ditto, Mark.opening), each(Mark.ditto, Mark.closing))
  for end in 0..u8(lines.sum(line => line.count(",") + 1)) {
    for start in 0..end {
      expect is_refused_or_whole(sheet, lines, ending, [(start, first), (end, second)])
    }
  }
}

test "no line is left out in silence, however many quote marks there are" (marks: [(u8, Mark)]) {
  for (sheet, table) in full_tables {
    for size in 2..=table.size {
      expect is_refused_or_whole(sheet, table[..size], "\n", marks)
    }
  }
}

test "a header that has swallowed a row isn't taken for the header of a wider file" {
  header = "farm,canal,entitlement,priority_date,\"\n"
  rows = each(
    "\",Main,4,1880-01-01,\n",
    "\"\", too\",Main,4,1880-01-01,old\n",
    "Ash,Main,4,1880-01-01,\",,,,,\"\nBirch,Main,4,1890-01-01,\"\n",
    "\",Main,4,1880-01-01,\"Ann, Bo, Cy, Di, Ed\"\n\n,,\n",
    "\",Main,4,1880-01-01,\nBirch,Main,4,1890-01-01,\n",
    "\",Main,4,1880-01-01,\nBirch,Main,4,1890-01-01,\"\n\",Main,4,1900-01-01,\n",
  )

  expect problem_in_files(main_canal, header + rows) == "farms 1: {joined}"
}

test "a heading of two lines loads, whether or not any row is on one line" {
  farms = each(
    "farm,canal,entitlement,priority_date,\"Office\nnotes\"\n",
    "\"Office\nnotes\",farm,canal,entitlement,priority_date\n",
    "farm,canal,entitlement,priority_date,\"Acres\nsown\",crop,phone,mail,address\n"
      + "\"Lee, Ann\",Main,4,1880-01-01,40,hay,,,\"1 Elm Road, Alder\"\n",
    "farm,canal,\"Office\nnotes\",entitlement,priority_date\nAsh,Main,\"Call\nAnn\",4,1880-01-01\n",
    "farm,canal,entitlement,priority_date,\"Postal\naddress\",acres,crop,phone,fax,mail\n"
      + "Ash,Main,4,1880-01-01,\"1 Elm Road\nAlder\",40,hay,,,\n",
    "farm,canal,entitlement,priority_date,\"Acres\nsown\",crop,phone,mail,address\n"
      + "Ash,Main,4,1880-01-01,40,hay,,,\"1 Elm Road\nAlder\"\n",
  )

  expect problem_in_files(main_canal, farms) == "none"
}

test "a note or a heading is refused just when it spans lines with the commas of two rows" {
  width = each(4..=8)
  (line, column) = (each(1..=3), each(0..width))
  line_break = each("", "\n", "\r\n", "\n\n")
  for commas in 0..=width {
    var rows: List<List<Text>> = [["canal", "fed_by", "capacity"], ["A", "", "1"], ["B", "A", "2"]]
    for edit row in rows {
      row.grow_to(width - 1, "other")
      row.insert(column, "note")
    }

    rows[line - 1][column] = "\"Call{", Ann".repeat(commas)}{line_break} first\""
    canals = rows.map(row => row.join(",")).join("\n")
    if line_break == "" or commas < width - 1 {
      expect read(canals, farms_header).canals.map(canal => canal.name) == ["A", "B"]
    } else {
      expect problem_in_files(canals, farms_header) == "canals {line}: {joined}"
    }
  }
}

fn sample() -> District { read(sample_canals, sample_farms) }

// Returns a day file as it would be saved after it's read, or else the error.
fn resaved(day: Str) -> Text {
  write_day(read_day(sample(), day)) catch e { "{e.sheet.name} {e.line}: {e.message}" }
}

test "a day file is read by the other files' rules, and saved in the district's own spelling" {
  expect resaved(day_header + "mesa lateral,o’leary  hay,1902-05-31,2")
    == day_header + "Mesa Lateral,O'Leary Hay,1902-05-31,2.00\n"
  expect resaved("\u{feff},,,\r\nToday CFS,Farm,Canal,Priority Date\r\n\r\n 8 , ,main canal,\r\n")
    == day_header + "Main Canal,,,8.00\n"
}

test "a full figure in a day file is no order or limit" {
  expect resaved(day_header + "Main Canal,,,60\nMain Canal,Whitlock Ranch,1954-03-19,4")
    == day_header
}

test "a figure in a day file is rounded before it's compared with the full one" {
  expect resaved(day_header + "Main Canal,,,60.009\nMain Canal,Whitlock Ranch,1954-03-19,4.005")
    == day_header
  expect resaved(day_header + "Main Canal,,,59.999") == day_header + "Main Canal,,,59.99\n"
  expect resaved(day_header + "Main Canal,,,60.011")
    == `day 2: "60.011" isn't a number of cfs from 0 to 60.00`
}

test "a mistake in a day file is reported with its line" {
  oleary = "mesa lateral,o’leary  hay"
  unknown = "day 2: \"o’leary  hay\" has no right of this date on this canal"
  (rows, expected): (Text, Text) = each(
    ("{oleary},1902-05-31,5.01", "day 2: \"5.01\" isn't {flow.format_up_to(5_00)}"),
    ("{oleary},1902-05-31,", "day 2: \"\" isn't {flow.format_up_to(5_00)}"),
    ("{oleary},1902-05-30,2", unknown),
    ("Main Canal,o’leary  hay,1902-05-31,2", unknown),
    ("{oleary},,2", `day 2: "" isn't a date such as 1902-05-31`),
    ("Mesa Lateral,,1902-05-31,2", "day 2: the name is blank"),
    ("{oleary},1902-05-31,2\n".repeat(2), "day 3: this right already has an order, on line 2"),
    ("Mian Canal,,,2", `day 2: there's no canal called "Mian Canal"`),
    ("Main Canal,,,60.01", "day 2: \"60.01\" isn't {flow.format_up_to(60_00)}"),
    ("Main Canal,,,60\nMAIN canal,,,2", "day 3: this canal already has a limit, on line 2"),
  )

  expect resaved(day_header + rows) == expected
}

test "a day file has just its four columns, so a district's file is never taken for one" {
  expect resaved(each(sample_canals, sample_farms, "")).starts_with("day 1: there's no ")
  expect resaved(day_header.replace("\n", each(",entitlement\n", ",notes\n", ",\n")))
    == "day 1: a day file has only the columns canal, farm, priority_date, today_cfs"
}

// Saves the district's figures, and reads them into the same district without them.
fn expect_day_is_kept(plain: District, today: District) {
  found = read_day(plain, write_day(today))
  expect found.orders == today.orders and found.limits == today.limits
}

test "every order and limit is read back as it was saved" (plan: Plan) {
  scale = each(1, 25_000_009)
  expect_day_is_kept(plan.district(scale), plan.today(scale))
}

// The district's files have so many columns that they can hold a name with many commas and lines.
fn expect_names_are_kept(canal: Str, farm: Str) {
  spare = ",".repeat(canal.count(",") + farm.count(","))
  (canal_cell, farm_cell) = (canal.replace("\"", "\"\""), farm.replace("\"", "\"\""))
  plain = read(
    "canal,fed_by,capacity{spare}\n\"{canal_cell}\",,9{spare}",
    "farm,canal,entitlement,priority_date{spare}\n\"{farm_cell}\",\"{canal_cell}\",5,0001-05-31{spare}",
  )

  var today = copy plain
  today.set_limit(0, 2_00)
  today.set_order(0, 1_00)
  expect_day_is_kept(plain, today)
}

const awkward: List<Str> = [
  ",",
  ", , , ,",
  "\"",
  "\n",
  "\r",
  "\r\n",
  "\u{feff}",
  "=",
  "'",
  "\u{307}",
  "i",
]

test "a day file keeps a right and a canal, whatever punctuation their names have" {
  for first in awkward {
    for second in awkward {
      expect_names_are_kept("{first}{second}Ditch{first}", "{second}Smith{first}{second}Sons")
    }
  }
}

test "a day file keeps a right and a canal of any name" (canal: Text, farm: Text) {
  // The district's files refuse a blank name.
  if not is_blank([canal]) and not is_blank([farm]) { expect_names_are_kept(canal, farm) }
}

test "no text makes reading a day file panic" (rows: Text) {
  expect not resaved(each("", day_header) + rows).is_empty()
}

test "no text makes reading panic" (canals: Text, farms: Text) {
  _ = problem(canals)
  _ = problem("Main,,1\n", farms)
}
