// What any of the files may look like as CSV: its columns, its blank rows and its quote marks.
import ./day_text
import ./district { Canal }
import ./district_files { main_canal, problem, problem_in_files, read, shares }
import ./samples { canals_header, farms_header, sample_district }

test "a spreadsheet's habits are accepted" {
  district = read(
    "\u{feff}Capacity,Canal,Fed by,Notes\r\n10,Acequia Peña ,,lined\r\n,,,\r\n",
    "Farm, Canal, Entitlement, Priority Date\r\n\"Lee, Ann\", ACEQUIA PEÑA, 2 , 1902-05-31\r\n",
  )

  expect district.canals.map(canal => canal.name) == ["Acequia Peña"]
  expect district.farms.map(farm => farm.name) == ["Lee, Ann"]
}

test "columns that aren't read may share a heading" {
  district = read("canal,Notes,fed_by,capacity,Notes\nMain,lined,,10,rated 1990\n", farms_header)
  expect district.canals == [Canal { name: "Main", feeder: none, capacity: 1000 }]
}

test "a table may start below an empty row" {
  district = read(",,\n" + canals_header + "Main,,10\n", farms_header)
  expect district.canals == [Canal { name: "Main", feeder: none, capacity: 1000 }]
}

test "a missing column is reported on the header's own line" {
  expect read("\n\ncanal,capacity\n", farms_header) fails SheetError { line: 3, .. }
}

test "a column that's missing or repeated is refused" {
  expect read(each("", farms_header), farms_header) fails SheetError { sheet: :canals, line: 1, .. }
  expect read("canal,fed_by,capacity,Capacity\n", farms_header) fails SheetError {
    sheet: :canals,
    ..,
  }
}

// Something in a sheet that isn't part of the district. `at` chooses where it goes.
type Clutter = column(at: u8, heading: u8) | blank_row(at: u8, cells: u8)

// Returns the lines of a file that has `table`, with the clutter around it and inside it.
fn cluttered(table: [Str], clutter: [Clutter]) -> List<Text> {
  headings = ["", "Notes", "notes ", "Acres"]
  blanks = ["", " ", "\u{a0}"]
  var rows: List<List<Text>> = table.map(line => line.split(',').map(cell => copy cell))
  for item in clutter {
    match item {
      :column(at, heading) => {
        // The column repeats its heading all the way down.
        for edit row in rows {
          if row.all(cell => blanks.has(cell)) { continue }
          row.insert(Int(at) % (row.size + 1), headings[heading % 4])
        }
      }
      :blank_row(at, cells) => {
        rows.insert(Int(at) % (rows.size + 1), List<Text>.filled(cells % 8, blanks[cells % 3]))
      }
    }
  }

  rows.map(row => row.join(","))
}

test "other columns and blank rows change nothing, wherever they are" (clutter: List<Clutter>) {
  canals = [canals_header.trim(), "Main,,10", "East,Main,4"]
  farms = [farms_header.trim(), "Lee,East,2,1902-05-31", "Kim,Main,3,1890-01-02"]
  plain = read(canals.join("\n"), farms.join("\n"))
  found = read(cluttered(canals, clutter).join("\n"), cluttered(farms, clutter).join("\n"))
  expect found.canals == plain.canals and found.farms == plain.farms
}

test "among other columns and blank rows, a mistake is found on its line" (clutter: List<Clutter>) {
  (header, row, culprit, message) = each(
    ("canal,capacity", "Main,1", "canal", "there's no column called fed_by"),
    ("canal,fed_by,capacity,Capacity", "Main,,1,2", "canal", "two columns"),
    ("canal,fed_by,capacity", "Main,,1,200", "Main", "a different number of cells"),
    ("canal,fed_by,capacity", "Main,1", "Main", "a different number of cells"),
    ("canal,fed_by,capacity", "Main,,lots", "Main", "\"lots\" isn't"),
  )

  lines = cluttered([header, row], clutter)
  _ = read(lines.join("\n"), farms_header) catch e {
    expect e.message.contains(message) and lines[e.line - 1].contains(culprit)
    return
  }

  panic("the mistake was accepted")
}

const noted_header = "farm,canal,entitlement,priority_date,notes\n"
const joined = "a quote mark may have joined several rows into this one"

test "ditto marks among the notes don't lose a right" {
  farms = """
    farm,canal,entitlement,priority_date,notes
    Ash,Main,4,1880-01-01,decree 12
    Birch,Main,4,1890-01-01,"
    Cedar,Main,4,1900-01-01,"
    Dogwood,Main,4,1910-01-01,
    """

  expect problem_in_files(main_canal, farms) == "farms 3: {joined}"
  expect shares(main_canal, farms.replace("\"", ""), 1200)
    == [("Ash", 400), ("Birch", 400), ("Cedar", 400), ("Dogwood", 0)]
}

test "ditto marks among the names don't lose a right" {
  farms = "Ash,Main,4,1880-01-01\n\",Main,4,1890-01-01\n\",Main,4,1900-01-01\n"
  expect problem("Main,,100\n", farms) == "farms 3: {joined}"
}

test "ditto marks don't lose a canal" {
  canals = "canal,fed_by,capacity,notes\nMain,,100,lined\nEast,Main,5,\"\nWest,Main,5,\"\n"
  expect problem_in_files(canals, farms_header) == "canals 3: {joined}"
}

test "a note of two lines loads, until its row has the commas of two rows" {
  (note, expected) = each(
    ("Call Ann, Bo, or Cy\nDog, at gate", "none"),
    ("Call Ann, Bo, or Cy\nDog, at gate, bites", "farms 2: {joined}"),
    ("Ann, ".repeat(20), "none"),
  )

  expect problem_in_files(main_canal, "{noted_header}Ash,Main,4,1880-01-01,\"{note}\"\n")
    == expected
}

// The ways that someone might put quote marks in a cell.
type Mark = ditto | opening | closing | around | around_comma

fn Mark.put_in(self, cell: Str) -> Text {
  match self {
    :ditto => "\""
    :opening => "\"{cell}"
    :closing => "{cell}\""
    :around => "\"{cell}\""
    :around_comma => "\"{cell}, too\""
  }
}

// Puts each mark in a cell of `lines`, counting across and then down. The file must then be
// refused, or give a canal or a right for each line below the header that isn't blank.
fn is_refused_or_whole(sheet: Sheet, lines: [Str], ending: Str, marks: [(u8, Mark)]) -> Bool {
  var cells: List<Text> = lines.join(",").split(',').map(cell => copy cell)
  for (place, mark) in marks {
    at = Int(place) % cells.size
    cells[at] = mark.put_in(cells[at])
  }

  rows = cells.chunks(cells.size / lines.size).list()
  text = rows.map(row => row.join(",")).join(ending)
  found = {
    match sheet {
      :canals => read(text, farms_header).canals.size
      :farms => read(main_canal, text).farms.size
      :day => {
        district = day_text.read(sample_district(), text)
        district.limited_canals().size + district.farms_with_orders().size
      }
    }
  } catch SheetError(_) {
    return true
  }

  found == rows.count(row => row.any(cell => cell != "" and cell != `""`)) - 1
}

// Every line has a cell for each column.
const full_tables: List<(Sheet, List<Str>)> = [
  (:canals, ["canal,fed_by,capacity", "A,,1", "B,,2", "C,A,3"]),
  (:canals, ["no,canal,fed_by,capacity,notes", "1,A,,1,old", ",,,,", "2,B,,2,"]),
  (:canals, [",,,", ",,,", "canal,fed_by,capacity,notes", "A,,1,"]),
  (:farms, ["farm,canal,entitlement,priority_date", "A,Main,1,1901-01-01", "B,Main,2,1902-01-01"]),
  (
    :farms,
    [
      "farm,canal,entitlement,priority_date,notes",
      "A,Main,1,1901-01-01,old",
      "B,Main,2,1902-01-01,",
      "C,Main,3,1903-01-01,",
    ],
  ),
  (
    :day,
    [
      "canal,farm,priority_date,today_cfs",
      "Main Canal,,,8",
      "Highline Canal,,,1",
      "Mesa Lateral,O'Leary Hay,1902-05-31,2",
    ],
  ),
]

test "no line is left out in silence, wherever two quote marks are" {
  (sheet, table) = each(full_tables)
  lines = table.first_items(each(2..=4))
  ending = each("\n", "\r\n", "\r")
  (first, second) = (each(Mark.ditto, Mark.opening), each(Mark.ditto, Mark.closing))
  for end in 0..u8(lines.sum(line => line.count(",") + 1)) {
    for start in 0..end {
      expect is_refused_or_whole(sheet, lines, ending, [(start, first), (end, second)])
    }
  }
}

test "no line is left out in silence, however many quote marks there are" (marks: [(u8, Mark)]) {
  for (sheet, table) in full_tables {
    for size in 2..=table.size {
      expect is_refused_or_whole(sheet, table[..size], "\n", marks)
    }
  }
}

test "a header that has swallowed a row isn't taken for the header of a wider file" {
  header = "farm,canal,entitlement,priority_date,\"\n"
  rows = each(
    "\",Main,4,1880-01-01,\n",
    "\"\", too\",Main,4,1880-01-01,old\n",
    "Ash,Main,4,1880-01-01,\",,,,,\"\nBirch,Main,4,1890-01-01,\"\n",
    "\",Main,4,1880-01-01,\"Ann, Bo, Cy, Di, Ed\"\n\n,,\n",
    "\",Main,4,1880-01-01,\nBirch,Main,4,1890-01-01,\n",
    "\",Main,4,1880-01-01,\nBirch,Main,4,1890-01-01,\"\n\",Main,4,1900-01-01,\n",
  )

  expect problem_in_files(main_canal, header + rows) == "farms 1: {joined}"
}

test "a heading of two lines loads, whether or not any row is on one line" {
  farms = each(
    "farm,canal,entitlement,priority_date,\"Office\nnotes\"\n",
    "\"Office\nnotes\",farm,canal,entitlement,priority_date\n",
    "farm,canal,entitlement,priority_date,\"Acres\nsown\",crop,phone,mail,address\n"
      + "\"Lee, Ann\",Main,4,1880-01-01,40,hay,,,\"1 Elm Road, Alder\"\n",
    "farm,canal,\"Office\nnotes\",entitlement,priority_date\nAsh,Main,\"Call\nAnn\",4,1880-01-01\n",
    "farm,canal,entitlement,priority_date,\"Postal\naddress\",acres,crop,phone,fax,mail\n"
      + "Ash,Main,4,1880-01-01,\"1 Elm Road\nAlder\",40,hay,,,\n",
    "farm,canal,entitlement,priority_date,\"Acres\nsown\",crop,phone,mail,address\n"
      + "Ash,Main,4,1880-01-01,40,hay,,,\"1 Elm Road\nAlder\"\n",
  )

  expect problem_in_files(main_canal, farms) == "none"
}

test "a note or a heading is refused just when it spans lines with the commas of two rows" {
  width = each(4..=8)
  (line, column) = (each(1..=3), each(0..width))
  line_break = each("", "\n", "\r\n", "\n\n")
  for commas in 0..=width {
    var rows: List<List<Text>> = [["canal", "fed_by", "capacity"], ["A", "", "1"], ["B", "A", "2"]]
    for edit row in rows {
      row.grow_to(width - 1, "other")
      row.insert(column, "note")
    }

    rows[line - 1][column] = "\"Call{", Ann".repeat(commas)}{line_break} first\""
    canals = rows.map(row => row.join(",")).join("\n")
    if line_break == "" or commas < width - 1 {
      expect read(canals, farms_header).canals.map(canal => canal.name) == ["A", "B"]
    } else {
      expect problem_in_files(canals, farms_header) == "canals {line}: {joined}"
    }
  }
}
