// Reads a district from two CSV files, one of canals and one of farms. A third, the day file,
// keeps today's limits and orders.
import csv
import time
import unicode
import ./district { Canal, District, Farm }
import ./flow { Flow }
import ./names { name_key }
import ./rationing { Right }

pub type Sheet = canals | farms | day
pub data SheetError { sheet: Sheet, line: Size, message: Text }

// Below the header, `cells` has the columns that were asked for, in that order, each on one line
// and without the spaces around it.
data Row { sheet: Sheet, line: Size, cells: List<Text> }

const line_breaks = ascii_set("\r\n")
const day_columns: List<Str> = ["canal", "farm", "priority_date", "today_cfs"]

pub fn read(canals_csv: Str, farms_csv: Str) -> District {
  canals = read_canals(canals_csv)
  District.new(canals, read_farms(farms_csv, canals))
}

fn read_canals(text: Str) -> List<Canal> {
  rows = read_rows(:canals, text, ["canal", "fed_by", "capacity"])
  var positions = Map<Text, Size>()
  for at, row in rows {
    key = name_key(row.name(0))
    if positions.get(key) is some(first) {
      fail row.error("the canal \"{row.cells[0]}\" is already on line {rows[first].line}")
    }

    positions[key] = at
  }

  var canals = List<Canal>()
  for row in rows {
    feeder: Size? = if row.cells[1].is_empty() { none } else { row.canal(1, positions) }
    canals.push(Canal { name: row.cells[0], feeder, capacity: row.flow(2) })
  }

  feeders_first(canals, rows)
}

// Reorders the canals so that each comes after its feeder. Branches of one canal keep their order.
fn feeders_first(canals: [Canal], rows: [Row]) -> List<Canal> {
  var branches = List.filled(canals.size, List<Size>()), order = List<Size>()
  for at, canal in canals {
    if canal.feeder is some(feeder) { branches[feeder].push(at) } else { order.push(at) }
  }

  var new_positions = List<Size?>.filled(canals.size, none), ordered = List<Canal>()
  while order.get(ordered.size) is some(at) {
    canal = canals[at]
    feeder = if canal.feeder is some(above) { new_positions[above] } else { none }
    new_positions[at] = ordered.size
    ordered.push(Canal { ..canal, feeder })
    order.extend(branches[at])
  }

  if new_positions.find_where(position => position is none) is some(unreached) {
    row = rows[loop_above(canals, unreached)]
    fail row.error("the canal \"{row.cells[0]}\" is in a loop, and never reaches the supply")
  }

  ordered
}

// Returns a canal in the loop that cuts `start` off from the supply.
fn loop_above(canals: [Canal], start: Size) -> Size {
  var seen = Set<Size>(), canal = start
  while seen.add(canal) {
    canal = canals[canal].feeder else panic("a canal with no feeder is never cut off")
  }

  canal
}

fn read_farms(text: Str, canals: [Canal]) -> List<Farm> {
  positions = canal_positions(canals)
  var farms = List<Farm>(), lines = Map<RightKey, Size>()
  for row in read_rows(:farms, text, ["farm", "canal", "entitlement", "priority_date"]) {
    name = row.name(0)
    canal = row.canal(1, positions)
    right = Right { entitlement: row.flow(2), priority: row.date(3).day_number() }

    // A farm may hold several rights, but a row that's pasted twice would double one of them.
    key = right_key(name, canal, right.priority)
    if lines.get(key) is some(first) {
      fail row.error("\"{name}\" already has a right of this date on this canal, on line {first}")
    }

    lines[key] = row.line
    farms.push(Farm { name, canal, right })
  }

  farms
}

// Returns the district with the limits and orders that a day file gives.
pub fn read_day(take district: District, text: Str) -> District {
  canals = canal_positions(district.canals)
  var rights = Map<RightKey, Size>()
  for at, farm in district.farms {
    rights[right_key(farm.name, farm.canal, farm.right.priority)] = at
  }

  var limit_lines = Map<Size, Size>(), order_lines = Map<Size, Size>()
  for row in read_rows(:day, text, day_columns) {
    canal = row.canal(0, canals)
    if row.cells[1].is_empty() and row.cells[2].is_empty() {
      row.expect_first("this canal already has a limit", canal, edit limit_lines)
      district.set_limit(canal, row.flow_up_to(3, district.canals[canal].capacity))
    } else {
      farm = rights.get(right_key(row.name(1), canal, row.date(2).day_number()))
        else fail row.error("\"{row.cells[1]}\" has no right of this date on this canal")

      row.expect_first("this right already has an order", farm, edit order_lines)
      district.set_order(farm, row.flow_up_to(3, district.farms[farm].right.entitlement))
    }
  }

  district
}

// Returns a day file with the district's limits and orders.
pub fn write_day(district: District) -> Text {
  var text = "{day_columns.join(",")}\n"
  for at in district.limited_canals() {
    add_row(edit text, [district.canals[at].name, "", "", flow.text(district.limits[at])])
  }

  for at in district.farms_with_orders() {
    farm = district.farms[at]
    canal = district.canals[farm.canal]
    date = time.Date.from_day_number(farm.right.priority)
    add_row(edit text, [canal.name, farm.name, "{date}", flow.text(district.orders[at])])
  }

  text
}

fn add_row(edit text: Text, cells: [Text]) {
  csv.add_exact_row(edit text, cells, ',', line_ending: :lf)
}

fn canal_positions(canals: [Canal]) -> Map<Text, Size> {
  var positions = Map<Text, Size>()
  for at, canal in canals { positions[name_key(canal.name)] = at }
  positions
}

// What tells one right from another.
type RightKey = (Text, Size, Int)

fn right_key(farm: Str, canal: Size, priority: Int) -> RightKey {
  (name_key(farm), canal, priority)
}

fn read_rows(sheet: Sheet, text: Str, columns: [Str]) -> List<Row> {
  var rows = List<Row>()
  {
    var reader = csv.reader(text, ',')
    written = read_header(sheet, edit reader)
    if spans_lines(written.cells) and each_line_could_be_a_row(text, columns.size) {
      fail joined_rows(sheet, written.line)
    }

    headings = written.cells.map(cell => unicode.trim(cell).lower_ascii().replace(" ", "_"))
    header = Row { ..written, cells: headings }
    var positions = List<Size>()
    for column in columns { positions.push(header.find_column(column)) }

    // Saving would wipe out any other column. This also refuses the district's own files.
    if sheet is :day and header.cells.size > columns.size {
      fail header.error("a day file has only the columns {columns.join(", ")}")
    }

    while reader.next() {
      if may_be_joined(reader.row, header.cells.size) { fail joined_rows(sheet, reader.line) }
      if is_blank(reader.row) { continue }
      if reader.row.size != header.cells.size {
        fail csv.ParseError { line: reader.line, kind: :wrong_cell_count }
      }

      cells: List<Text> = positions.map(at => on_one_line(unicode.trim(reader.row[at])))
      rows.push(Row { sheet, line: reader.line, cells })
    }
  } catch csv.ParseError(problem) {
    fail SheetError { sheet, line: problem.line, message: "{problem.kind.message()}" }
  }

  rows
}

// Puts a space for each line break, which leaves a name the same. A name of several lines would
// crowd the screen, and could get its row in the day file refused for its commas.
fn on_one_line(cell: Str) -> Text {
  var line = "", previous = ' '
  for char in cell.chars {
    match char {
      '\n' if previous == '\r' => {}
      '\n' | '\r' | '\x0b' | '\x0c' | '\u{85}' | '\u{2028}' | '\u{2029}' => line.push(' ')
      else => line.push_char(char)
    }

    previous = char
  }

  line
}

// Returns the first row that isn't blank, as it's written.
fn read_header(sheet: Sheet, edit reader: csv.Reader) -> Row {
  // No row can be checked until the header has said how many columns there are.
  var unchecked = List<Row>()
  while reader.next() {
    row = Row { sheet, line: reader.line, cells: reader.row }
    unchecked.push(row)
    if is_blank(row.cells) { continue }
    if unchecked.first_where(seen => may_be_joined(seen.cells, row.cells.size)) is some(suspect) {
      fail joined_rows(sheet, suspect.line)
    }

    return row
  }

  fail SheetError { sheet, line: 1, message: "there's no header row" }
}

// Spreadsheets save an empty row as a row of commas.
fn is_blank(cells: [Text]) -> Bool { cells.all(cell => unicode.trim(cell).is_empty()) }

fn spans_lines(cells: [Text]) -> Bool { cells.any(cell => cell.find_in(line_breaks) is not none) }

// To CSV, all that's between two ditto marks is one cell. Only the commas of the rows that it has
// swallowed tell it from a note of two lines.
fn may_be_joined(cells: [Text], column_count: Size) -> Bool {
  spans_lines(cells) and cells.join(",").count(",") >= 2 * (column_count - 1)
}

// A header that's joined to a row can gain that row's cells, and then `may_be_joined` counts too
// many columns. So this counts them without the header, as the most cells that are on any one line.
fn each_line_could_be_a_row(text: Str, min_columns: Size) -> Bool {
  lines = text.split_in(line_breaks).list()
  var column_count: Int = min_columns
  for line in lines { column_count = max(column_count, count_cells(line)) }

  lines.all(line => {
    parts: List<Text> = line.split(',').map(part => copy part)
    parts.size >= column_count or is_blank(parts)
  })
}

// Reads the line by itself. If it isn't CSV, all that's between its first and last quote marks may
// be a single cell, and is counted as one. Counting too many could let a joined header through.
fn count_cells(line: Str) -> Int {
  (csv.rows(line, ',').sum(row => row.size)) catch csv.ParseError(_) {
    (before, _) = line.cut('"')
    (_, after) = line.cut_last('"')
    before.count(",") + (after else "").count(",") + 1
  }
}

fn joined_rows(sheet: Sheet, line: Size) -> SheetError {
  SheetError { sheet, line, message: "a quote mark may have joined several rows into this one" }
}

fn Row.error(self, take message: Text) -> SheetError {
  SheetError { sheet: @sheet, line: @line, message }
}

fn Row.find_column(self, heading: Str) -> Size {
  if @cells.count(cell => cell == heading) > 1 { fail @error("two columns are called {heading}") }
  @cells.find_where(cell => cell == heading) else fail @error("there's no column called {heading}")
}

fn Row.name(self, column: Size) -> Str {
  if @cells[column].is_empty() { fail @error("the name is blank") }
  @cells[column]
}

fn Row.canal(self, column: Size, positions: Map<Text, Size>) -> Size {
  name = @cells[column]
  positions.get(name_key(name)) else fail @error("there's no canal called \"{name}\"")
}

fn Row.flow(self, column: Size) -> Flow {
  flow.read(@cells[column]) else fail @error("\"{@cells[column]}\" isn't {flow.format}")
}

fn Row.flow_up_to(self, column: Size, most: Flow) -> Flow {
  if flow.read(@cells[column]) is some(amount) and amount <= most { return amount }
  fail @error("\"{@cells[column]}\" isn't {flow.format_up_to(most)}")
}

// `lines` has the line of each canal or right that has had a row so far.
fn Row.expect_first(self, complaint: Str, subject: Size, edit lines: Map<Size, Size>) {
  if lines.get(subject) is some(first) { fail @error("{complaint}, on line {first}") }
  lines[subject] = @line
}

fn Row.date(self, column: Size) -> time.Date {
  text = @cells[column]
  time.Date.parse(text) else fail @error("\"{text}\" isn't a date such as 1902-05-31")
}
