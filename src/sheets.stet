// Reads the rows of a CSV file, and refuses one in which quote marks may have hidden a row.
import csv
import time
import unicode
import ./flow { Flow }

pub type Sheet = canals | farms | day
pub data SheetError { sheet: Sheet, line: Size, message: Text }

// Below the header, `cells` has the columns that were asked for, in that order, each on one line
// and without the spaces around it.
pub data Row { sheet: Sheet, line: Size, cells: List<Text> }

const line_breaks = ascii_set("\r\n")
pub const day_columns: List<Str> = ["canal", "farm", "priority_date", "today_cfs"]

pub fn read_rows(sheet: Sheet, text: Str, columns: [Str]) -> List<Row> {
  var rows = List<Row>()
  {
    var reader = csv.reader(text, ',')
    written = read_header(sheet, edit reader)
    if spans_lines(written.cells) and each_line_could_be_a_row(text, columns.size) {
      fail joined_rows(sheet, written.line)
    }

    headings = written.cells.map(cell => unicode.trim(cell).lower_ascii().replace(" ", "_"))
    header = Row { ..written, cells: headings }
    var positions = List<Size>()
    for column in columns { positions.push(header.find_column(column)) }

    // Saving would wipe out any other column. This also refuses the district's own files.
    if sheet is :day and header.cells.size > columns.size {
      fail header.error("a day file has only the columns {columns.join(", ")}")
    }

    while reader.next() {
      if may_be_joined(reader.row, header.cells.size) { fail joined_rows(sheet, reader.line) }
      if is_blank(reader.row) { continue }
      if reader.row.size != header.cells.size {
        fail csv.ParseError { line: reader.line, kind: :wrong_cell_count }
      }

      cells: List<Text> = positions.map(at => on_one_line(unicode.trim(reader.row[at])))
      rows.push(Row { sheet, line: reader.line, cells })
    }
  } catch csv.ParseError(problem) {
    fail SheetError { sheet, line: problem.line, message: "{problem.kind.message()}" }
  }

  rows
}

// Puts a space for each line break, which leaves a name the same. A name of several lines would
// crowd the screen, and could get its row in the day file refused for its commas.
fn on_one_line(cell: Str) -> Text {
  var line = "", previous = ' '
  for char in cell.chars {
    match char {
      '\n' if previous == '\r' => {}
      '\n' | '\r' | '\x0b' | '\x0c' | '\u{85}' | '\u{2028}' | '\u{2029}' => line.push(' ')
      else => line.push_char(char)
    }

    previous = char
  }

  line
}

// Returns the first row that isn't blank, as it's written.
fn read_header(sheet: Sheet, edit reader: csv.Reader) -> Row {
  // No row can be checked until the header has said how many columns there are.
  var unchecked = List<Row>()
  while reader.next() {
    row = Row { sheet, line: reader.line, cells: reader.row }
    unchecked.push(row)
    if is_blank(row.cells) { continue }
    if unchecked.first_where(seen => may_be_joined(seen.cells, row.cells.size)) is some(suspect) {
      fail joined_rows(sheet, suspect.line)
    }

    return row
  }

  fail SheetError { sheet, line: 1, message: "there's no header row" }
}

// Spreadsheets save an empty row as a row of commas.
fn is_blank(cells: [Text]) -> Bool { cells.all(cell => unicode.trim(cell).is_empty()) }

fn spans_lines(cells: [Text]) -> Bool { cells.any(cell => cell.find_in(line_breaks) is not none) }

// To CSV, all that's between two ditto marks is one cell. Only the commas of the rows that it has
// swallowed tell it from a note of two lines.
fn may_be_joined(cells: [Text], column_count: Size) -> Bool {
  spans_lines(cells) and cells.join(",").count(",") >= 2 * (column_count - 1)
}

// A header that's joined to a row can gain that row's cells, and then `may_be_joined` counts too
// many columns. So this counts them without the header, as the most cells that are on any one line.
fn each_line_could_be_a_row(text: Str, min_columns: Size) -> Bool {
  lines = text.split_in(line_breaks).list()
  var column_count: Int = min_columns
  for line in lines { column_count = max(column_count, count_cells(line)) }

  lines.all(line => {
    parts: List<Text> = line.split(',').map(part => copy part)
    parts.size >= column_count or is_blank(parts)
  })
}

// Reads the line by itself. If it isn't CSV, all that's between its first and last quote marks may
// be a single cell, and is counted as one. Counting too many could let a joined header through.
fn count_cells(line: Str) -> Int {
  (csv.rows(line, ',').sum(row => row.size)) catch csv.ParseError(_) {
    (before, _) = line.cut('"')
    (_, after) = line.cut_last('"')
    before.count(",") + (after else "").count(",") + 1
  }
}

fn joined_rows(sheet: Sheet, line: Size) -> SheetError {
  SheetError { sheet, line, message: "a quote mark may have joined several rows into this one" }
}

pub fn Row.error(self, take message: Text) -> SheetError {
  SheetError { sheet: @sheet, line: @line, message }
}

fn Row.find_column(self, heading: Str) -> Size {
  if @cells.count(cell => cell == heading) > 1 { fail @error("two columns are called {heading}") }
  @cells.find_where(cell => cell == heading) else fail @error("there's no column called {heading}")
}

pub fn Row.name(self, column: Size) -> Str {
  if @cells[column].is_empty() { fail @error("the name is blank") }
  @cells[column]
}

pub fn Row.flow(self, column: Size) -> Flow {
  flow.read(@cells[column]) else fail @error("\"{@cells[column]}\" isn't {flow.format}")
}

pub fn Row.flow_up_to(self, column: Size, most: Flow) -> Flow {
  if flow.read(@cells[column]) is some(amount) and amount <= most { return amount }
  fail @error("\"{@cells[column]}\" isn't {flow.format_up_to(most)}")
}

// `lines` has the line of each canal or right that has had a row so far.
pub fn Row.expect_first(self, complaint: Str, subject: Size, edit lines: Map<Size, Size>) {
  if lines.get(subject) is some(first) { fail @error("{complaint}, on line {first}") }
  lines[subject] = @line
}

pub fn Row.date(self, column: Size) -> time.Date {
  text = @cells[column]
  time.Date.parse(text) else fail @error("\"{text}\" isn't a date such as 1902-05-31")
}
