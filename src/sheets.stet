// Reads the rows of a CSV file, and refuses one in which quote marks may have hidden a row.
import csv
import time
import unicode
import ./flow { Flow, Range }

// A column's name is its heading.
pub type Column = canal | fed_by | capacity | farm | entitlement | priority_date | today_cfs

// Each file has to have these columns, in any order.
pub table Sheet | columns: [Column] {
  canals        | [:canal, :fed_by, :capacity]
  farms         | [:farm, :canal, :entitlement, :priority_date]
  day           | [:canal, :farm, :priority_date, :today_cfs]
}

pub fn Sheet.headings(self) -> List<Str> { @columns.map(column => column.name) }

pub data SheetError { sheet: Sheet, line: Size, message: Text }

// A file whose header has been read and accepted.
pub type Table {
  sheet: Sheet,
  reader: csv.Reader,
  header: WrittenRow,
  // Where each of the sheet's columns is in a row as it's written.
  positions: List<Size>,
}

// A row with all of its cells, just as the file has them.
data WrittenRow { line: Size, cells: List<Text> }

// A row below the header. It has a cell for each of its sheet's columns, on one line and without
// the spaces around it.
pub type Row { sheet: Sheet, line: Size, cells: List<Text> }

const line_breaks = ascii_set("\r\n")

pub fn read_rows(sheet: Sheet, text: Str) -> List<Row> { Table.open(sheet, text).rows() }

pub fn Table.open(sheet: Sheet, text: Str) -> Table {
  var reader = csv.reader(text, ',')
  header = read_header(sheet, edit reader)
  if spans_lines(header.cells) and each_line_could_be_a_row(text, sheet.columns.size) {
    fail joined_rows(sheet, header.line)
  }

  positions = find_columns(sheet, header)
  Table { sheet, reader, header, positions }
}

pub fn Table.has_other_columns(self) -> Bool { @header.cells.size > @sheet.columns.size }

pub fn Table.header_error(self, take message: Text) -> SheetError {
  SheetError { sheet: @sheet, line: @header.line, message }
}

// Reads the rest of the file, and leaves out its blank rows.
pub fn Table.rows(take self) -> List<Row> {
  var rows = List<Row>()
  while next_row(@sheet, edit @reader) {
    line = @reader.line
    written = @reader.row
    if may_be_joined(written, @header.cells.size) { fail joined_rows(@sheet, line) }
    if is_blank(written) { continue }
    if written.size != @header.cells.size {
      fail not_csv(@sheet, csv.ParseError { line, kind: :wrong_cell_count })
    }

    cells: List<Text> = @positions.map(at => on_one_line(unicode.trim(written[at])))
    rows.push(Row { sheet: @sheet, line, cells })
  }

  rows
}

// Returns false at the end of the file.
fn next_row(sheet: Sheet, edit reader: csv.Reader) -> Bool {
  reader.next() catch problem { fail not_csv(sheet, problem) }
}

fn not_csv(sheet: Sheet, problem: csv.ParseError) -> SheetError {
  SheetError { sheet, line: problem.line, message: "{problem.kind.message()}" }
}

// Returns the first row that isn't blank.
fn read_header(sheet: Sheet, edit reader: csv.Reader) -> WrittenRow {
  // No row can be checked until the header has said how many columns there are.
  var unchecked = List<WrittenRow>()
  while next_row(sheet, edit reader) {
    row = WrittenRow { line: reader.line, cells: reader.row }
    unchecked.push(row)
    if is_blank(row.cells) { continue }
    if unchecked.first_where(seen => may_be_joined(seen.cells, row.cells.size)) is some(suspect) {
      fail joined_rows(sheet, suspect.line)
    }

    return row
  }

  fail SheetError { sheet, line: 1, message: "there's no header row" }
}

fn find_columns(sheet: Sheet, header: WrittenRow) -> List<Size> {
  headings = header.cells.map(cell => unicode.trim(cell).lower_ascii().replace(" ", "_"))
  var positions = List<Size>()
  for column in sheet.columns {
    if headings.count(heading => heading == column.name) > 1 {
      fail SheetError { sheet, line: header.line, message: "two columns are called {column.name}" }
    }

    position = headings.find_where(heading => heading == column.name) else fail SheetError {
      sheet,
      line: header.line,
      message: "there's no column called {column.name}",
    }

    positions.push(position)
  }

  positions
}

// Puts a space for each line break, which leaves a name the same. A name of several lines would
// crowd the screen, and could get its row in the day file refused for its commas.
fn on_one_line(cell: Str) -> Text {
  var line = "", previous = ' '
  for char in cell.chars {
    match char {
      '\n' if previous == '\r' => {}
      '\n' | '\r' | '\x0b' | '\x0c' | '\u{85}' | '\u{2028}' | '\u{2029}' => line.push(' ')
      else => line.push_char(char)
    }

    previous = char
  }

  line
}

// Spreadsheets save an empty row as a row of commas.
fn is_blank(cells: [Text]) -> Bool { cells.all(cell => unicode.trim(cell).is_empty()) }

fn spans_lines(cells: [Text]) -> Bool { cells.any(cell => cell.find_in(line_breaks) is not none) }

// To CSV, all that's between two ditto marks is one cell. Only the commas of the rows that it has
// swallowed tell it from a note of two lines.
fn may_be_joined(cells: [Text], column_count: Size) -> Bool {
  spans_lines(cells) and cells.join(",").count(",") >= 2 * (column_count - 1)
}

// A header that's joined to a row can gain that row's cells, and then `may_be_joined` counts too
// many columns. So this counts them without the header, as the most cells that are on any one line.
fn each_line_could_be_a_row(text: Str, min_columns: Size) -> Bool {
  lines = text.split_in(line_breaks).list()
  var column_count: Int = min_columns
  for line in lines { column_count = max(column_count, count_cells(line)) }

  lines.all(line => {
    parts: List<Text> = line.split(',').map(part => copy part)
    parts.size >= column_count or is_blank(parts)
  })
}

// Reads the line by itself. If it isn't CSV, all that's between its first and last quote marks may
// be a single cell, and is counted as one. Counting too many could let a joined header through.
fn count_cells(line: Str) -> Int {
  (csv.rows(line, ',').sum(row => row.size)) catch csv.ParseError(_) {
    (before, _) = line.cut('"')
    (_, after) = line.cut_last('"')
    before.count(",") + (after else "").count(",") + 1
  }
}

fn joined_rows(sheet: Sheet, line: Size) -> SheetError {
  SheetError { sheet, line, message: "a quote mark may have joined several rows into this one" }
}

pub fn Row.error(self, take message: Text) -> SheetError {
  SheetError { sheet: @sheet, line: @line, message }
}

pub fn Row.cell(self, column: Column) -> Str {
  @cells[@sheet.columns.find(column) else panic("this sheet has no such column")]
}

pub fn Row.name(self, column: Column) -> Str {
  if @cell(column).is_empty() { fail @error("the name is blank") }
  @cell(column)
}

pub fn Row.flow(self, column: Column, range: Range = :any_flow) -> Flow {
  text = @cell(column)
  range.read(text) else fail @error("\"{text}\" isn't {range.description()}")
}

pub fn Row.date(self, column: Column) -> time.Date {
  text = @cell(column)
  time.Date.parse(text) else fail @error("\"{text}\" isn't a date such as 1902-05-31")
}

// Refuses a second row for one canal or right. `lines` has the line of each that has had a row so
// far, and `complaint` is given the line of the first.
pub fn Row.expect_first<K: Key>(
  self,
  take subject: K,
  edit lines: Map<K, Size>,
  complaint: fn(Size) -> Text,
) {
  if lines.get(subject) is some(first) { fail @error(complaint(first)) }
  lines.put(subject, @line)
}
