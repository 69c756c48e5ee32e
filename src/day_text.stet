// The text of a day file, which has a row for each of today's limits and orders.
import csv
import time
import ./district { District }
import ./district_files { RightKey, canal_positions, find_canal, right_key }
import ./flow
import ./sheets { Row, Sheet, Table }

// Returns the district with the limits and orders that a day file gives.
pub fn read(take district: District, text: Str) -> District {
  canals = canal_positions(district.canals)
  var rights = Map<RightKey, Size>()
  for at, farm in district.farms {
    rights[right_key(farm.name, farm.canal, farm.right.priority)] = at
  }

  var limit_lines = Map<Size, Size>(), order_lines = Map<Size, Size>()
  for row in read_rows(text) {
    canal = find_canal(row, :canal, canals)
    if row.cell(:farm).is_empty() and row.cell(:priority_date).is_empty() {
      row.expect_first(canal, edit limit_lines, first => {
        "this canal already has a limit, on line {first}"
      })

      district.set_limit(canal, row.flow(:today_cfs, :up_to(district.canals[canal].capacity)))
    } else {
      farm = rights.get(right_key(row.name(:farm), canal, row.date(:priority_date).day_number()))
        else fail row.error("\"{row.cell(:farm)}\" has no right of this date on this canal")

      row.expect_first(farm, edit order_lines, first => {
        "this right already has an order, on line {first}"
      })

      entitlement = district.farms[farm].right.entitlement
      district.set_order(farm, row.flow(:today_cfs, :up_to(entitlement)))
    }
  }

  district
}

fn read_rows(text: Str) -> List<Row> {
  table = Table.open(:day, text)

  // Saving would wipe out any other column. This also refuses the district's own files.
  if table.has_other_columns() {
    fail table.header_error("a day file has only the columns {Sheet.day.headings().join(", ")}")
  }

  table.rows()
}

// Returns a day file with the district's limits and orders.
pub fn write(district: District) -> Text {
  var text = "{Sheet.day.headings().join(",")}\n"
  for at in district.limited_canals() {
    add_row(edit text, [district.canals[at].name, "", "", flow.text(district.limits[at])])
  }

  for at in district.farms_with_orders() {
    farm = district.farms[at]
    canal = district.canals[farm.canal]
    date = time.Date.from_day_number(farm.right.priority)
    add_row(edit text, [canal.name, farm.name, "{date}", flow.text(district.orders[at])])
  }

  text
}

fn add_row(edit text: Text, cells: [Text]) {
  csv.add_exact_row(edit text, cells, ',', line_ending: :lf)
}
