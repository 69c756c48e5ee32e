// The table of canals and farms that fills most of each page.
import unicode
import extra/term_ui as ui
import extra/tui { Color, Style }
import ./allocation { Allocation }
import ./app { Item }
import ./district { District }
import ./flow
import ./shortage { Source }
import ./status { Status }
import ./wording

const gauge_width = 8

// This comes before a figure that's only for today, or a canal that's blamed for such a figure.
const today_mark = "*"

fn columns(district: District) -> List<ui.TableColumn> {
  [
    ui.TableColumn { title: "Name" },
    ui.TableColumn { title: "Priority", width: :fixed(10) },
    ui.TableColumn { title: "  Flow", width: :fit, align: :right },
    ui.TableColumn { title: " Out of", width: :fit, align: :right },
    ui.TableColumn {
      title: if district.has_orders_or_limits() { "* today" } else { "" },
      width: :fixed(gauge_width),
    },
    ui.TableColumn { title: "Status" },
  ]
}

// `most` is a canal's limit or a farm's order, and `is_lowered` if it isn't the usual figure.
data Row {
  name: Text,
  priority: Text,
  flow: Int,
  most: Int,
  is_lowered: Bool,
  status: Text,
  color: Color,
}

// Returns the position that's now selected. The table leaves the focus to the search field.
pub fn show(allocation: Allocation, items: [Item], selected: Size) -> Size {
  headings = columns(allocation.district)
  ui.table_list("items", headings, items.size, selected, takes_focus: false, (at, column) => {
    show_cell(row_for(allocation, items[at]), column)
  })
}

fn show_cell(row: Row, column: Size) {
  match column {
    0 => shortened_label(row.name)
    1 => ui.label(row.priority)
    2 => ui.label(flow.text(row.flow), align: :right)
    3 => ui.label(marked(flow.text(row.most), row.is_lowered), align: :right)
    4 => ui.label(gauge(row.flow, row.most), style: Style { color: :cyan })
    else => shortened_label(row.status, Style { color: row.color })
  }
}

const change_columns = [
  ui.TableColumn { title: "Name" },
  ui.TableColumn { title: "Priority", width: :fixed(10) },
  ui.TableColumn { title: "Canal" },
  ui.TableColumn { title: "Before", width: :fit, align: :right },
  ui.TableColumn { title: "  After", width: :fit, align: :right },
]

// Like `show`, but for farms whose gates have to be reset.
pub fn show_changes(before: Allocation, after: Allocation, items: [Item], selected: Size) -> Size {
  district = after.district
  ui.table_list(
    "changes",
    change_columns,
    items.size,
    selected,
    takes_focus: false,
    (at, column) => {
      :farm(farm) = items[at] else panic("only farms get water")
      match column {
        0 => shortened_label("  {district.farms[farm].name}")
        1 => ui.label(wording.priority_date(district.farms[farm]))
        2 => shortened_label(district.canals[district.farms[farm].canal].name)
        3 => ui.label(flow.text(before.today.deliveries[farm]), align: :right)
        else => ui.label(flow.text(after.today.deliveries[farm]), align: :right)
      }
    },
  )
}

fn marked(text: Str, is_for_today: Bool) -> Text {
  if is_for_today { "{today_mark}{text}" } else { text }
}

fn shortened_label(text: Str, style: Style = Style {}) {
  ui.with_size(height: :fixed(1), (width, _) => ui.label(shorten(text, width), style: style))
}

// Long names often differ only at the end, so it's the middle that's left out. The start gets the
// larger part, since it also holds a row's arrow or status.
fn shorten(text: Str, width: Size) -> Text {
  // A label would widen tabs and other control characters after they'd been measured.
  var plain = ""
  for char in text.chars {
    match char {
      '\t' => plain.push(' ')
      '\0'..='\x1f' | '\x7f'..='\u{9f}' | '\u{2028}' | '\u{2029}' => plain.push('?')
      else => plain.push_char(char)
    }
  }

  if unicode.display_width(plain) <= width { return plain }
  end = unicode.truncate_start(plain, width * 2 / 5, ellipsis: "")
  unicode.truncate(plain, width - unicode.display_width(end)) + end
}

fn row_for(allocation: Allocation, item: Item) -> Row {
  match item {
    :canal(canal) => canal_row(allocation, canal)
    :farm(farm) => farm_row(allocation, farm)
  }
}

fn canal_row(allocation: Allocation, at: Size) -> Row {
  district = allocation.district
  limit = district.limits[at]
  carried = allocation.today.flows[at]
  (status, color): (Text, Color) = match carried {
    _ if limit == 0 => ("shut", :magenta)
    _ if carried == limit => ("full", :magenta)
    else => ("{flow.text(limit - carried)} to spare", :usual)
  }

  Row {
    name: "▸ {district.canals[at].name}",
    priority: "",
    flow: carried,
    most: limit,
    is_lowered: district.has_limit(at),
    status,
    color,
  }
}

fn farm_row(allocation: Allocation, at: Size) -> Row {
  farm = allocation.district.farms[at]
  status = Status.of(allocation, at)
  var label: Text = status.name
  if shortage.cause(allocation, at) is some(source) {
    label.add(": {source_name(allocation.district, source)}")
  }

  Row {
    name: "  {farm.name}",
    priority: wording.priority_date(farm),
    flow: allocation.today.deliveries[at],
    most: allocation.district.orders[at],
    is_lowered: allocation.district.has_order(at),
    status: label,
    color: color_of(status),
  }
}

table color_of(status: Status) -> Color {
  :served => :green
  :short  => :yellow
  :dry    => :red
  :off    => :usual
}

fn source_name(district: District, source: Source) -> Text {
  :canal(canal) = source else return "supply"
  marked(district.canals[canal].name, district.has_limit(canal))
}

// A gauge is empty only if there's no water, and full only if nothing is lacking.
fn gauge(amount: Int, most: Int) -> Text {
  filled = if amount == 0 { 0 } else { max(gauge_width * amount / most, 1) }
  "━".repeat(filled) + "·".repeat(gauge_width - filled)
}

test "a gauge tells a trickle from nothing, and nearly all from all" {
  expect gauge(0, each(0, 900)) == "········" and gauge(1, 900) == "━·······"
  expect gauge(899, 900) == "━━━━━━━·" and gauge(900, 900) == "━━━━━━━━"
}
