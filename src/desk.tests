// A clerk's desk for tests. It runs the view with no terminal, types keys, and reads the screen.
import extra/term_ui as ui
import extra/tui
import ./app { App }
import ./day_file { DayFile }
import ./district { District }
import ./district_files
import ./flow { Flow }
import ./samples { sample_canals, sample_farms }
import ./view

pub const enter = "\r"
pub const escape = "\x1b"
pub const down = "\x1b[B"
pub const page_down = "\x1b[6~"
pub const right = "\x1b[C"
pub const left = "\x1b[D"

// From the first page, these select a canal.
pub const to_highline: Text = enter
pub const to_willow: Text = enter + down + enter

// On a screen this wide, no sentence wraps.
pub const wide_screen: (Size, Size) = (160, 26)

pub data Desk { app: App, session: ui.Session }

// Starts from the files, as the program does.
pub fn Desk.new(
  canals: Str = sample_canals,
  farms: Str = sample_farms,
  supply: Flow? = 40_00,
  day: Path? = none,
) -> Desk {
  district = district_files.read(canals, farms)
  path = day else return Desk.of(district, supply)
  (file, loaded) = day_file.load(path, district)
  Desk.of(loaded, supply, day: file)
}

// Starts from a district that's already built.
pub fn Desk.of(
  take district: District,
  supply: Flow?,
  screen_size: (Size, Size) = (80, 24),
  take day: DayFile? = none,
) -> Desk {
  Desk { app: App.new(district, supply, day), session: ui.Session.new(screen_size) }
}

pub fn Desk.render(edit self) -> tui.Frame {
  @session.render((edit provider) => with ui.View = edit provider { view.show(edit @app) })
}

// Returns the text on the screen after these keys.
pub fn Desk.press(edit self, keys: Str) -> Text {
  @session.send_keys(keys, uses_alt: false)
  @render().text()
}

// Finds a farm, and returns its page with the lines joined.
pub fn Desk.page_of(edit self, name: Str) -> Text { unwrapped(@press("/{name}" + enter)) }

// Enters an order for the oldest right with this name, and returns its page.
pub fn Desk.order(edit self, name: Str, typed: Str) -> Text {
  unwrapped(@press("/{name}" + enter + "o{typed}" + enter))
}

// Returns the names of the farms that a search lists.
pub fn Desk.found(edit self, typed: Str) -> List<Text> {
  _ = @press("/{typed}")
  farms = @app.allocation.district.farms
  names = @app.items().map(item => {
    :farm(at) = item else panic("a search only lists farms")
    farms[at].name
  })

  _ = @press(escape)
  names
}

// Returns the selected row, with one space between its words.
pub fn Desk.selected(edit self) -> Text {
  ui.highlighted_text(@render()).lines().last()?.words().list().join(" ") else ""
}

// Returns the page's rows, by moving down them from the selected one.
pub fn Desk.rows(edit self) -> List<Text> {
  var rows = List<Text>()
  for _ in @app.place.selected..@app.items().size {
    rows.push(@selected())
    _ = @press(down)
  }

  rows
}

// Opens the page of changes, and returns its rows.
pub fn Desk.changes(edit self) -> List<Text> {
  _ = @press("w")
  @rows()
}

// Returns the lines inside the open box, which is 50 columns wide, without the page behind it.
pub fn Desk.box(edit self) -> List<Text> {
  lines =
    @press("").lines().map(line => line.pad_end(80).char_list()[15..65].map(c => "{c}").join(""))
  top = lines.find_where(line => line.starts_with("╭ Today's")) else panic("no box is open")
  var inside = List<Text>()
  for line in lines[top + 1..] {
    if line.starts_with("╰") { break }
    inside.push(line.replace("│", "").trim())
  }

  inside
}

// Joins the screen's lines, so that a sentence can be found wherever it wraps.
pub fn unwrapped(screen: Str) -> Text { screen.replace("│", " ").words().list().join(" ") }

// Returns what a panel says about a topic.
pub fn fact(screen: Str, topic: Str) -> Text? {
  rest = try screen.cut_text("│ {topic}").1
  rest.cut_text("│").0.trim()
}
