// What the screen shows, and what each key does.
import unicode
import extra/term_ui as ui
import extra/tui { Style }
import ./allocation { Allocation }
import ./app { App }
import ./details
import ./district { District, route_up }
import ./flow
import ./listing
import ./wording

const bold = Style { bold: true }

// This runs again after every key, so it changes the state only inside a handler.
pub fn show(edit app: App) {
  header(app.allocation)
  heading(app)
  entry_list(edit app)
  selection_details(app)
  shortcuts(edit app)
  ui.key_help()
}

fn header(allocation: Allocation) {
  banner = Style { reverse: true, bold: true }
  ui.row(padding: (1, 0), style: banner, () => {
    ui.label("Whose Water Today", style: banner, width: :fill)
    ui.label("Supply {flow.text(allocation.supply)} cfs", style: banner)
  })

  ui.label(" {wording.tally(allocation, :supply)}")
  ui.separator()
}

fn heading(app: App) {
  match app.place.page {
    :outlets(:supply) => ui.label("Supply", style: bold)
    :outlets(:canal(canal)) => ui.with_size(height: :fixed(1), (columns, _) => {
      route = "Supply › {route_text(app.allocation.district, canal)}"
      ui.label(unicode.truncate_start(route, columns), style: bold)
    })
  }
}

fn route_text(district: District, canal: Size) -> Text {
  route_up(district.canals, canal).reversed().map(at => district.canals[at].name).join(" › ")
}

fn entry_list(edit app: App) {
  entries = app.entries()
  if entries.is_empty() {
    ui.label("  Nothing draws from here.", style: ui.theme().muted)
    return ui.spacer()
  }

  app.select(listing.show(app.allocation, entries, app.place.selected))
}

fn selection_details(app: App) {
  entry = app.selection() else return
  match entry {
    :canal(canal) => details.show_canal(app.allocation, canal)
    :farm(farm) => details.show_farm(app.allocation, farm)
  }
}

fn shortcuts(edit app: App) {
  if ui.is_pressed(:enter, help: "open") or ui.is_pressed(:right) { app.open_selection() }
  if app.can_go_back() and (ui.is_pressed(:escape, help: "back") or ui.is_pressed(:left)) {
    app.go_back()
  }

  if ui.is_pressed(:char('q'), help: "quit") { ui.quit() }
}
