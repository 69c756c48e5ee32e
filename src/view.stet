// What the screen shows, and what each key does.
import unicode
import extra/term_ui as ui
import extra/tui { Run, Style }
import ./allocation { Allocation }
import ./app { App, Page, Prompt }
import ./details
import ./district { District, route_up }
import ./figure { Figure }
import ./flow
import ./listing
import ./wording

const bold = Style { bold: true }
const longest_routed_name = 70

// This runs again after every key, so it changes the state only inside a handler.
pub fn show(edit app: App) {
  if app.has_supply { current_page(edit app) }
  if app.prompt?.figure is some(figure) { prompt_dialog(edit app, figure) }
}

fn current_page(edit app: App) {
  header(app.allocation)

  // A farm's page needs this row for the second line of its help.
  if app.place.page is not :farm(_) { ui.separator() }
  heading(edit app)

  // The list only gets the rows that are left, so that nothing that's read out is cut.
  ui.with_size((_, _) => item_list(edit app))
  if app.place.page is not :farm(_) { selection_details(app) }
  shortcuts(edit app)
  if app.place.page is :search(_) { help_while_typing("open") } else { ui.key_help() }
}

// A text field takes Enter for itself, so `key_help` leaves that key out.
fn help_while_typing(enter_help: Str) {
  ui.row(gap: 2, () => {
    ui.styled_text([Run { text: "enter " }, Run { text: enter_help, style: ui.theme().muted }])
    ui.key_help()
  })
}

fn header(allocation: Allocation) {
  banner = Style { reverse: true, bold: true }
  ui.row(padding: (1, 0), style: banner, () => {
    ui.label("Whose Water Today", style: banner, width: :fill)
    ui.label("Supply {flow.text(allocation.supply)} cfs", style: banner)
  })

  ui.column(padding: (1, 0), () => ui.text(wording.tally(allocation, :supply)))
}

fn heading(edit app: App) {
  district = app.allocation.district
  match app.place.page {
    :outlets(:supply) => {
      if app.missing_day is some(path) {
        notice = "The day file {path.display()} wasn't found, so there are no orders or limits."
        ui.text(notice, style: ui.theme().error)
      }

      ui.label("Supply", style: bold)
    }
    :outlets(:canal(canal)) => route_to(district, canal)
    :farm(farm) => {
      canal = district.farms[farm].canal

      // With a name this long, the panel needs the row, and the route would only repeat that name.
      if unicode.display_width(district.canals[canal].name) <= longest_routed_name {
        route_to(district, canal)
      }

      details.show_farm(app.allocation, farm)
      ui.text(wording.place_in_line(app.allocation, farm), style: bold)
    }
    :search(query) => search_field(edit app, query)
    :limits_and_orders => ui.label("Today's limits and orders", style: bold)
    :changes => {
      change = app.last_change else return ui.label("Whose water changed", style: bold)
      ui.text(wording.last_entry(change.figure, change.before, app.allocation), style: bold)
    }
  }
}

fn search_field(edit app: App, query: Str) {
  var typed: Text = query
  ui.row(gap: 1, () => {
    ui.label("Find a farm:", style: bold)
    is_entered = ui.text_input("query", edit typed, placeholder: "any part of its name")
    if typed != query { app.set_query(typed) }
    if is_entered { app.open_selection() }
  })
}

// If the route is too long for the screen, its end is what's kept.
fn route_to(district: District, canal: Size) {
  names = route_up(district.canals, canal).reversed().map(at => district.canals[at].name)
  ui.with_size(height: :fixed(1), (columns, _) => {
    ui.label(unicode.truncate_start("Supply › {names.join(" › ")}", columns), style: bold)
  })
}

fn item_list(edit app: App) {
  items = app.items()
  if items.is_empty() {
    notice = empty_notice(app.place.page, app.last_change is not none)
    ui.label("  {notice}", style: ui.theme().muted)
    return ui.spacer()
  }

  selected = app.place.selected
  if app.place.page is :changes and app.last_change is some(change) {
    app.select(listing.show_changes(change.before, app.allocation, items, selected))
  } else {
    app.select(listing.show(app.allocation, items, selected))
  }
}

table empty_notice(page: Page, has_change: Bool) -> Str {
  :outlets(_)        | _     => "Nothing draws from here."
  :farm(_)           | _     => "It's first in line."
  :search(_)         | _     => "No farm has that name."
  :limits_and_orders | _     => "There are no limits or orders today."
  :changes           | true  => "Nobody's water changed."
  :changes           | false => "Nothing has been entered since the first supply."
}

fn selection_details(app: App) {
  item = app.selection() else return
  match item {
    :canal(canal) => details.show_canal(app.allocation, canal)
    :farm(farm) => details.show_farm(app.allocation, farm)
  }
}

fn shortcuts(edit app: App) {
  if ui.is_pressed(:enter, help: "open") or ui.is_pressed(:right) { app.open_selection() }
  if app.can_go_back() and (ui.is_pressed(:escape, help: "back") or ui.is_pressed(:left)) {
    app.go_back()
  }

  // While she's typing a name, letters aren't shortcuts.
  if app.place.page is :search(_) { return }
  if ui.is_pressed(:char('/'), help: "find") { app.start_search() }
  if ui.is_pressed(:char('s'), help: "supply") { app.prompt = Prompt { figure: :supply } }
  if app.figure_at_hand() is some(figure) and ui.is_pressed(:char('o'), help: figure.name) {
    app.prompt = Prompt { figure }
  }

  if ui.is_pressed(:char('t'), help: "today") { app.open(:limits_and_orders) }
  if ui.is_pressed(:char('w'), help: "changes") { app.open(:changes) }
  if ui.is_pressed(:char('q'), help: "quit") { ui.quit() }

  // This comes last, since the other keys fill a line of the help at 80 columns.
  if app.place.page is :farm(farm) and ui.is_pressed(:char('g'), help: "go to its gate") {
    app.go_to_gate(farm)
  }
}

fn prompt_dialog(edit app: App, figure: Figure) {
  question = wording.question(app.allocation, figure, app.has_supply)
  ui.dialog("prompt", question.title, () => {
    edit prompt = app.prompt else return
    if question.subject is some(subject) { ui.text(subject, style: bold) }
    for sentence in question.sentences { ui.text(sentence) }

    is_entered = ui.text_input("amount", edit prompt.typed, placeholder: question.placeholder)
    if prompt.refusal is some(refusal) {
      ui.text(wording.complaint(app.allocation.district, figure, refusal), style: ui.theme().error)
    }

    if is_entered { app.answer_prompt() }

    if ui.is_pressed(:escape, help: if app.has_supply { "cancel" } else { "quit" }) {
      if app.has_supply { app.prompt = none } else { ui.quit() }
    }

    help_while_typing("accept")
  })
}
