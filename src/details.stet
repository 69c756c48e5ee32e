// The panels that explain one canal or one farm.
import unicode
import extra/term_ui as ui
import extra/tui { Style }
import ./allocation { Allocation }
import ./wording

// A corner and a space on each side of a panel's title.
const title_margins = 4

pub fn show_canal(allocation: Allocation, at: Size) {
  panel(allocation.district.canals[at].name, () => {
    fact("Carries", wording.load(allocation, at))
    fact("Below it", wording.tally(allocation, :canal(at)))
  })
}

pub fn show_farm(allocation: Allocation, at: Size) {
  farm = allocation.district.farms[at]
  panel(wording.title(allocation.district, at), () => {
    fact("Headgate", "On {allocation.district.canals[farm.canal].name}.")
    fact("Gets", wording.share(allocation, at))
    if wording.reason(allocation, at) is some(reason) { fact("Why", reason) }
    if wording.outlook(allocation, at) is some(outlook) { fact("More supply", outlook) }
  })
}

// A title that's too long for the border is wrapped inside the panel, so that none of it is lost.
fn panel(title: Str, children: fn()) {
  ui.with_size(height: :fit, (columns, _) => {
    fits = unicode.display_width(title) <= columns - title_margins
    ui.panel(if fits { title } else { "" }, padding: (1, 0), () => {
      if not fits { ui.text(title, style: Style { bold: true }) }
      children()
    })
  })
}

fn fact(topic: Str, sentences: Str) {
  ui.row(() => {
    ui.label(topic, style: Style { bold: true }, width: :fixed(13))
    ui.text(sentences, width: :fill)
  })
}
