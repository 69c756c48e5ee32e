// The panels that explain one canal or one farm.
import extra/term_ui as ui
import extra/tui { Style }
import ./allocation { Allocation }
import ./flow
import ./wording

pub fn show_canal(allocation: Allocation, at: Size) {
  canal = allocation.district.canals[at]
  carried = allocation.today.flows[at]
  ui.panel(canal.name, padding: (1, 0), () => {
    fact("Carries", "{flow.text(carried)} cfs, and its capacity is {flow.text(canal.capacity)}.")
    fact("Below it", wording.tally(allocation, :canal(at)))
  })
}

pub fn show_farm(allocation: Allocation, at: Size) {
  farm = allocation.district.farms[at]
  ui.panel("{farm.name}, right of {wording.priority_date(farm)}", padding: (1, 0), () => {
    fact("Headgate", "On {allocation.district.canals[farm.canal].name}.")
    fact("Gets", wording.share(allocation, at))
    if wording.reason(allocation, at) is some(reason) { fact("Why", reason) }
    if wording.outlook(allocation, at) is some(outlook) { fact("More supply", outlook) }
  })
}

fn fact(topic: Str, sentences: Str) {
  ui.row(() => {
    ui.label(topic, style: Style { bold: true }, width: :fixed(13))
    ui.text(sentences, width: :fill)
  })
}
