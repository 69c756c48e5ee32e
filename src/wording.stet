// What the clerk tells a farmer, in sentences that she can read out over the phone, and what
// she's told herself when she enters a figure.
import time
import ./allocation { Allocation }
import ./district { District, Farm }
import ./figure { Figure, Refusal }
import ./flow
import ./shortage { Source }
import ./status { Status, Tally }

pub fn priority_date(farm: Farm) -> Text { "{time.Date.from_day_number(farm.right.priority)}" }

pub fn right_name(farm: Farm) -> Text { "{farm.name}, right of {priority_date(farm)}" }

// Names a right, with its entitlement if that isn't the figure that it's held to today.
pub fn title(district: District, at: Size) -> Text {
  farm = district.farms[at]
  if not district.has_order(at) { return right_name(farm) }
  "{right_name(farm)}, usually {flow.text(farm.right.entitlement)} cfs"
}

// Sums up the rights that draw on a canal, or on the supply.
pub fn tally(allocation: Allocation, source: Source) -> Text {
  Tally { rights, served, short, dry, off, delivered, owed } = Tally.of(allocation, source)
  water = "{flow.text(delivered)} of {flow.text(owed)} cfs delivered"
  var counts = "{served.with_commas()} served, {short.with_commas()} short, {dry.with_commas()} dry"
  if off > 0 { counts.add(", {off.with_commas()} off") }
  "{rights.with_noun("right", "rights")}: {counts}. {water}."
}

pub fn share(allocation: Allocation, farm: Size) -> Text {
  district = allocation.district
  delivered = allocation.today.deliveries[farm]
  wanted = district.orders[farm]
  if Status.of(allocation, farm) is :off { return "Nothing, since it's off today." }
  whose = if district.has_order(farm) { "today's order of" } else { "its" }
  whole = "{whose} {flow.text(wanted)} cfs"
  if delivered == wanted { return "All of {whole}." }
  if delivered == 0 { return "None of {whole}." }

  // This rounds down, so that a farm that's short is never said to get 100%.
  percent = 100 * delivered / wanted
  fraction = if percent == 0 { "under 1%" } else { "{percent}%" }
  "{flow.text(delivered)} of {whole} ({fraction})."
}

// Says what a canal carries, and how much it could.
pub fn load(allocation: Allocation, canal: Size) -> Text {
  district = allocation.district
  carried = "{flow.text(allocation.today.flows[canal])} cfs"
  capacity = flow.text(district.canals[canal].capacity)
  if not district.has_limit(canal) { return "{carried}, and its capacity is {capacity}." }
  "{carried}, and today's limit is {flow.text(district.limits[canal])}. Its capacity is {capacity}."
}

// Says why a farm is short, or returns none if it gets all that it wants.
pub fn reason(allocation: Allocation, farm: Size) -> Text? {
  source = try shortage.cause(allocation, farm)
  var sentences: List<Text> = [used_up(allocation, source)]
  taken = shortage.takings(allocation, farm, source)
  if shortage.last_served_before(allocation, farm, source) is some(last) {
    sentences.push(taken_by_older(allocation, taken.older, last))
  }

  if taken.same_date > 0 {
    together = taken.same_date + allocation.today.deliveries[farm]
    sentences.push("The rights of its date share {flow.text(together)}.")
  }

  sentences.join(" ")
}

fn used_up(allocation: Allocation, source: Source) -> Text {
  match source {
    :supply if allocation.supply == 0 => "There's no supply today."
    :supply => "The supply of {flow.text(allocation.supply)} cfs is used up."
    :canal(canal) => no_room(allocation.district, canal)
  }
}

fn no_room(district: District, canal: Size) -> Text {
  name = district.canals[canal].name
  match (district.limits[canal], district.has_limit(canal)) {
    (0, false) => "{name} is shut."
    (0, true) => "{name} is shut today."
    (capacity, false) => "{name} is full at {flow.text(capacity)} cfs."
    (limit, true) => "{name} is full at today's limit of {flow.text(limit)} cfs."
  }
}

fn taken_by_older(allocation: Allocation, taken: Int, last: Size) -> Text {
  farm = allocation.district.farms[last]
  holder = "{farm.name} ({priority_date(farm)})"
  if taken == allocation.today.deliveries[last] {
    "The older right of {holder} takes {flow.text(taken)}."
  } else {
    "Older rights take {flow.text(taken)}, ending with {holder}."
  }
}

// Says whether more supply would help a farm, or returns none if it gets all that it wants.
pub fn outlook(allocation: Allocation, farm: Size) -> Text? {
  district = allocation.district
  bottleneck = shortage.bottleneck(allocation, farm)
  gain = shortage.gain(allocation, farm) else {
    canal = try bottleneck
    (name, when) = (district.canals[canal].name, ending_if_limited(district, canal))
    if shortage.cause(allocation, farm) == :supply {
      return "Wouldn't help. Other rights would fill {name} first{when}."
    }

    return "Wouldn't help. No more can get through {name}{when}."
  }

  start = "Would help, from a supply of {flow.text(gain.starts_at)} cfs."
  most = match bottleneck {
    some(canal) => {
      (name, when) = (district.canals[canal].name, ending_if_limited(district, canal))
      "{flow.text(gain.most)}, which is all that {name} has room for{when}"
    }
    none if district.has_order(farm) => "its whole order of {flow.text(gain.most)}"
    none => "its full {flow.text(gain.most)}"
  }

  "{start} At {flow.text(gain.ends_at)} it gets {most}."
}

// Returns the words that end a sentence about a canal, if it's limited.
fn ending_if_limited(district: District, canal: Size) -> Str {
  if district.has_limit(canal) { " at today's limit" } else { "" }
}

pub fn place_in_line(allocation: Allocation, farm: Size) -> Text {
  district = allocation.district
  source = shortage.contested(allocation, farm)
  rivals = shortage.rivals(district, farm, source)
  var counts = rivals.older.size.with_noun("older right", "older rights")
  if not rivals.same_date.is_empty() {
    counts.add(" and {rivals.same_date.size.with_commas()} of the same date")
  }

  :canal(canal) = source else return "Ahead of it in the district: {counts}."
  in_all = shortage.rivals(district, farm, :supply).older.size.with_commas()
  "Ahead of it on {district.canals[canal].name}: {counts} ({in_all} older in the district)."
}

// What the box for a figure says. `subject` is the right or the canal that it's about, and
// `placeholder` is shown in the empty field.
pub data Question {
  title: Text,
  subject: Text? = none,
  sentences: List<Text> = [],
  placeholder: Text,
}

pub fn question(allocation: Allocation, figure: Figure, has_supply: Bool) -> Question {
  district = allocation.district
  title = "Today's {figure.name}, in cfs"
  (now, most) = (figure.now(allocation), figure.range(district).most())
  (subject, usual): (Text, Str) = match figure {
    :supply => {
      placeholder: Text = if has_supply { "now {flow.text(now)}" } else { "such as 42.5" }
      return Question { title, placeholder }
    }
    :order(farm) => (right_name(district.farms[farm]), "entitlement")
    :limit(canal) => (district.canals[canal].name, "capacity")
  }

  sentences: List<Text> = if now == most {
    ["A blank restores its {usual} of {flow.text(most)}."]
  } else {
    [
      "Today's {figure.name} is {flow.text(now)}.",
      "Its {usual} is {flow.text(most)}.",
      "Enter on a blank removes the {figure.name}.",
    ]
  }

  // Enter on a blank removes an order or a limit, so its field mustn't seem to hold a figure.
  Question { title, subject, sentences, placeholder: "" }
}

pub fn complaint(district: District, figure: Figure, refusal: Refusal) -> Text {
  match refusal {
    :mistyped => "Type {figure.range(district).description()}."
    :changed_elsewhere =>
      "It wasn't saved, so nothing has changed.\nThe day file was changed elsewhere.\n"
        + "Quit, and start again to load it."
    :unsaved(reason) => "It couldn't be saved, so nothing has changed.\n{reason}"
  }
}

// Names a figure that was entered, with what it was and what it became.
pub fn last_entry(figure: Figure, before: Allocation, after: Allocation) -> Text {
  district = after.district
  subject: Text = match figure {
    :supply => "the supply"
    :order(farm) => "the order of {right_name(district.farms[farm])}"
    :limit(canal) => "the limit on {district.canals[canal].name}"
  }

  (was, became) = (flow.text(figure.now(before)), flow.text(figure.now(after)))
  "Last entry: {subject}, from {was} to {became} cfs."
}
