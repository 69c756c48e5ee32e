// Where the clerk is in the district, and how she moves around it. This module knows nothing about
// the screen.
import io
import ./allocation { Allocation, is_newer }
import ./day_file { ChangedElsewhere, DayFile }
import ./district { District, is_ascending, route_up }
import ./figure { Figure, Refusal }
import ./flow { Flow }
import ./search
import ./shortage { Source, is_fellow_user, is_older_user }

// What a row of a page's list stands for.
pub type Item = canal(Size) | farm(Size)

pub type Page =
  | outlets(Source)    // the branches and headgates of a canal, or of the supply
  | farm(Size)         // one farm, and the rights ahead of it
  | search(Text)       // the farms whose names match
  | limits_and_orders  // those that stand today
  | changes            // the rights whose water the last entry changed

pub data Place { page: Page, selected: Size = 0 }

const first_place = Place { page: :outlets(:supply) }

pub data Prompt { figure: Figure, typed: Text = "", refusal: Refusal? = none }

// A figure that was entered, and how things stood just before.
pub data Change { figure: Figure, before: Allocation }

pub type App {
  pub readonly allocation: Allocation,
  // Until this is true, the allocation is for no water at all, and mustn't be shown as today's.
  pub readonly has_supply: Bool,
  pub prompt: Prompt?,
  pub readonly last_change: Change? = none,
  // Where the orders and limits are saved, if they're to outlast the program.
  day: DayFile?,
  // The day file's path, if it wasn't found at the start, until an order or a limit is saved.
  pub readonly missing_day: Path?,
  farm_names: Frozen<search.Index>,
  pub readonly place: Place = first_place,
  // The places that going back returns to, the latest last.
  trail: List<Place> = [],
}

// With no supply, the app begins by asking for one.
pub fn App.new(take district: District, supply: Flow?, take day: DayFile? = none) -> App {
  names = district.farms.map(farm => farm.name)
  App {
    allocation: Allocation.new(district, supply else 0),
    has_supply: supply is not none,
    prompt: if supply is none { Prompt { figure: :supply } } else { none },
    missing_day: if day is some(file) and not file.has_been_seen() { file.path } else { none },
    day,
    farm_names: Frozen.of(search.Index.new(names)),
  }
}

// Returns the order or the limit that can be entered from this page, if there is one.
pub fn App.figure_at_hand(self) -> Figure? {
  if @place.page is :farm(farm) { return :order(farm) }
  match try @selection() {
    :canal(canal) => :limit(canal)
    :farm(farm) => :order(farm)
  }
}

pub fn App.answer_prompt(edit self) {
  edit prompt = @prompt else return
  amount = prompt.figure.read(@allocation.district, prompt.typed) else {
    prompt.refusal = :mistyped
    return
  }

  figure = prompt.figure
  after = figure.applied(@allocation, amount)
  if figure is not :supply and edit @day is some(day) {
    day.save(@allocation.district, after.district) catch e {
      prompt.refusal = match e {
        ChangedElsewhere(_) => :changed_elsewhere
        io.Error(problem) => :unsaved("{problem}")
      }

      return
    }

    @missing_day = none
  }

  before = replace(edit @allocation, after)
  if @has_supply { @last_change = Change { figure, before } }
  @has_supply = true
  @prompt = none
}

pub fn App.items(self) -> List<Item> {
  match @place.page {
    :outlets(source) => outlets(@allocation.district, source)
    :farm(farm) => rights_ahead(@allocation, farm).map(rival => :farm(rival))
    :search(query) => @farm_names.value.find(query).map(farm => :farm(farm))
    :limits_and_orders => limits_and_orders(@allocation.district)
    :changes => {
      change = @last_change else return []
      changed_farms(change.before.today.deliveries, @allocation.today.deliveries)
        .map(farm => :farm(farm))
    }
  }
}

// The oldest right comes first.
fn changed_farms(before: [Flow], after: [Flow]) -> List<Size> {
  require before.size == after.size
  claim every farm: Size {
    result.has(farm) == (farm < after.size and before[farm] != after[farm])
  }

  claim is_ascending(result)

  List.filled_by(after.size, farm => Size(farm)).filter(farm => before[farm] != after[farm])
}

fn limits_and_orders(district: District) -> List<Item> {
  limits: List<Item> = district.limited_canals().map(canal => :canal(canal))
  orders: List<Item> = district.farms_with_orders().map(farm => :farm(farm))
  limits + orders
}

fn outlets(district: District, source: Source) -> List<Item> {
  // Each canal and farm is listed once under what it draws from, and nowhere else.
  claim every at, canal in district.canals {
    result.has(:canal(at)) == match source {
      :supply => canal.feeder is none
      :canal(above) => canal.feeder == above
    }
  }

  claim every at, farm in district.farms { result.has(:farm(at)) == (source == :canal(farm.canal)) }
  claim every at, item in result {
    every above in 0..at { result[above] != item }
  }

  feeder: Size? = if source is :canal(canal) { canal } else { none }
  var items = List<Item>()
  for at, canal in district.canals {
    invariant every item in items { item is :canal(listed) and listed < at }

    if canal.feeder == feeder { items.push(:canal(at)) }
  }

  for at, farm in district.farms {
    invariant every item in items {
      if item is :farm(listed) { listed < at }
    }

    if farm.canal == feeder { items.push(:farm(at)) }
  }

  items
}

// The nearest in date comes first, since that's the one that a farmer is waiting behind.
fn rights_ahead(allocation: Allocation, farm: Size) -> List<Size> {
  require farm < allocation.district.farms.size

  spec district = allocation.district
  spec source = shortage.cause(allocation, farm) else :supply
  claim never panics
  claim terminates
  claim every other: Size {
    result.has(other)
      == (is_older_user(district, other, farm, source)
        or is_fellow_user(district, other, farm, source))
  }

  claim every at, other in result {
    every above in 0..at {
      result[above] != other and not is_newer(district, other, result[above])
    }
  }

  rivals = shortage.rivals(allocation.district, farm, shortage.contested(allocation, farm))
  rivals.same_date + rivals.older.reversed()
}

// Returns none if the page's list is empty.
pub fn App.selection(self) -> Item? { @items().get(@place.selected) }

pub fn App.select(edit self, position: Size) { @place.selected = position }

pub fn App.open_selection(edit self) {
  item = @selection() else return
  match item {
    :canal(canal) => @visit(:outlets(:canal(canal)))
    :farm(farm) => @visit(:farm(farm))
  }
}

// A search is for a new caller, so the last caller's pages are closed first.
pub fn App.start_search(edit self) {
  while @place.page is not :outlets(_) and @can_go_back() { @go_back() }
  @visit(:search(""))
}

// A page isn't opened on top of itself, so that one Escape always leaves it.
pub fn App.open(edit self, take page: Page) {
  if @place.page != page { @visit(page) }
}

pub fn App.set_query(edit self, take query: Text) { @place = Place { page: :search(query) } }

// Descends from the supply to a farm's headgate, so that going back leads upstream.
pub fn App.go_to_gate(edit self, farm: Size) {
  district = @allocation.district
  @trail.clear()
  @place = first_place
  for canal in route_up(district.canals, district.farms[farm].canal).reversed() {
    @select_item(:canal(canal))
    @open_selection()
  }

  @select_item(:farm(farm))
}

fn App.select_item(edit self, item: Item) {
  @select(@items().find(item) else panic("each canal and farm is listed under its source"))
}

fn App.visit(edit self, take page: Page) { @trail.push(replace(edit @place, Place { page })) }

pub fn App.can_go_back(self) -> Bool { not @trail.is_empty() }

pub fn App.go_back(edit self) {
  if @trail.pop() is some(place) { @place = place }
}
