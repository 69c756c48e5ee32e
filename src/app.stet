// Where the clerk is in the district, and how she moves around it. This module knows nothing about
// the screen.
import ./allocation { Allocation }
import ./district { District }
import ./shortage { Limit }

// A line of a page's list.
pub type Entry = canal(Size) | farm(Size)

pub type Page =
  | outlets(Limit)  // the branches and headgates of a canal, or of the supply
  | farm(Size)      // one farm, and the rights ahead of it

pub data Place { page: Page, selected: Size = 0 }

pub type App {
  pub readonly allocation: Allocation,
  pub readonly place: Place = Place { page: :outlets(:supply) },
  // The places that going back returns to, the latest last.
  trail: List<Place> = [],
}

pub fn App.new(take allocation: Allocation) -> App { App { allocation } }

pub fn App.entries(self) -> List<Entry> {
  match @place.page {
    :outlets(source) => outlets(@allocation.district, source)
    :farm(farm) => rights_ahead(@allocation, farm)
  }
}

fn outlets(district: District, source: Limit) -> List<Entry> {
  feeder: Size? = if source is :canal(canal) { canal } else { none }
  var entries = List<Entry>()
  for at, canal in district.canals {
    if canal.feeder == feeder { entries.push(:canal(at)) }
  }

  for at, farm in district.farms {
    if farm.canal == feeder { entries.push(:farm(at)) }
  }

  entries
}

// The nearest in date comes first, since that's the one that a farmer is waiting behind.
fn rights_ahead(allocation: Allocation, farm: Size) -> List<Entry> {
  rivals = shortage.rivals(allocation.district, farm, shortage.contested(allocation, farm))
  (rivals.same_date + rivals.older.reversed()).map(rival => :farm(rival))
}

// Returns none if the page's list is empty.
pub fn App.selection(self) -> Entry? { @entries().get(@place.selected) }

pub fn App.select(edit self, position: Size) { @place.selected = position }

pub fn App.open_selection(edit self) {
  entry = @selection() else return
  match entry {
    :canal(canal) => @visit(:outlets(:canal(canal)))
    :farm(farm) => @visit(:farm(farm))
  }
}

fn App.visit(edit self, take page: Page) { @trail.push(replace(edit @place, Place { page })) }

pub fn App.can_go_back(self) -> Bool { not @trail.is_empty() }

pub fn App.go_back(edit self) {
  if @trail.pop() is some(place) { @place = place }
}
