// The figures that the clerk enters for today, and what each may be.
import unicode
import ./allocation { Allocation }
import ./district { District }
import ./flow { Flow, Range }

// The screen calls each by its case's name.
pub type Figure = supply | order(farm: Size) | limit(canal: Size)

// Why an entry wasn't accepted.
pub type Refusal = mistyped | changed_elsewhere | unsaved(reason: Text)

pub fn Figure.range(self, district: District) -> Range {
  match self {
    :supply => :any_flow
    :order(farm) => :up_to(district.farms[farm].right.entitlement)
    :limit(canal) => :up_to(district.canals[canal].capacity)
  }
}

// Returns none if what's typed is refused. A blank order or limit stands for the full figure.
pub fn Figure.read(self, district: District, typed: Str) -> Flow? {
  range = @range(district)
  if self is not :supply and unicode.trim(typed).is_empty() { return range.most() }
  range.read(typed)
}

pub fn Figure.now(self, allocation: Allocation) -> Int {
  match self {
    :supply => allocation.supply
    :order(farm) => allocation.district.orders[farm]
    :limit(canal) => allocation.district.limits[canal]
  }
}

pub fn Figure.applied(self, allocation: Allocation, amount: Flow) -> Allocation {
  match self {
    :supply => allocation.at_supply(amount)
    :order(farm) => allocation.with_order(farm, amount)
    :limit(canal) => allocation.with_limit(canal, amount)
  }
}
