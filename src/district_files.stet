// Builds a district from its two files, one of canals and one of farms.
import ./district { Canal, District, Farm }
import ./names { name_key }
import ./rationing { Right }
import ./sheets { Column, Row, read_rows }

pub fn read(canals_csv: Str, farms_csv: Str) -> District {
  canals = read_canals(canals_csv)
  District.new(canals, read_farms(farms_csv, canals))
}

fn read_canals(text: Str) -> List<Canal> {
  rows = read_rows(:canals, text)
  var positions = Map<Text, Size>(), lines = Map<Text, Size>()
  for at, row in rows {
    name = row.name(:canal)
    key = name_key(name)
    row.expect_first(key, edit lines, first => "the canal \"{name}\" is already on line {first}")
    positions[key] = at
  }

  var canals = List<Canal>()
  for row in rows {
    feeder: Size? = if row.cell(:fed_by).is_empty() {
      none
    } else {
      find_canal(row, :fed_by, positions)
    }

    canals.push(Canal { name: row.cell(:canal), feeder, capacity: row.flow(:capacity) })
  }

  feeders_first(canals, rows)
}

// Reorders the canals so that each comes after its feeder. Branches of one canal keep their order.
fn feeders_first(canals: [Canal], rows: [Row]) -> List<Canal> {
  var branches = List.filled(canals.size, List<Size>()), order = List<Size>()
  for at, canal in canals {
    if canal.feeder is some(feeder) { branches[feeder].push(at) } else { order.push(at) }
  }

  var new_positions = List<Size?>.filled(canals.size, none), ordered = List<Canal>()
  while order.get(ordered.size) is some(at) {
    canal = canals[at]
    feeder = if canal.feeder is some(above) { new_positions[above] } else { none }
    new_positions[at] = ordered.size
    ordered.push(Canal { ..canal, feeder })
    order.extend(branches[at])
  }

  if new_positions.find_where(position => position is none) is some(unreached) {
    row = rows[loop_above(canals, unreached)]
    fail row.error("the canal \"{row.cell(:canal)}\" is in a loop, and never reaches the supply")
  }

  ordered
}

// Returns a canal in the loop that cuts `start` off from the supply.
fn loop_above(canals: [Canal], start: Size) -> Size {
  var seen = Set<Size>(), canal = start
  while seen.add(canal) {
    canal = canals[canal].feeder else panic("a canal with no feeder is never cut off")
  }

  canal
}

fn read_farms(text: Str, canals: [Canal]) -> List<Farm> {
  positions = canal_positions(canals)
  var farms = List<Farm>(), lines = Map<RightKey, Size>()
  for row in read_rows(:farms, text) {
    name = row.name(:farm)
    canal = find_canal(row, :canal, positions)
    right = Right {
      entitlement: row.flow(:entitlement),
      priority: row.date(:priority_date).day_number(),
    }

    // A farm may hold several rights, but a row that's pasted twice would double one of them.
    row.expect_first(right_key(name, canal, right.priority), edit lines, first => {
      "\"{name}\" already has a right of this date on this canal, on line {first}"
    })

    farms.push(Farm { name, canal, right })
  }

  farms
}

pub fn canal_positions(canals: [Canal]) -> Map<Text, Size> {
  var positions = Map<Text, Size>()
  for at, canal in canals { positions[name_key(canal.name)] = at }
  positions
}

// What tells one right from another.
pub type RightKey = (Text, Size, Int)

pub fn right_key(farm: Str, canal: Size, priority: Int) -> RightKey {
  (name_key(farm), canal, priority)
}

pub fn find_canal(row: Row, column: Column, positions: Map<Text, Size>) -> Size {
  name = row.cell(column)
  positions.get(name_key(name)) else fail row.error("there's no canal called \"{name}\"")
}
