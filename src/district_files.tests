import ./allocation { Allocation }
import ./flow { Flow }
import ./model { Plan, cfs }
import ./samples { canals_header, farms_header }
import ./sheets { SheetError }

pub const main_canal = canals_header + "Main,,100\n"

// Reads these rows below the usual headers, and returns the error.
pub fn problem(canals: Str, farms: Str = "") -> Text {
  problem_in_files(canals_header + canals, farms_header + farms)
}

pub fn problem_in_files(canals: Str, farms: Str) -> Text {
  _ = read(canals, farms) catch e { return "{e.sheet.name} {e.line}: {e.message}" }

  "none"
}

// Reads the files, and returns what each right gets, oldest first.
pub fn shares(canals: Str, farms: Str, supply: Flow) -> List<(Text, Int)> {
  allocation = Allocation.new(Frozen.of(read(canals, farms)), supply)
  List.filled_by(allocation.district.farms.size, at => {
    (allocation.district.farms[at].name, Int(allocation.today.deliveries[at]))
  })
}

test "a branch may be listed before its feeder" {
  district = read(
    canals_header + "Tail,West,1.5\nWest,Main,4\nEast,Main,0\nMain,,10\n",
    farms_header + "Young,Tail,0.25,1970-01-03\nElder,Main,2,1969-12-31\n",
  )

  expect district.canals.map(canal => (canal.name, canal.feeder, canal.capacity))
    == [("Main", none, 1000), ("West", 0, 400), ("East", 0, 0), ("Tail", 1, 150)]
  expect district.farms[0]
    == Farm { name: "Elder", canal: 0, right: Right { priority: -1, entitlement: 200 } }
  expect district.farms[1]
    == Farm { name: "Young", canal: 3, right: Right { priority: 2, entitlement: 25 } }
}

test "a mistake among the canals is reported with its line" {
  expect problem("Main,,1\n\nmain,,2\n") == `canals 4: the canal "main" is already on line 2`
  expect problem("Main,River,1\n") == `canals 2: there's no canal called "River"`
  expect problem(" ,,1\n") == "canals 2: the name is blank"
  expect problem("Main,,-1\n") == `canals 2: "-1" isn't a number of cfs from 0 to 10000000`
  expect problem("Main,,1\nEast,Main\n").starts_with("canals 3: ")
  expect problem("Main,,1,200\n").starts_with("canals 2: ")  // This mustn't be read as 1 cfs.
}

test "a loop is reported by a canal that's in it" {
  expect problem("A,A,1\n") == `canals 2: the canal "A" is in a loop, and never reaches the supply`
  expect problem("Main,,1\nTail,B,1\nA,B,1\nB,A,1\n").starts_with(`canals 5: the canal "B" is in`)
}

test "a mistake among the farms is reported with its line" {
  main = "Main,,1\n"
  expect problem(main, "Lee,Mian,1,1900-01-01\n") == `farms 2: there's no canal called "Mian"`
  expect problem(main, "Lee,Main,0.12x,1900-01-01\n")
    == `farms 2: "0.12x" isn't a number of cfs from 0 to 10000000`
  expect problem(main, "Lee,Main,1,1900-02-29\n")
    == `farms 2: "1900-02-29" isn't a date such as 1902-05-31`
}

test "a farm may hold two rights, but not the same one twice" {
  first = "Lee,Main,1,1900-01-01\n"
  expect problem("Main,,1\n", first + "Lee,Main,1,1930-01-01\n") == "none"
  expect problem("Main,,1\n", first + "LEE,Main,2,1900-01-01\n")
    == `farms 3: "LEE" already has a right of this date on this canal, on line 2`
}

test "canals in any order keep their feeders, unless there's a loop" (choices: List<u8>) {
  count = choices.size
  feeders = choices.map(choice => Int(choice) % (count + 1))  // `count` stands for the supply.
  var text: Text = canals_header
  for at, feeder in feeders {
    text.add("{at},{if feeder == count { "" } else { "{feeder}" }},1\n")
  }

  var reach = copy feeders
  for _ in 0..count {
    reach = reach.map(at => if at == count { count } else { feeders[at] })
  }

  if reach.any(at => at != count) {
    expect read(text, farms_header) fails SheetError { .. }
    return
  }

  canals = read(text, farms_header).canals
  expect canals.size == count
  for at, feeder in feeders {
    canal = canals.first_where(found => found.name == "{at}") else panic("it's missing")
    expect (if canal.feeder is some(above) { canals[above].name } else { "{count}" }) == "{feeder}"
  }
}

test "every right keeps its canal, flow and date, and its place among its date" (plan: Plan) {
  written = plan.district(each(1, 25_000_009))
  var canals: Text = canals_header, farms: Text = farms_header
  for canal in reverse written.canals {
    feeder: Text = canal.feeder.map(at => "Canal {at}") else ""
    canals.add("{canal.name},{feeder},{cfs(canal.capacity)}\n")
  }

  for day in reverse 0..4 {
    for farm in written.farms.filter(farm => farm.right.priority == day) {
      farms.add("{farm.name},Canal {farm.canal},{cfs(farm.right.entitlement)},1970-01-0{day + 1}\n")
    }
  }

  found = read(canals, farms)
  expect found.farms.map(farm => (farm.name, farm.right, found.canals[farm.canal].name))
    == written.farms.map(farm => (farm.name, farm.right, written.canals[farm.canal].name))
  expect found.canals.map(canal => (canal.name, canal.capacity)).sorted()
    == written.canals.map(canal => (canal.name, canal.capacity))
}

test "no text makes reading panic" (canals: Text, farms: Text) {
  _ = problem(canals)
  _ = problem("Main,,1\n", farms)
}
