// Reading and rounding a figure: first by itself, and then wherever the clerk can write one.
import io
import system { FakeDisk }
import ./day_text
import ./desk { Desk, enter, escape, to_highline, to_willow }
import ./district { District }
import ./district_files
import ./samples { canals_header, day_header, farms_header, sample_canals, sample_farms }

with Fs, Disk, FileInfo, FileControl = FakeDisk.new()

type Digit = Int where 0 <= it <= 9

test "a whole number of hundredths is read exactly" {
  expect read("12.5") == 1250 and read(" 0 ") == 0 and read(".07") == 7
  expect read("10000000") == max_flow
  expect read(each("0.29", "+.29", "000.29000", "2.9E-1", "0.0029e+2")) == 29
  expect read(each("-0", "-0.000", "0.", "0e999")) == 0
}

test "any other is rounded down" {
  expect read(each("1.333", "1.335", "1.339", "1.33" + "9".repeat(1000), "1339e-3")) == 133
  expect read(each("0.004", "0.005", "0.009", "5.55E-17", "1e-99999999999999999999")) == 0
  expect read(each("10000000.001", "10000000.009")) == max_flow
}

test "what's below zero, too large or not a number is refused" {
  expect read(each("-1", "-0.001", "-0.{"0".repeat(1000)}1", "-1e-999")) is none
  expect read(each("10000000.01", "10000000.011", "1e99", "1e99999999999999999999")) is none
  expect read("9".repeat(each(8..40)) + ".333") is none
  expect read(each("", ".", "1,5", "lots", "1.333x", "1.33.3", "1.333 3", "1.333e")) is none
}

test "a flow reads back as it's shown" (amount: Flow) { expect read(text(amount)) == amount }

test "more decimals never change a flow, wherever an exponent puts the point" (
  amount: Flow,
  more: [Digit],
) {
  digits = "{amount}" + more.map(digit => "{digit}").join("")
  expect read(text(amount) + digits.last_bytes(more.size)) == amount
  for point in 0..=digits.size {
    written = "{digits[..point]}.{digits[point..]}e{digits.size - point - more.size - 2}"
    expect read(written) == amount
    is_zero = amount == 0 and more.all(digit => digit == 0)
    expect read("-" + written) == if is_zero { 0 } else { none }
  }
}

test "a figure that needs no rounding means what it does as an exact Decimal" {
  for sign in ["", "+", "-"] {
    for whole in ["", "0", "007", "120", "10000000", "0".repeat(30) + "1", "1" + "0".repeat(30)] {
      for fraction in ["", ".", ".0", ".5", ".07", ".125", ".25" + "0".repeat(30)] {
        for exponent in ["", "e0", "E+1", "e002", "e7", "e-1", "e-3", "e-30", "e999", "e-999"] {
          written = "{sign}{whole}{fraction}{exponent}"
          if Cfs.read(written) is some(exact) { expect read(written) == Flow.of(exact.units) }
        }
      }
    }
  }
}

test "no text makes reading a flow panic" (written: Text) { _ = read(written) }

test "a supply is rounded down" {
  var desk = Desk.new(supply: read("40.004")), at_40 = Desk.new()
  expect desk.press("") == at_40.press("")
  expect desk.press("s" + each("38.1234", "38.1299") + enter).contains("Supply 38.12 cfs")
  expect desk.changes() == [
    "Okafor Seed Farm 1910-06-17 Willow Lateral 4.67 3.42",
    "Three Sisters Farm 1910-06-17 Willow Lateral 2.33 1.70",
  ]

  expect desk.press("s10000000.001" + enter).contains("Supply 10000000.00 cfs")
}

test "shares, statuses and totals use a capacity and an entitlement as they're rounded" {
  (capacity, entitlement) = each(("6.333", "1.3333333333333333333333333"), ("6.339", "1.335"))
  var desk = Desk.new(
    sample_canals.replace("Highline Canal,6", "Highline Canal,{capacity}"),
    sample_farms.replace("Coyote Ditch,1.5", "Coyote Ditch,{entitlement}"),
  )

  expect desk.press("/yazzie").contains("40.00 of 69.83 cfs delivered.")
  expect desk.selected().ends_with("served") and desk.press(enter).contains("All of its 1.33 cfs.")
  ito = desk.page_of("ito")
  expect ito.contains("1.83 of its 3.00 cfs") and ito.contains("Orchard Lateral is full at 6.33")
  expect desk.page_of("okafor").contains("4.56 of its 6.00 cfs")
  expect desk.page_of("sisters").contains("2.28 of its 3.00 cfs")
}

test "an order and a limit are used and saved as they're rounded" {
  var desk = Desk.new(day: "day.csv")
  expect desk.order("okafor", "4.5025").contains("All of today's order of 4.50 cfs.")
  _ = desk.press(escape + escape + to_highline + "o8.004" + enter)
  expect desk.changes() == [
    "O'Leary Hay 1902-05-31 Mesa Lateral 5.00 0.50",
    "Three Sisters Farm 1910-06-17 Willow Lateral 2.50 3.00",
    "Dunmore Alfalfa 1915-05-20 Slough Ditch 0.00 4.00",
  ]

  expect io.read_text("day.csv")
    == day_header + "Highline Canal,,,8.00\nWillow Lateral,Okafor Seed Farm,1910-06-17,4.50\n"
  expect Desk.new(day: "day.csv").app.allocation.today == desk.app.allocation.today
}

test "an order in a day file is rounded" {
  io.save("day.csv", day_header + "Mesa Lateral,O'Leary Hay,1902-05-31,2.333")
  var desk = Desk.new(day: "day.csv")
  expect desk.page_of("dunmore").contains("0.67 of its 6.50 cfs")
  _ = desk.press("/oleary")
  expect desk.selected() == "O'Leary Hay 1902-05-31 2.33 *2.33 ━━━━━━━━ served"
}

test "an order that rounds to 0 is off, and such a limit is shut" {
  var desk = Desk.new()
  tiny = each("0.004", "0.009")
  page = desk.order("hale", tiny)
  expect page.contains("it's off today.") and page.contains("9 served, 1 short, 7 dry, 1 off.")
  _ = desk.press(escape + escape + to_willow + "o{tiny}" + enter)
  expect desk.selected() == "▸ Willow Lateral 0.00 *0.00 ········ shut"
}

test "a right whose entitlement rounds to 0 is served" {
  var desk = Desk.new(farms: sample_farms.replace("Slough Ditch,2.2", "Slough Ditch,0.004"))
  expect desk.press("/cattail").contains("8 served, 3 short, 7 dry.")
  expect desk.selected() == "Cattail Acres 1979-11-14 0.00 0.00 ········ served"
}

test "an order or a limit that rounds to the full figure is removed" {
  var desk = Desk.new()
  has_earlier = each(false, true)
  _ = desk.press(to_highline)
  if has_earlier { _ = desk.press("o8" + enter) }
  _ = desk.press("o22.009" + enter)
  if has_earlier { _ = desk.order("melons", "1") }
  _ = desk.order("melons", each("2.753", "2.759"))
  expect desk.press("t").contains("There are no limits or orders today.")
}

// Returns the figure that's set by typing at the prompt that `keys` open, unless it's refused.
fn entered(keys: Str, typed: Str) -> Int? {
  var desk = Desk.new()
  _ = desk.press(keys)
  figure = desk.app.prompt?.figure else panic("these keys open a prompt")
  _ = desk.press(typed + enter)
  if desk.app.prompt is none { figure.now(desk.app.allocation) } else { none }
}

// Loads files of one canal and one right, unless they're refused.
fn loaded(capacity: Str = "9", entitlement: Str = "9", day_row: Str = "") -> District? {
  canals = canals_header + "Main,,{capacity}"
  farms = farms_header + "Lee,Main,{entitlement},1902-05-31"
  day_text.read(district_files.read(canals, farms), day_header + day_row) catch _ { return none }
}

test "a figure is read the same way at each prompt and in each file" {
  (written, expected): (Text, Int?) = each(
    ("1.335", 133),
    ("2." + "9".repeat(100), 299),
    ("0.009", 0),
    ("+3.339E-1", 33),
    (" 1.339 ", 133),
    ("\u{a0}1.339\u{a0}", 133),
    ("-0.000", 0),
    ("-0.001", none),
    ("1.333x", none),
    ("10000000.011", none),
  )

  for keys in ["s", "o", "/whitlock" + enter + "o"] { expect entered(keys, written) == expected }
  expect loaded(capacity: written)?.canals[0].capacity == expected
  expect loaded(entitlement: written)?.farms[0].right.entitlement == expected
  expect loaded(day_row: "Main,,,{written}")?.limits[0] == expected
  expect loaded(day_row: "Main,Lee,1902-05-31,{written}")?.orders[0] == expected
}
