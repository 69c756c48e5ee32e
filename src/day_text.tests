import unicode
import ./model { Plan }
import ./samples { day_header, sample_canals, sample_district, sample_farms }

// Returns a day file as it would be saved after it's read, or else the error.
fn resaved(day: Str) -> Text {
  write(read(sample_district(), day)) catch e { "{e.sheet.name} {e.line}: {e.message}" }
}

test "a day file is read by the other files' rules, and saved in the district's own spelling" {
  expect resaved(day_header + "mesa lateral,o’leary  hay,1902-05-31,2")
    == day_header + "Mesa Lateral,O'Leary Hay,1902-05-31,2.00\n"
  expect resaved("\u{feff},,,\r\nToday CFS,Farm,Canal,Priority Date\r\n\r\n 8 , ,main canal,\r\n")
    == day_header + "Main Canal,,,8.00\n"
}

test "a full figure in a day file is no order or limit" {
  expect resaved(day_header + "Main Canal,,,60\nMain Canal,Whitlock Ranch,1954-03-19,4")
    == day_header
}

test "a figure in a day file is rounded before it's compared with the full one" {
  expect resaved(day_header + "Main Canal,,,60.009\nMain Canal,Whitlock Ranch,1954-03-19,4.005")
    == day_header
  expect resaved(day_header + "Main Canal,,,59.999") == day_header + "Main Canal,,,59.99\n"
  expect resaved(day_header + "Main Canal,,,60.011")
    == `day 2: "60.011" isn't a number of cfs from 0 to 60.00`
}

test "a mistake in a day file is reported with its line" {
  oleary = "mesa lateral,o’leary  hay"
  unknown = "day 2: \"o’leary  hay\" has no right of this date on this canal"
  (rows, expected): (Text, Text) = each(
    ("{oleary},1902-05-31,5.01", `day 2: "5.01" isn't a number of cfs from 0 to 5.00`),
    ("{oleary},1902-05-31,", `day 2: "" isn't a number of cfs from 0 to 5.00`),
    ("{oleary},1902-05-30,2", unknown),
    ("Main Canal,o’leary  hay,1902-05-31,2", unknown),
    ("{oleary},,2", `day 2: "" isn't a date such as 1902-05-31`),
    ("Mesa Lateral,,1902-05-31,2", "day 2: the name is blank"),
    ("{oleary},1902-05-31,2\n".repeat(2), "day 3: this right already has an order, on line 2"),
    ("Mian Canal,,,2", `day 2: there's no canal called "Mian Canal"`),
    ("Main Canal,,,60.01", `day 2: "60.01" isn't a number of cfs from 0 to 60.00`),
    ("Main Canal,,,60\nMAIN canal,,,2", "day 3: this canal already has a limit, on line 2"),
  )

  expect resaved(day_header + rows) == expected
}

test "a day file has just its four columns, so a district's file is never taken for one" {
  expect resaved(each(sample_canals, sample_farms, "")).starts_with("day 1: there's no ")
  expect resaved(day_header.replace("\n", each(",entitlement\n", ",notes\n", ",\n")))
    == "day 1: a day file has only the columns canal, farm, priority_date, today_cfs"
}

// Saves the district's figures, and reads them into the same district without them.
fn expect_day_is_kept(plain: District, lowered: District) {
  found = read(plain, write(lowered))
  expect found.orders == lowered.orders and found.limits == lowered.limits
}

test "every order and limit is read back as it was saved" (plan: Plan) {
  scale = each(1, 25_000_009)
  expect_day_is_kept(plan.district(scale), plan.each_district(scale))
}

// The district's files have so many columns that they can hold a name with many commas and lines.
fn expect_names_are_kept(canal: Str, farm: Str) {
  spare = ",".repeat(canal.count(",") + farm.count(","))
  (canal_cell, farm_cell) = (canal.replace("\"", "\"\""), farm.replace("\"", "\"\""))
  plain = district_files.read(
    "canal,fed_by,capacity{spare}\n\"{canal_cell}\",,9{spare}",
    "farm,canal,entitlement,priority_date{spare}\n\"{farm_cell}\",\"{canal_cell}\",5,0001-05-31{spare}",
  )

  var lowered = copy plain
  lowered.set_limit(0, 2_00)
  lowered.set_order(0, 1_00)
  expect_day_is_kept(plain, lowered)
}

const awkward: List<Str> = [
  ",",
  ", , , ,",
  "\"",
  "\n",
  "\r",
  "\r\n",
  "\u{feff}",
  "=",
  "'",
  "\u{307}",
  "i",
]

test "a day file keeps a right and a canal, whatever punctuation their names have" {
  for first in awkward {
    for second in awkward {
      expect_names_are_kept("{first}{second}Ditch{first}", "{second}Smith{first}{second}Sons")
    }
  }
}

test "a day file keeps a right and a canal of any name" (canal: Text, farm: Text) {
  // The district's files refuse a blank name.
  if unicode.trim(canal).is_empty() or unicode.trim(farm).is_empty() { return }
  expect_names_are_kept(canal, farm)
}

test "no text makes reading a day file panic" (rows: Text) {
  expect not resaved(each("", day_header) + rows).is_empty()
}
