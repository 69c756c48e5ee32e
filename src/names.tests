import ./district_files { main_canal, problem, problem_in_files, read, shares }
import ./samples { canals_header, farms_header }

test "a right that's entered again in another spelling is a duplicate" {
  farms = farms_header + """
    O'Leary Hay,Main,5,1902-05-31
    O’Leary  Hay,Main,5,1902-05-31
    Birch,Main,5,1910-01-01
    """

  expect problem_in_files(main_canal, farms)
    == `farms 3: "O’Leary  Hay" already has a right of this date on this canal, on line 2`
  expect shares(main_canal, farms.replace("1902-05-31\nBirch", "1905-05-31\nBirch"), 1000)
    == [("O'Leary Hay", 500), ("O’Leary  Hay", 500), ("Birch", 0)]
}

test "names that differ in other punctuation are two farms" {
  farms = "Lot 1-12,Main,5,1902-05-31\nLot 11-2,Main,5,1902-05-31\n"
  expect shares(main_canal, farms_header + farms, 700) == [("Lot 1-12", 350), ("Lot 11-2", 350)]
}

test "a canal that's entered again in another spelling is a duplicate" {
  expect problem("O'Leary Ditch,,5\no’leary  ditch,,5\n")
    == `canals 3: the canal "o’leary  ditch" is already on line 2`
}

// The pieces of a name. Those in one list are the same, and those in different lists aren't.
const pieces: List<List<Str>> = [
  [" ", "  ", "\t", "\u{a0}", "\u{202f}", "\u{2007}", " \t\u{a0}"],
  ["'", "’", "‘", "ʼ", "ʻ"],
  ["n", "N"],
  ["ñ", "Ñ", "n\u{303}"],
  ["o", "O"],
  ["ø", "Ø"],
  ["ı", "I", "i", "İ"],  // Each is the other case of the next, in Turkish or in English.
  ["í", "Í"],
  ["1"],
  ["-"],
  ["–"],
  ["."],
  ["`"],
  ["”"],
]

// Tries two spellings of one name in each place where a name is written.
fn expect_one_name(first: Str, second: Str) {
  expect problem("Main,,9\n", "{first},Main,5,1902-05-31\n{second},Main,4,1902-05-31\n")
    == "farms 3: \"{second}\" already has a right of this date on this canal, on line 2"
  expect problem("{first},,9\n", "Lee,{first},5,1902-05-31\nLee,{second},5,1902-05-31\n")
    == `farms 3: "Lee" already has a right of this date on this canal, on line 2`
  expect problem("{first},,9\n{second},,9\n")
    == "canals 3: the canal \"{second}\" is already on line 2"

  district = read(
    "{canals_header}Tail,{second},1\n{first},,9\n",
    "{farms_header}{first},{second},5,1902-05-31\n{second},{first},5,1905-05-31\n",
  )

  expect district.canals.map(canal => (canal.name, canal.feeder)) == [(first, none), ("Tail", 0)]
  expect district.farms.map(farm => (farm.name, farm.canal)) == [(first, 0), (second, 0)]
}

test "a name is the same in any case, spacing and apostrophes" (choices: [(u8, u8, u8)]) {
  var first = "", second = ""
  for (piece, one, other) in choices {
    spellings = pieces[Int(piece) % pieces.size]
    first.add(spellings[Int(one) % spellings.size])
    second.add(spellings[Int(other) % spellings.size])
  }

  expect_one_name("A{first}z", "a{second}Z")
}

test "two names are the same just when they differ in case, spacing or apostrophes" {
  // The last choice leaves the piece out.
  choices = pieces + [[""]]
  (one, other) = (each(choices), each(choices))
  for first in one.map(piece => "A{piece}z") {
    for second in other.map(piece => "A{piece}z") {
      if one == other {
        expect_one_name(first, second)
      } else {
        farms = [(first, first), (second, first), (first, second)].map(
          ((farm, canal)) => "{farm},{canal},5,1902-05-31"
        )
        expect problem("{first},,9\n{second},,9\n", farms.join("\n")) == "none"
      }
    }
  }
}

test "every letter is the same in its other case" {
  for code in 0..u32(0x11_0000) {
    char = Char.of(code) else continue
    if not unicode.is_upper(char) and not unicode.is_lower(char) { continue }
    name = "A{char}z"
    expect name_key(unicode.upper(name)) == name_key(name)
    expect name_key(unicode.lower(name)) == name_key(name)
  }
}
