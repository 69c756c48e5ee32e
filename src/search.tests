// Finding a farm by name: first in an index, and then at the clerk's desk.
import ./desk { Desk, down, enter, escape, left, right }
import ./samples { farms_header, sample_farms }

test "a name is found by any of its parts, however it's typed" {
  index = Index.new(["Peña Family Farm", "O’Leary Hay", "Okafor Seed Farm"])
  expect index.find(each("pena", "PEÑA", "farm  fam")) == [0]
  expect index.find(each("oleary", "o'leary", "O Leary")) == [1]
  expect index.find("farm") == [0, 2] and index.find("") == [0, 1, 2]
  expect index.find("pena hay").is_empty()
}

test "a name is found from a plain keyboard, whatever its strokes and apostrophes" {
  index = Index.new(["Sørensen Dairy", "Łukasz Đặng", "Kaʻu Farm", "OʼLeary Hay", "Işık Næss"])
  expect index.find(each("sorensen", "SØRENSEN")) == [0]
  expect index.find("lukasz dang") == [1]
  expect index.find(each("ka'u", "kau")) == [2]
  expect index.find(each("o'leary", "oleary")) == [3]
  expect index.find("isik naess") == [4]
}

test "an exact match comes first" {
  expect Index.new(["Ashlee", "Leeward", "Lee"]).find("lee") == [2, 0, 1]
}

test "a farm that's entered as a question mark isn't listed as the oldest right" {
  index = Index.new(["Oldest", "?"])
  expect index.find("") == [0, 1]
  expect index.find("?").first() == 1
}

test "every farm can be found by its own name" (names: List<Text>) {
  index = Index.new(names)
  for at, name in names { expect index.find(name).has(at) }
}

test "until something is typed, every name is listed in its own place" (names: List<Text>) {
  expect Index.new(names).find(each("", " ")) == List.filled_by(names.size, at => Size(at))
}

// A piece of a name. Its spellings are the same in the files, and a search takes it for `heard`.
data Piece { spellings: List<Str>, heard: Str }

const pieces: List<Piece> = [
  Piece { spellings: [" ", "  ", "\t", "\u{a0}"], heard: "" },
  Piece { spellings: ["'", "’", "ʼ"], heard: "" },
  Piece { spellings: ["-"], heard: "" },
  Piece { spellings: ["+"], heard: "" },
  Piece { spellings: ["n", "N"], heard: "n" },
  Piece { spellings: ["ñ", "Ñ", "n\u{303}"], heard: "n" },
  Piece { spellings: ["ı", "I", "i", "İ"], heard: "i" },
  Piece { spellings: ["1"], heard: "1" },
  Piece { spellings: ["½"], heard: "½" },
  Piece { spellings: ["¼"], heard: "¼" },
  Piece { spellings: ["Ⅱ", "ⅱ"], heard: "Ⅱ" },
  Piece { spellings: ["र"], heard: "र" },
  Piece { spellings: ["\u{940}"], heard: "\u{940}" },  // Hindi's vowel signs ī and u
  Piece { spellings: ["\u{941}"], heard: "\u{941}" },
]

// Two pieces, and a spelling for each. With so few, names are often nearly the same.
data Name { first: u8, second: u8, spelling: u8 }

fn Name.parts(self) -> (Int, Int) { (Int(@first) % pieces.size, Int(@second) % pieces.size) }

fn Name.written(self) -> Text {
  (first, second) = (pieces[@parts().0].spellings, pieces[@parts().1].spellings)
  "A{first[Int(@spelling) % first.size]}{second[Int(@spelling) / 4 % second.size]}z"
}

fn Name.heard(self) -> Text { "A{pieces[@parts().0].heard}{pieces[@parts().1].heard}z" }

test "a search lists the same names first, then those that are heard alike, each in order" (
  typed: Name,
  spelling: u8,
) {
  count = u8(pieces.size)
  names = List.filled_by(pieces.size * pieces.size, at => {
    Name { first: u8(at) / count, second: u8(at) % count, spelling: spelling +% u8(at) }
  })

  all = List.filled_by(names.size, at => Size(at))
  same = all.filter(at => names[at].parts() == typed.parts())
  alike = all.filter(at => not same.has(at) and names[at].heard() == typed.heard())
  found = Index.new(names.map(name => name.written())).find(typed.written())
  expect found.first_items(same.size + alike.size) == same + alike

  // Other names can only match if a space splits what was typed into two words.
  rest = found[same.size + alike.size..]
  expect rest.is_sorted() and (typed.parts().0 == 0 or typed.parts().1 == 0 or rest.is_empty())
}

test "a whole name comes before an older one that has any one character more" (
  name: Text,
  extra: Char,
) {
  expect Index.new(["{name}a{extra}z", "{name}az"]).find("{name}az").first() == 1
}

test "every number and vowel sign counts in a search, and no punctuation, space or accent does" {
  for code in 0..u32(0x11_0000) {
    char = Char.of(code) else continue
    label = unicode.category(char).label
    is_accent = '\u{300}' <= char <= '\u{344}'

    // Those of Devanagari, Bengali, Tamil, Thai and Tibetan, both beside and over their letters.
    is_vowel_sign = char is '\u{93e}'..='\u{94c}' | '\u{9be}'..='\u{9c4}' | '\u{bbe}'..='\u{bc2}'
      | '\u{e34}'..='\u{e39}' | '\u{f71}'..='\u{f7d}'

    if label.starts_with("N") or is_vowel_sign {
      expect Index.new(["Az", "A{char}z"]).find("a{char}z") == [1]
    } else if label.starts_with("P") or char.is_space() or is_accent {
      expect Index.new(["A{char}z"]).find("az") == [0]
    }
  }
}

test "a farm is found by name, with a row for each of its rights" {
  var desk = Desk.new()
  expect desk.press("/").contains("Trujillo Chile")
  expect not desk.press(down + down + "whit").contains("Trujillo Chile")
  expect desk.selected().starts_with("Whitlock Ranch 1882-05-01")
  screen = desk.press(down + enter)
  expect screen.contains("Whitlock Ranch, right of 1954-03-19")
    and screen.contains("15 older rights")
  expect desk.press(escape).contains("Find a farm: whit")
}

test "a farm's whole name opens that farm, and not an older one that's nearly the same" {
  (older, newer) = each(
    ("Baca ½ Share", "Baca ¼ Share"),
    ("Farm Ⅱ", "Farm Ⅲ"),
    ("राम", "रीमा"),
    ("Lot 11-2", "Lot 1-12"),
    ("Pena", "Pen\u{303}a"),
    ("ab", "a\u{200c}b"),
    ("★", "☆"),
  )

  rows = "{older},Main Canal,4,1890-05-01\n{newer},Main Canal,2,1931-06-02"
  var desk = Desk.new(farms: farms_header + rows, supply: 4_00)
  page = desk.page_of(newer)
  expect page.contains("{newer}, right of 1931-06-02") and page.contains("None of its 2.00 cfs.")
}

test "a search lists the name that was typed, then other exact matches, and then the rest" {
  rows = """
    Lot 1-12 Annex,Main Canal,1,1880-01-01
    Lot 11-2,Main Canal,4,1890-05-01
    Lot 1-12,Main Canal,2,1931-06-02
    """

  var desk = Desk.new(farms: farms_header + rows, supply: 4_00)
  expect desk.found("lot  1-12") == ["Lot 1-12", "Lot 11-2", "Lot 1-12 Annex"]
  expect desk.found("lot112") == ["Lot 11-2", "Lot 1-12", "Lot 1-12 Annex"]
  expect desk.page_of("lot  1-12").contains("None of its 2.00 cfs.")
}

test "a fraction counts in a search, and accents and punctuation don't" {
  rows = "Baca ½ Share,Main Canal,4,1890-05-01\nBaca ¼ Share,Main Canal,2,1931-06-02"
  var desk = Desk.new(farms: farms_header + rows, supply: 4_00), sample = Desk.new()
  expect desk.found("baca ¼") == ["Baca ¼ Share"]
  expect desk.found("baca") == ["Baca ½ Share", "Baca ¼ Share"]
  expect sample.found("pena") == ["Peña Family Farm"] and sample.found("oleary") == ["O'Leary Hay"]
}

test "two farms with one name are told apart by their canals" {
  var desk =
    Desk.new(farms: sample_farms + "Lee,Coyote Ditch,1,1990-01-01\nLee,Slough Ditch,1,1990-01-01\n")
  expect desk.press("/lee").contains("On Coyote Ditch.")
  expect desk.press(down).contains("On Slough Ditch.")
}

test "the letters of a name aren't shortcuts" {
  var desk = Desk.new()
  expect desk.press("/qvis" + enter).contains("Lindqvist Dairy, right of")
  expect not desk.session.has_quit()
}

test "Left and Right edit a name or a figure, and don't leave it" {
  var desk = Desk.new()
  expect desk.press("/ale" + left.repeat(3) + "h").contains("Find a farm: hale")
  expect desk.press(right).contains("Find a farm: hale")
  expect desk.press(enter).contains("Hale Orchards, right of") and desk.app.place.page is :farm(_)
  expect desk.press("o15" + left + "." + enter).contains("All of today's order of 1.50 cfs.")
  expect desk.page_of("okafor").contains("5.67 of its 6.00 cfs")
}

test "a search that finds nothing says so" {
  var desk = Desk.new()
  expect desk.press("/zzz" + enter).contains("No farm has that name.")
}

test "each search starts afresh, and leads back to the canals" {
  var desk = Desk.new()
  before = desk.press(enter + down)
  expect desk.press("/baca" + enter + enter + "/ito" + enter).contains("Ito Peach Farm, right of")
  expect desk.press(escape + escape) == before
}
