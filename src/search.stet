// Finds farms by a name that's heard over the phone, so case, accents, spaces and punctuation don't
// count.
import text_search
import unicode

pub type Index { keys: List<Text> }

pub fn Index.new(names: [Text]) -> Index { Index { keys: names.map(name => key_for(name)) } }

// Returns the positions of the names that contain every word of `query`. Exact matches come first,
// and otherwise the names keep their order. A blank query lists them all, and matches none exactly.
pub fn Index.find(self, query: Str) -> List<Size> {
  whole = key_for(query)
  words = unicode.words(query).map(word => key_for(word))
  var exact = List<Size>(), partial = List<Size>()
  for at, key in @keys {
    if key == whole and not words.is_empty() {
      exact.push(at)
    } else if words.all(word => key.contains(word)) {
      partial.push(at)
    }
  }

  exact + partial
}

// `nfd` splits off the accents of any alphabet, and `fold` knows letters that don't split, as ø.
fn key_for(name: Str) -> Text {
  var key = ""
  for char in text_search.fold(unicode.nfd(unicode.name_key(name))).chars {
    if unicode.is_letter(char) or unicode.is_digit(char) { key.push_char(char) }
  }

  key
}

test "a name is found by any of its parts, however it's typed" {
  index = Index.new(["Peña Family Farm", "O’Leary Hay", "Okafor Seed Farm"])
  expect index.find(each("pena", "PEÑA", "farm  fam")) == [0]
  expect index.find(each("oleary", "o'leary", "O Leary")) == [1]
  expect index.find("farm") == [0, 2] and index.find("") == [0, 1, 2]
  expect index.find("pena hay").is_empty()
}

test "a name is found from a plain keyboard, whatever its strokes and apostrophes" {
  index = Index.new(["Sørensen Dairy", "Łukasz Đặng", "Kaʻu Farm", "OʼLeary Hay", "Işık Næss"])
  expect index.find(each("sorensen", "SØRENSEN")) == [0]
  expect index.find("lukasz dang") == [1]
  expect index.find(each("ka'u", "kau")) == [2]
  expect index.find(each("o'leary", "oleary")) == [3]
  expect index.find("isik naess") == [4]
}

test "an exact match comes first" {
  expect Index.new(["Ashlee", "Leeward", "Lee"]).find("lee") == [2, 0, 1]
}

test "a farm that's entered as a question mark isn't listed as the oldest right" {
  index = Index.new(["Oldest", "?"])
  expect index.find("") == [0, 1]
  expect index.find("?").first() == 1
}

test "every farm can be found by its own name" (names: List<Text>) {
  index = Index.new(names)
  for at, name in names { expect index.find(name).has(at) }
}

test "until something is typed, every name is listed in its own place" (names: List<Text>) {
  expect Index.new(names).find(each("", " ")) == List.filled_by(names.size, at => Size(at))
}
