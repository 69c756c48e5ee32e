// Finds farms by a name that's heard over the phone, so case, accents, spaces and punctuation don't
// count.
import text_search
import unicode
import ./names { name_key }

// `written` tells names apart as the files do, and `heard` leaves out what a search ignores.
data Keys { written: Text, heard: Text }

pub type Index { keys: List<Keys> }

pub fn Index.new(names: [Text]) -> Index { Index { keys: names.map(name => Keys.of(name)) } }

// Returns the positions of the names that contain every word of `query`. Those that are the same
// name come first, then the other exact matches, and then the rest, each in the names' own order. A
// blank query lists them all, and matches none exactly.
pub fn Index.find(self, query: Str) -> List<Size> {
  whole = Keys.of(query)
  words = unicode.words(query).map(word => Keys.of(word).heard)
  var same = List<Size>(), exact = List<Size>(), partial = List<Size>()
  for at, keys in @keys {
    if keys.heard == whole.heard and not words.is_empty() {
      if keys.written == whole.written { same.push(at) } else { exact.push(at) }
    } else if words.all(word => keys.heard.contains(word)) {
      partial.push(at)
    }
  }

  same + exact + partial
}

// `heard` is made from `written`, so that names that are the same always match exactly. `nfd`
// splits off the accents of any alphabet, and `fold` knows letters that don't split, as ø.
fn Keys.of(name: Str) -> Keys {
  written = name_key(name)
  var heard = ""
  for char in text_search.fold(unicode.nfd(written)).chars {
    if counts(char) { heard.push_char(char) }
  }

  Keys { written, heard }
}

// The first and last code point of each range. Besides letters, these have the marks that are parts
// of words, such as vowel signs, but not those that are like accents.
const alphabetic: List<Int> =
  unicode.property_ranges("Alphabetic") else panic("Unicode defines this property")

fn counts(char: Char) -> Bool {
  // This is just for speed.
  if char < '\u{80}' { return char is 'a'..='z' | 'A'..='Z' | '0'..='9' }
  if unicode.category(char) is :decimal_number | :letter_number | :other_number { return true }

  // It's in a range if the next bound is that range's last, or is the character itself.
  code = Int(char)
  next = alphabetic.partition_point(bound => bound < code)
  next % 2 == 1 or alphabetic.get(next) == code
}
