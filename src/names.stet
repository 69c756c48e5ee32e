// When two names in the files are the same.
import unicode

// Two names are the same if their keys are. A search ignores more than this does, and
// also finds "Lot 1-12" for "Lot 11-2".
pub fn name_key(name: Str) -> Text {
  var key = ""
  for char in unicode.name_key(name).chars {
    match char {
      '’' | '‘' | 'ʼ' | 'ʻ' => key.push('\'')
      // Turkish pairs ı with I, and i with İ, which comes here as an i and a dot.
      'ı' => key.push('i')
      '\u{307}' if key.ends_with("i") => {}
      _ if char.is_space() => if not key.ends_with(" ") { key.push(' ') }
      else => key.push_char(char)
    }
  }

  key
}
