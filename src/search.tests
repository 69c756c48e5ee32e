// A piece of a name. Its spellings are the same in the files, and a search takes it for `heard`.
data Piece { spellings: List<Str>, heard: Str }

const pieces: List<Piece> = [
  Piece { spellings: [" ", "  ", "\t", "\u{a0}"], heard: "" },
  Piece { spellings: ["'", "’", "ʼ"], heard: "" },
  Piece { spellings: ["-"], heard: "" },
  Piece { spellings: ["+"], heard: "" },
  Piece { spellings: ["n", "N"], heard: "n" },
  Piece { spellings: ["ñ", "Ñ", "n\u{303}"], heard: "n" },
  Piece { spellings: ["ı", "I", "i", "İ"], heard: "i" },
  Piece { spellings: ["1"], heard: "1" },
  Piece { spellings: ["½"], heard: "½" },
  Piece { spellings: ["¼"], heard: "¼" },
  Piece { spellings: ["Ⅱ", "ⅱ"], heard: "Ⅱ" },
  Piece { spellings: ["र"], heard: "र" },
  Piece { spellings: ["\u{940}"], heard: "\u{940}" },  // Hindi's vowel signs ī and u
  Piece { spellings: ["\u{941}"], heard: "\u{941}" },
]

// Two pieces, and a spelling for each. With so few, names are often nearly the same.
data Name { first: u8, second: u8, spelling: u8 }

fn Name.parts(self) -> (Int, Int) { (Int(@first) % pieces.size, Int(@second) % pieces.size) }

fn Name.written(self) -> Text {
  (first, second) = (pieces[@parts().0].spellings, pieces[@parts().1].spellings)
  "A{first[Int(@spelling) % first.size]}{second[Int(@spelling) / 4 % second.size]}z"
}

fn Name.heard(self) -> Text { "A{pieces[@parts().0].heard}{pieces[@parts().1].heard}z" }

test "a search lists the same names first, then those that are heard alike, each in order" (
  typed: Name,
  spelling: u8,
) {
  count = u8(pieces.size)
  names = List.filled_by(pieces.size * pieces.size, at => {
    Name { first: u8(at) / count, second: u8(at) % count, spelling: spelling +% u8(at) }
  })

  all = List.filled_by(names.size, at => Size(at))
  same = all.filter(at => names[at].parts() == typed.parts())
  alike = all.filter(at => not same.has(at) and names[at].heard() == typed.heard())
  found = Index.new(names.map(name => name.written())).find(typed.written())
  expect found.first_items(same.size + alike.size) == same + alike

  // Other names can only match if a space splits what was typed into two words.
  rest = found[same.size + alike.size..]
  expect rest.is_sorted() and (typed.parts().0 == 0 or typed.parts().1 == 0 or rest.is_empty())
}

test "a whole name comes before an older one that has any one character more" (
  name: Text,
  extra: Char,
) {
  expect Index.new(["{name}a{extra}z", "{name}az"]).find("{name}az").first() == 1
}

test "every number and vowel sign counts in a search, and no punctuation, space or accent does" {
  for code in 0..u32(0x11_0000) {
    char = Char.of(code) else continue
    label = unicode.category(char).label
    is_accent = '\u{300}' <= char <= '\u{344}'

    // Those of Devanagari, Bengali, Tamil, Thai and Tibetan, both beside and over their letters.
    is_vowel_sign = char is '\u{93e}'..='\u{94c}' | '\u{9be}'..='\u{9c4}' | '\u{bbe}'..='\u{bc2}'
      | '\u{e34}'..='\u{e39}' | '\u{f71}'..='\u{f7d}'

    if label.starts_with("N") or is_vowel_sign {
      expect Index.new(["Az", "A{char}z"]).find("a{char}z") == [1]
    } else if label.starts_with("P") or char.is_space() or is_accent {
      expect Index.new(["A{char}z"]).find("az") == [0]
    }
  }
}
