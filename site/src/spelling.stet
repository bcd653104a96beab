// Says when two spellings are one name.
import unicode

// Capitals don't tell two points apart.
pub fn is_same_name(name: Str, other: Str) -> Bool {
  unicode.name_key(name) == unicode.name_key(other)
}

// A buyer's name or an order's number goes on meaning the same if it fills in a blank, or only its
// capitals or spacing change.
pub fn continues(name: Str, earlier: Str) -> Bool {
  bare(earlier).is_empty() or bare(name) == bare(earlier)
}

fn bare(name: Str) -> Text {
  var letters = ""
  for letter in name.chars {
    if not letter.is_space() { letters.push_char(letter) }
  }

  unicode.name_key(letters)
}
