// Writes the marks visibly: > and < begin a direction, | ends one, and ' is a left-to-right mark.
// U stands for an Urdu word, since an editor would turn these lines round too.
fn marked(name: Str) -> Text {
  set_apart(name.replace("U", "نوک"))
    .replace("نوک", "U")
    .replace(begin_left_to_right, ">")
    .replace(begin_right_to_left, "<")
    .replace(end_direction, "|")
    .replace(left_to_right_mark, "'")
}

test marked {
  ""                      => ""
  "Kelly – 5⅝\u{2033}"    => "Kelly – 5⅝\u{2033}"
  "U U"                   => "U U'"
  "U U 5½ in"             => "<U U >5½ in||"
  "U 5 1/2 in U ±0.1"     => "<U >5 1/2 in| U >±0.1||"
  "Kelly U 5 in"          => ">>Kelly| U >5 in||"
  "U: .5\u{60C} U"        => "<U: >.5|\u{60C} U|"
  "U (5 in)"              => "<U >(5 in)||"
  "U (5 U #3 (B))"        => "<U (>5| U >#3 (B)|)|"
  "U \u{666} \u{663}"     => "<U >\u{666}' \u{663}'||"
  "U 5\u{200F} \u{2069}A" => "<U >5 A||"
}

test "in a narrow column, no line can end inside a size that's beside Urdu" {
  expect set_apart("نوک 5 1/2 in max", is_narrow: true).contains("5\u{A0}1/2\u{A0}in max")
  expect set_apart("Tip 5 1/2 in", is_narrow: true) == "Tip 5 1/2 in"
}

type Piece = Int where 0 <= it <= 13

const pieces: List<Text> = [
  "نوک",
  "نوک",
  " ",
  " ",
  "5",
  "½",
  "in",
  "/",
  "(",
  ")",
  "\u{60C}",
  "\u{666}",
  "\u{64E}",
  "\u{2067}",
]

test "a name keeps its letters, ends each direction that it begins, and has its figures in runs" (
  chosen: List<Piece>,
) {
  name = chosen.map(it => pieces[it]).join("")
  var depth = 0, plain = ""
  for letter in set_apart(name).chars {
    match letter {
      '\u{2066}' | '\u{2067}' => depth += 1
      '\u{2069}' => depth -= 1
      '\u{200E}' => {}
      else => plain.push_char(letter)
    }

    expect 0 <= depth <= 2
    if name.contains("نوک") and letter is '5' | '½' | 'i' | '\u{666}' { expect depth == 2 }
    if letter == 'ن' { expect depth < 2 }
  }

  expect depth == 0 and plain == name.replace("\u{2067}", "")
}
