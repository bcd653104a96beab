// Prepares a name to be shown, printed or copied. Urdu runs from right to left, and would tear a
// size in the name apart, or turn round the arrow or the figures after it. So the name gets
// Unicode's invisible marks of direction, which work in a plain message too. They're never saved.
import unicode

const left_to_right_mark = "\u{200E}"
const begin_left_to_right = "\u{2066}"
const begin_right_to_left = "\u{2067}"
const end_direction = "\u{2069}"
const no_break_space: Char = '\u{A0}'

// In a narrow column, a line that ended inside a size would leave its halves on either side of the
// Urdu. So there the space after a figure is one that doesn't break.
pub fn set_apart(name: Str, is_narrow: Bool = false) -> Text {
  // Marks that were pasted in with the name could undo these.
  var letters = List<Char>()
  for letter in name.chars {
    if not is_direction_mark(letter) { letters.push(letter) }
  }

  if not letters.any(is_right_to_left) { return text_of(letters) }
  runs = runs_in(letters)
  if runs.is_empty() { return text_of(letters) + left_to_right_mark }

  // A name that begins in Urdu is still read from its right.
  is_urdu_first = letters[..runs[0].0].any(is_urdu_letter)
  var shown = "{if is_urdu_first { begin_right_to_left } else { begin_left_to_right }}", done = 0
  for (from, to) in runs {
    shown += text_of(letters[done..from]) + begin_left_to_right
    for at in from..to {
      letter = letters[at]
      is_held = is_narrow and letter == ' ' and is_figure(letters[at - 1])
      shown.push_char(if is_held { no_break_space } else { letter })

      // Arabic figures and signs would turn round even here.
      if is_right_to_left(letter) { shown += left_to_right_mark }
    }

    shown += end_direction
    done = to
  }

  shown + text_of(letters[done..]) + end_direction
}

// Where each run of figures and Latin letters begins and ends, with its spaces and signs.
fn runs_in(letters: [Char]) -> List<(Size, Size)> {
  var runs = List<(Size, Size)>()
  for (from, to) in stretches_between(goes_with_urdu(letters)) {
    stretch = letters[from..to]
    if not stretch.any(is_figure_or_latin) { continue }
    first = stretch.find_where(can_end_run) else panic("a figure or a letter can end a run")
    last = stretch.find_last_where(can_end_run) else first
    runs.push((from + first, from + last + 1))
  }

  runs
}

// That's its letters, the signs in a word that's otherwise all Urdu, and any brackets around it.
fn goes_with_urdu(letters: [Char]) -> List<Bool> {
  var is_urdu = letters.map(is_urdu_letter)
  for (from, to) in stretches_between(letters.map(it => it.is_space())) {
    word = letters[from..to]
    if word.any(is_urdu_letter) and not word.any(is_figure_or_latin) {
      is_urdu[from..to].fill(true)
    }
  }

  var opened = List<Size>()
  for at, letter in letters {
    if letter is '(' | '[' { opened.push(at) }
    if letter is ')' | ']' and opened.pop() is some(from) and is_urdu[from..at].has(true) {
      is_urdu[from] = true
      is_urdu[at] = true
    }
  }

  is_urdu
}

fn stretches_between(is_break: [Bool]) -> List<(Size, Size)> {
  var found = List<(Size, Size)>(), from: Size = 0
  for at in 0..=is_break.size {
    if at < is_break.size and not is_break[at] { continue }
    if from < at { found.push((from, at)) }
    from = at + 1
  }

  found
}

// These are Unicode's blocks for Urdu and the other such scripts, with their figures and signs.
fn is_right_to_left(letter: Char) -> Bool {
  letter is '\u{590}'..='\u{8FF}' | '\u{FB1D}'..='\u{FDFF}' | '\u{FE70}'..='\u{FEFC}'
    or letter is '\u{10800}'..='\u{10FFF}' | '\u{1E800}'..='\u{1EFFF}'
}

fn is_urdu_letter(letter: Char) -> Bool { is_right_to_left(letter) and unicode.is_letter(letter) }

fn is_figure(letter: Char) -> Bool {
  unicode.category(letter) is :decimal_number | :letter_number | :other_number
}

fn is_figure_or_latin(letter: Char) -> Bool {
  is_figure(letter) or (unicode.is_letter(letter) and not is_right_to_left(letter))
}

// A space or an Urdu comma at the end of a run lies between it and the Urdu.
fn can_end_run(letter: Char) -> Bool {
  is_figure_or_latin(letter) or not (letter.is_space() or is_right_to_left(letter))
}

fn is_direction_mark(letter: Char) -> Bool {
  letter is '\u{61C}' | '\u{200E}' | '\u{200F}' | '\u{202A}'..='\u{202E}' | '\u{2066}'..='\u{2069}'
}

fn text_of(letters: [Char]) -> Text {
  var text = ""
  for letter in letters { text.push_char(letter) }
  text
}
