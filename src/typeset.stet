// Fitting text to a width. An SVG can't measure or wrap its text, so this estimates, a little
// generously, how wide it is in Helvetica or Arial. Widths and font sizes are in pixels.
import unicode
import unicode/wrapping

pub fn width(text: Str, size: Int) -> F64 {
  F64(size * text.char_list().sum(c => hundredths_of_em(c))) / 100.0
}

fn hundredths_of_em(c: Char) -> Int {
  match c {
    ' ' | 'i' | 'j' | 'l' | 'f' | 't' | 'I' | '.' | ',' | ':' | ';' | '\'' | '!' => 30
    'r' | '-' | '(' | ')' | '"' => 37
    'm' | 'w' | 'M' | 'W' | '@' | '%' | '…' | '—' => 100
    'A'..='Z' | '&' => 76
    '!'..='~' => 57
    else => unicode.char_width(c) * if unicode.is_upper(c) { 85 } else { 65 }
  }
}

// Breaks text into rows at its spaces, and inside any word that's wider than a row.
pub fn wrap(text: Str, size: Int, room: Int) -> List<Text> {
  var rows = List<Text>()
  for row in wrapping.at_spaces(text, F64(room), word => width(word, size)) {
    var rest = row[..]
    while not rest.is_empty() {
      piece = start_within(rest, size, F64(room))
      rows.push(piece)
      rest = rest[piece.size..]
    }
  }

  rows
}

// Returns as much of the start as fits, but always at least one character.
fn start_within(text: Str, size: Int, room: F64) -> Str {
  var bytes = 0, used = 0.0
  for character in unicode.graphemes(text) {
    used += width(character, size)
    if used > room + 0.01 and bytes > 0 { break }
    bytes += character.size
  }

  text[..bytes]
}

// Shortens text that's too wide by leaving off its end.
pub fn keep_start(text: Str, size: Int, room: Int) -> Text {
  if width(text, size) <= F64(room) { return text }
  kept = start_within(text, size, F64(room) - width("…", size))
  (words, cut_word) = kept.cut_last(' ')
  "{if cut_word is none { kept } else { words }}…"
}

// Shortens text that's too wide by leaving off its start.
pub fn keep_end(text: Str, size: Int, room: Int) -> Text {
  if width(text, size) <= F64(room) { return text }
  backward(keep_start(backward(text), size, room))
}

fn backward(text: Str) -> Text { unicode.graphemes(text).list().reversed().join("") }
