// How long words take to say, and whether they fit in a pause.
import unicode
import ./clock { Millis }
import ./direction
import ./pause { Pause }

// Words a minute. The limit only keeps a rate times a length inside an Int.
pub type Rate = Int where 1 <= it <= 10_000

pub type Verdict =
  | safe
  | overrun(cut: Int)
  | unsure  // It fits whenever the pause came, but the pause didn't always come.

// Counts what would be spoken: a dash, a stop or a square bracket separates words, and punctuation
// alone isn't one. A direction mark makes no difference.
pub fn count_words(text: Str) -> Size {
  spaced = without_stops(direction.without_marks(text)).replace("--", " ")
  pieces = unicode.split_where(spaced, c => separates(c) or is_unspaced(c))
  pieces.count(piece => piece.char_list().any(c => is_spoken(c)))
    + text.char_list().count(c => is_unspaced(c))
}

// Puts a space for each stop, except one that's inside a number such as 10:30 or 1,000.
fn without_stops(text: Str) -> Text {
  chars = text.char_list()
  var spaced = ""
  for at, c in chars {
    spaced.push_char(if is_stop(c) and not is_between_digits(chars, at) { ' ' } else { c })
  }

  spaced
}

pub fn is_stop(c: Char) -> Bool { c is '.' | ',' | ';' | ':' | '!' | '?' }

fn is_between_digits(chars: [Char], at: Size) -> Bool {
  [at - 1, at + 1].all(side => chars.get(side) is some(c) and unicode.is_digit(c))
}

fn separates(c: Char) -> Bool {
  c.is_space() or is_dash(c) or c is '…' | '‥' | '⋯' | '/' | '\u{ff0f}' | '[' | ']'
}

// Unicode files the hyphens with the dashes.
fn is_dash(c: Char) -> Bool {
  is_hyphen = c is '-' | '\u{2010}' | '\u{2011}' | '\u{58a}' | '\u{5be}' | '\u{fe63}' | '\u{ff0d}'
  unicode.category(c) is :dash_punctuation and not is_hyphen
}

// Chinese and Japanese have no spaces, so each character counts. Otherwise a whole sentence would
// pass for one word, and be marked safe.
fn is_unspaced(c: Char) -> Bool { unicode.script(c) is :han | :hiragana | :katakana }

fn is_spoken(c: Char) -> Bool {
  is_number = unicode.category(c) is :decimal_number | :letter_number | :other_number
  unicode.is_letter(c) or is_number or c is '&' | '%' | '+' | '=' | '@'
}

// Whether this many words take no longer than `length`, with nothing rounded.
pub spec fn can_say(words: Int, length: Int, rate: Int) -> Bool { words * 60_000 <= length * rate }

// Whether they can be said in every recording of the pause.
pub spec fn fits_as_recorded(words: Int, pause: Pause, rate: Int) -> Bool {
  every gap in pause.gaps {
    if gap is some(heard) and heard.next == pause.next { can_say(words, heard.length, rate) }
  }
}

// Whether every performance had the pause, and long enough to say them.
pub spec fn fits_every_night(words: Int, pause: Pause, rate: Int) -> Bool {
  every gap in pause.gaps {
    gap is some(heard) and heard.next == pause.next and can_say(words, heard.length, rate)
  }
}

// Returns the most whole words that can be said in a length of time.
pub fn words_within(length: Millis, rate: Rate) -> Int {
  claim result >= 0 and can_say(result, length, rate) and not can_say(result + 1, length, rate)

  length * rate / 60_000
}

// Rounds up to a millisecond, so that it's longer than a pause just when the words don't fit.
pub fn speaking_time(words: Int, rate: Rate) -> Int {
  claim can_say(words, result, rate) and not can_say(words, result - 1, rate)

  (words * 60_000).ceil_div(rate)
}

// Judges a description of `words` words, which has to wait for `ahead` others in the same pause.
pub fn judge(words: Size, ahead: Size, pause: Pause, rate: Rate) -> Verdict {
  claim is_right(result, words, ahead, pause, rate)

  spare = words_within(pause.shortest, rate) - ahead - words
  if spare < 0 { return :overrun(min(-spare, words)) }
  if pause.is_dependable() { :safe } else { :unsure }
}

pub spec fn is_right(verdict: Verdict, words: Int, ahead: Int, pause: Pause, rate: Int) -> Bool {
  total = ahead + words
  match verdict {
    :safe => fits_every_night(total, pause, rate)

    // If the words ahead fill the pause by themselves, the whole description has to go.
    :overrun(cut) => 0 <= cut <= words
      and not fits_as_recorded(total, pause, rate)
      and (cut == words or fits_as_recorded(total - cut, pause, rate))
      and not fits_as_recorded(total - cut + 1, pause, rate)

    :unsure => fits_as_recorded(total, pause, rate) and not fits_every_night(total, pause, rate)
  }
}
