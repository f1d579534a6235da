// Which way text reads.
import unicode

// Whether more than half of a text's letters are from right-to-left alphabets.
pub fn reads_from_right(text: Str) -> Bool {
  if text.is_ascii() { return false }
  letters = text.char_list().filter(c => unicode.is_letter(c))
  2 * letters.count(c => is_right_to_left(c)) > letters.size
}

// Unicode keeps these ranges for Hebrew, Arabic and the other right-to-left alphabets.
fn is_right_to_left(letter: Char) -> Bool {
  letter is '\u{590}'..='\u{8ff}' | '\u{fb1d}'..='\u{fdff}' | '\u{fe70}'..='\u{feff}'
    | '\u{10800}'..='\u{10fff}' | '\u{1e800}'..='\u{1efff}'
}

// The invisible marks that come with pasted Hebrew or Arabic. Unlike the other codes that set a
// direction, they can't turn the letters of a word around.
pub fn is_mark(c: Char) -> Bool { c is '\u{200e}' | '\u{200f}' | '\u{61c}' }

pub fn without_marks(text: Str) -> Text { unicode.split_where(text, c => is_mark(c)).join("") }
