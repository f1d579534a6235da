// Which way text reads.
import unicode

// The invisible marks that come with pasted Hebrew or Arabic. Unlike the other codes that set a
// direction, they can't turn the letters of a word around.
pub fn is_mark(c: Char) -> Bool { c is '\u{200e}' | '\u{200f}' | '\u{61c}' }

pub fn without_marks(text: Str) -> Text { unicode.split_where(text, c => is_mark(c)).join("") }
