// A description's optional phrases, which are in square brackets. They're found in the text as she
// typed it, so a bracket in a name's full form never makes one.
import ./direction
import ./fit
import ./shorthand { Names, spoken_words }

// Whether every bracket has its partner, and no pair is inside another.
pub fn are_paired(text: Str) -> Bool {
  pieces = text.split('[').list()
  not pieces[0].has(']') and pieces[1..].all(piece => piece.count("]") == 1)
}

// Counts the words that are left without any of the phrases.
pub fn needed_words(text: Str, names: Names?) -> Size { spoken_words(keep_first(text, 0), names) }

// Drops phrases, from the last to the first, until there are at most `most` words or no phrases.
// The result still has its short forms.
pub fn shortened(text: Str, most: Int, names: Names? = none) -> Text {
  claim spoken_words(result, names) <= most
    or spoken_words(result, names) == needed_words(text, names)

  // Keeping another phrase never makes for fewer words, so this can be a binary search.
  choices = List.filled_by(text.count("["), at => at + 1)
  kept = choices.partition_point(count => spoken_words(keep_first(text, count), names) <= most)
  prove kept == 0 or choices[kept - 1] == kept
  keep_first(text, kept)
}

// Keeps the first `kept` phrases, with their brackets, and drops the others.
fn keep_first(text: Str, kept: Int) -> Text {
  pieces = text.split('[').list()
  var result = "{pieces[0]}"
  for at, piece in pieces[1..] {
    if at < kept {
      result.add("[{piece}")
    } else {
      close_up(edit result, piece.cut(']').1 else panic("the brackets are paired"))
    }
  }

  result
}

// Joins what was on either side of a dropped phrase.
fn close_up(edit before: Text, after: Str) {
  before.truncate(before.trim_end().size)
  rest = after.trim_start()
  seen = direction.without_marks(rest)
  if not before.is_empty() and seen.decode_char(0) is some((first, _)) and not fit.is_stop(first) {
    before.add(" ")
  }

  before.add(rest)
}
