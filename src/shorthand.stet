// The describer's short forms for names, such as @M, and the full forms that she says for them.
import unicode
import ./direction
import ./fit
import ./performance { label_key }
import ./sheet

// Each full form is kept under its short form's key.
pub type Names { full_forms: Map<Text, Text> }

data Name { short: Text, full: Text }

const format = sheet.Format {
  columns: sheet.Columns { required: ["short", "full"] },
  quote_rule: :refuse_all,
  split_check: sheet.SplitCheck { column: "full", noun: "full form" },
}

pub fn read(text: Str) -> Names {
  // Each row's short form has that row's full form, so none is lost or replaced by another.
  claim if succeeds and sheet.rows(text, format) returns rows {
    result.full_forms.size == rows.size and every row in rows { is_kept(row, result.full_forms) }
  }

  var full_forms = Map<Text, Text>(), seen_at = Map<Text, Int>()
  rows = sheet.rows(text, format)
  for at, row in rows {
    invariant full_forms.size == at and every i in 0..at { is_kept(rows[i], full_forms) }
    invariant every key, _ in full_forms { seen_at.has(key) }

    name = read_name(row)
    key = label_key(name.short)
    if seen_at.get(key) is some(earlier) {
      fail row.mistake(
        "\"{name.short}\" is on line {earlier} too. Give each name its own short form"
      )
    }

    seen_at[key] = row.line
    full_forms[key] = name.full
  }

  Names { full_forms }
}

spec fn is_kept(row: sheet.Row, full_forms: Map<Text, Text>) -> Bool {
  read_name(row) returns name
    and label_key(name.short) returns _
    and full_forms.get(label_key(name.short)) == name.full
}

fn read_name(row: sheet.Row) -> Name {
  claim if succeeds {
    result.short == row.optional("short") and result.full == row.optional("full")
  }

  short = row.required("short")
  if leading_short(short) != short {
    fail row.mistake("the short form \"{short}\" may only have letters and digits")
  }

  full = row.required("full")
  if fit.count_words(full) == 0 { fail row.mistake("the full form has no words") }
  Name { short, full }
}

// `short` is without its @.
fn Names.full_form(self, short: Str) -> Text? { try @full_forms.get(label_key(short)) }

// Returns the first of a description's short forms that has no full form, without its @.
pub fn Names.first_unknown(self, text: Str) -> Text? {
  for piece in text.split('@').list()[1..] {
    short = leading_short(direction.without_marks(piece))
    if not short.is_empty() and @full_form(short) is none { return short }
  }

  none
}

// Returns a description as she says it. If there are names, they have to include all that it uses.
pub fn written_out(text: Str, names: Names?) -> Text {
  claim if names is none { result == text }

  known = names else return text
  pieces = text.split('@').list()
  var result = "{pieces[0]}"
  for piece in pieces[1..] {
    short = leading_short(direction.without_marks(piece))
    if short.is_empty() {
      result.add("@")
    } else {
      result.add(known.full_form(short) else panic("an unknown short form was refused"))
    }

    result.add(after_short(piece, short))
  }

  result
}

// Counts the words that she says for a description.
pub fn spoken_words(text: Str, names: Names?) -> Size { fit.count_words(written_out(text, names)) }

// Returns the letters and digits that a text starts with.
fn leading_short(text: Str) -> Str {
  if text.decode_char(0) is some((first, _)) and is_mark(first) { return "" }
  unicode.split_prefix_where(text, c => unicode.is_letter(c) or unicode.is_digit(c) or is_mark(c)).0
}

// Returns what follows the short form that a text starts with, after any direction marks that were
// inside it. She can't see those, so they don't make it another name.
fn after_short(text: Str, short: Str) -> Text {
  var rest = "", skipped = 0
  for c in text.chars {
    if skipped < short.size and not direction.is_mark(c) {
      skipped += c.utf8_size()
    } else {
      rest.push_char(c)
    }
  }

  rest
}

// An accent may be a character of its own, after its letter. If it ended a short form, @É could be
// taken for @E, who is somebody else.
fn is_mark(c: Char) -> Bool { unicode.category(c) is :nonspacing_mark | :spacing_mark }
