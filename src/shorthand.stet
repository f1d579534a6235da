// The describer's short forms for names, such as @M, and the full forms that she says for them.
import unicode
import ./direction
import ./fit
import ./sheet { match_key }

// Each full form is kept under its short form's key.
pub type Names { full_forms: Map<Text, Text> }

data Name { short: Text, full: Text }

const format = sheet.Format {
  columns: sheet.Columns { required: ["short", "full"] },
  quote_rule: :refuse_all,
  split_check: sheet.SplitCheck { column: "full", noun: "full form" },
}

pub fn read(text: Str) -> Names {
  // Each row's short form has that row's full form, so none is lost or replaced by another.
  claim if succeeds and sheet.rows(text, format) returns rows {
    result.full_forms.size == rows.size and every row in rows { is_kept(row, result.full_forms) }
  }

  var full_forms = Map<Text, Text>(), seen_at = Map<Text, Int>()
  rows = sheet.rows(text, format)
  for at, row in rows {
    invariant full_forms.size == at and every i in 0..at { is_kept(rows[i], full_forms) }
    invariant every key, _ in full_forms { seen_at.has(key) }

    name = read_name(row)
    key = match_key(name.short)
    if seen_at.get(key) is some(earlier) {
      fail row.mistake(
        "\"{name.short}\" is on line {earlier} too. Give each name its own short form"
      )
    }

    seen_at[key] = row.file_line
    full_forms[key] = name.full
  }

  Names { full_forms }
}

spec fn is_kept(row: sheet.Row, full_forms: Map<Text, Text>) -> Bool {
  read_name(row) returns name
    and match_key(name.short) returns _
    and full_forms.get(match_key(name.short)) == name.full
}

fn read_name(row: sheet.Row) -> Name {
  claim if succeeds {
    result.short == row.optional("short") and result.full == row.optional("full")
  }

  short = row.required("short")
  if leading_short(short) != short {
    fail row.mistake("the short form \"{short}\" may only have letters and digits")
  }

  full = row.required("full")
  if fit.count_words(full) == 0 { fail row.mistake("the full form has no words") }
  Name { short, full }
}

// `short` is without its @.
fn Names.full_form(self, short: Str) -> Text? { try @full_forms.get(match_key(short)) }

// Returns the first of a description's short forms that has no full form, without its @.
pub fn Names.first_unknown(self, text: Str) -> Text? {
  for mention in mentions(text) {
    if not mention.short.is_empty() and @full_form(mention.short) is none { return mention.short }
  }

  none
}

// Returns a description as she says it. If there are names, they have to include all that it uses.
pub fn written_out(text: Str, names: Names?) -> Text {
  claim if names is none { result == text }

  known = names else return text
  var result = "{text.cut('@').0}"
  for mention in mentions(text) {
    if mention.short.is_empty() {
      result.add("@")
    } else {
      result.add(known.full_form(mention.short) else panic("an unknown short form was refused"))
    }

    result.add(mention.rest())
  }

  result
}

// Counts the words that she says for a description.
pub fn spoken_words(text: Str, names: Names?) -> Size { fit.count_words(written_out(text, names)) }

// What's typed after one @, as far as the next. `short` is the short form that it starts with, and
// is empty if the @ is ordinary text.
data Mention { typed: Str, short: Text }

// She can't see a direction mark, so one inside a short form doesn't make it another name.
fn mentions(text: Str) -> List<Mention> {
  text.split('@')
    .list()[1..]
    .map(typed => Mention { typed, short: leading_short(direction.without_marks(typed)) })
}

// Returns what follows the short form, after any direction marks that were inside it.
fn Mention.rest(self) -> Text {
  var rest = "", skipped = 0
  for c in @typed.chars {
    if skipped < @short.size and not direction.is_mark(c) {
      skipped += c.utf8_size()
    } else {
      rest.push_char(c)
    }
  }

  rest
}

// Returns the letters and digits that a text starts with.
fn leading_short(text: Str) -> Str {
  if text.decode_char(0) is some((first, _)) and is_accent(first) { return "" }
  unicode.split_prefix_where(text, c => is_in_short_form(c)).0
}

fn is_in_short_form(c: Char) -> Bool { unicode.is_letter(c) or unicode.is_digit(c) or is_accent(c) }

// An accent or a vowel sign may be a character of its own, after its letter. If it ended a short
// form, @É could be taken for @E, who is somebody else.
fn is_accent(c: Char) -> Bool { unicode.category(c) is :nonspacing_mark | :spacing_mark }
