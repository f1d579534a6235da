// The spreadsheets that a describer supplies, as CSV with a header row.
import csv
import printf
import unicode
import ./clock
import ./direction

// Something that's wrong with a sheet, and the line of its file to look at.
pub data Mistake { line: Int, message: Text }

pub type Row { pub readonly line: Int, cells: Cells }

type Cells = Map<Text, Text>

// The names of the columns that are read, in lower case. Any others are ignored.
// `has_times` says that each row has a start and an end.
pub data Columns {
  required: List<Text>,
  optional: List<Text>,
  prose: Prose? = none,
  has_times: Bool = false,
}

// The column that she reads out, which mustn't lose any of its words to an ignored neighbor. A
// message calls its cell a `noun`. `keeps_marks` leaves its direction marks in.
pub data Prose { column: Text, noun: Text, keeps_marks: Bool = false }

const separators: List<csv.Separator> = [',', ';', '\t', '|']

// Returns the rows that aren't blank. Column names may be in any case, and in any order.
pub fn rows(text: Str, columns: Columns) -> List<Row> {
  // The header decides, since the rows may have more punctuation than separators. If nothing makes
  // a header, a guess is only needed to say what's wrong with it.
  separator =
    separators.first_where(each => has_header(text, each, columns)) else csv.guess_separator(text)
  read_rows(text, separator, columns) catch csv.ParseError(error) {
    fail Mistake { line: error.line, message: "{error.kind.message()}" }
  }
}

fn has_header(text: Str, separator: csv.Separator, columns: Columns) -> Bool {
  var reader = csv.reader(text, separator)
  while (reader.next() catch _ { return false }) {
    if not is_blank(reader.row) {
      names = column_names(reader.row)
      return columns.required.all(column => names.has(column))
    }
  }

  false
}

fn read_rows(text: Str, separator: csv.Separator, columns: Columns) -> List<Row> {
  var reader = csv.reader(text, separator)
  names = if next_filled_row(edit reader, separator, columns) {
    column_names(reader.row)
  } else {
    []
  }

  for column in columns.required + columns.optional {
    count = names.count(name => name == column)
    if count > 1 {
      fail csv.ParseError { line: reader.line, kind: :duplicate_column }
    }

    if count == 0 and columns.required.has(column) {
      fail Mistake { line: reader.line, message: "the header has no column named \"{column}\"" }
    }
  }

  var found = List<Row>()
  while next_filled_row(edit reader, separator, columns) {
    if reader.row.size != names.size {
      fail csv.ParseError { line: reader.line, kind: :wrong_cell_count }
    }

    if columns.prose is some(prose) and split_off(reader.row, names, columns) is some(rest) {
      message = "the {prose.noun} may be split across two cells. "
        + "Put quotes around the text, or take out the space before \"{tidy(rest)}\""
      fail Mistake { line: reader.line, message }
    }

    found.push(Row { line: reader.line, cells: named(reader.row, names, columns) })
  }

  found
}

// An unquoted separator cuts prose in two. If one half lands in an ignored column, only the
// space that starts the second half shows it. Returns that half.
fn split_off(row: [Text], names: [Text], columns: Columns) -> Text? {
  own = try names.find(try columns.prose?.column)
  for beside in [own - 1, own + 1] {
    name = names.get(beside) else continue
    if columns.required.has(name) or columns.optional.has(name) { continue }
    second = row[max(own, beside)]
    if is_filled(row[own]) and is_filled(row[beside]) and starts_with_space(second) {
      return second
    }
  }

  none
}

fn starts_with_space(cell: Str) -> Bool {
  cell.decode_char(0) is some((first, _)) and unicode.category(first) is :space_separator
}

fn is_filled(cell: Str) -> Bool { not unicode.trim(cell).is_empty() }

fn named(row: [Text], names: [Text], columns: Columns) -> Cells {
  var cells = Cells()
  for index, name in names {
    keeps_marks = columns.prose is some(prose) and prose.keeps_marks and prose.column == name
    cells[name] = if keeps_marks { tidy_with_marks(row[index]) } else { tidy(row[index]) }
  }

  cells
}

fn column_names(header: [Text]) -> List<Text> { header.map(name => unicode.name_key(name)) }

fn is_blank(row: [Text]) -> Bool { not row.any(cell => is_filled(cell)) }

fn next_filled_row(edit reader: csv.Reader, separator: csv.Separator, columns: Columns) -> Bool {
  while reader.next() {
    if reader.row.any(cell => may_hide_rows(cell, separator, columns)) {
      message = "a quote in this row may take in the rows below it. "
        + "Mend the quote, or put the cell on one line"
      fail Mistake { line: reader.line, message }
    }

    if not is_blank(reader.row) { return true }
  }

  false
}

// Two stray quotes, such as ditto marks, make one cell of all that's between them, which is valid
// CSV. A speech in verse has line breaks and commas too, but it lacks a hidden row's start and end.
fn may_hide_rows(cell: Str, separator: csv.Separator, columns: Columns) -> Bool {
  if not (cell.has(separator) and (cell.has('\n') or cell.has('\r'))) { return false }
  pieces = unicode.split_where(cell, c => c is '\n' | '\r' or c == Char(separator))
  not columns.has_times
    or pieces.count(piece => clock.parse(unicode.trim(piece), :down) is not none) >= 2
}

// Puts a cell on one line, and makes it safe to print in a terminal.
fn tidy(cell: Str) -> Text { printf.replace_control_chars(unicode.words(cell).join(" ")) }

fn tidy_with_marks(cell: Str) -> Text {
  var tidied = ""
  for c in unicode.words(cell).join(" ").chars {
    tidied.push_char(
      if c.is_unsafe_to_print() and not direction.is_mark(c) { '\u{fffd}' } else { c }
    )
  }

  tidied
}

// Returns "" if the sheet has no such column.
pub fn Row.optional(self, column: Str) -> Text { @cells.get(column) else "" }

pub fn Row.required(self, column: Str) -> Text {
  cell = @optional(column)
  if cell.is_empty() { fail @mistake("the \"{column}\" cell is blank") }
  cell
}

pub fn Row.mistake(self, message: Str) -> Mistake { Mistake { line: @line, message } }
