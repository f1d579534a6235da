// The spreadsheets that a describer supplies, as CSV with a header row.
import csv
import unicode
import ./clock
import ./direction

// Something that's wrong with a sheet, and the line of its file to look at.
pub data Mistake { file_line: Int, message: Text }

pub type Row { pub readonly file_line: Int, cells: Cells }

type Cells = Map<Text, Text>

// How one kind of sheet is read. `marks_kept_in` is the column that keeps its direction marks.
pub data Format {
  columns: Columns,
  quote_rule: QuoteRule,
  split_check: SplitCheck? = none,
  marks_kept_in: Text? = none,
}

// The names of the columns that are read, in lower case. Any others are ignored.
pub data Columns { required: List<Text>, optional: List<Text> = [] }

// Two stray quotes, such as ditto marks, make one cell of all the rows between them, which is valid
// CSV. Such a cell has a line break and a separator. This says which of those cells are refused.
pub type QuoteRule =
  | refuse_all
  | refuse_if_two_times  // Verse is read, since it lacks a hidden row's start and end.

// A column that mustn't lose any of its words to an ignored neighbor. A message calls its cell a
// `noun`.
pub data SplitCheck { column: Text, noun: Text }

const separators: List<csv.Separator> = [',', ';', '\t', '|']

// Two labels, speakers, short forms or column names are the same if they have the same key.
pub fn match_key(cell: Str) -> Text { unicode.name_key(cell) }

// Returns the rows that aren't blank. Column names may be in any case, and in any order.
pub fn rows(text: Str, format: Format) -> List<Row> {
  // The header decides, since the rows may have more punctuation than separators. If nothing makes
  // a header, a guess is only needed to say what's wrong with it.
  separator = separators.first_where(each => makes_header(each, text, format.columns))
    else csv.guess_separator(text)
  read_rows(text, separator, format) catch csv.ParseError(error) {
    fail Mistake { file_line: error.line, message: "{error.kind.message()}" }
  }
}

// This refuses nothing, since what looks like a mistake may only come of the wrong separator.
fn makes_header(separator: csv.Separator, text: Str, columns: Columns) -> Bool {
  var reader = csv.reader(text, separator)
  header = read_header(edit reader, _ => {}) catch _ { return false }
  columns.required.all(column => header.has(column))
}

fn read_rows(text: Str, separator: csv.Separator, format: Format) -> List<Row> {
  var reader = csv.reader(text, separator)
  header = read_header(edit reader, at => refuse_stray_quotes(at, separator, format.quote_rule))
  refuse_wrong_columns(header, reader.line, format.columns)

  var found = List<Row>()
  while reader.next() {
    refuse_stray_quotes(reader, separator, format.quote_rule)
    if is_blank(reader.row) { continue }
    refuse_wrong_cell_count(reader, header)
    if format.split_check is some(check) { refuse_split(reader, header, format.columns, check) }
    found.push(Row {
      file_line: reader.line,
      cells: named(reader.row, header, format.marks_kept_in),
    })
  }

  found
}

// Returns the column names in the first row that isn't blank, if there is one. `check` is called on
// that row, and on each one before it.
fn read_header<E>(edit reader: csv.Reader, check: fn(csv.Reader) fails E) -> List<Text> {
  while reader.next() {
    check(reader)
    if not is_blank(reader.row) { return reader.row.map(name => match_key(name)) }
  }

  []
}

fn refuse_wrong_columns(header: [Text], file_line: Size, columns: Columns) {
  for column in columns.required + columns.optional {
    count = header.count(name => name == column)
    if count > 1 {
      fail csv.ParseError { line: file_line, kind: :duplicate_column }
    }

    if count == 0 and columns.required.has(column) {
      fail Mistake { file_line, message: "the header has no column named \"{column}\"" }
    }
  }
}

fn refuse_wrong_cell_count(reader: csv.Reader, header: [Text]) {
  if reader.row.size != header.size {
    fail csv.ParseError { line: reader.line, kind: :wrong_cell_count }
  }
}

fn refuse_stray_quotes(reader: csv.Reader, separator: csv.Separator, rule: QuoteRule) {
  if reader.row.any(cell => may_hide_rows(cell, separator, rule)) {
    message = "a quote in this row may take in the rows below it. "
      + "Mend the quote, or put the cell on one line"
    fail Mistake { file_line: reader.line, message }
  }
}

fn may_hide_rows(cell: Str, separator: csv.Separator, rule: QuoteRule) -> Bool {
  if not (cell.has(separator) and (cell.has('\n') or cell.has('\r'))) { return false }
  match rule {
    :refuse_all => true
    :refuse_if_two_times => {
      pieces = unicode.split_where(cell, c => c is '\n' | '\r' or c == Char(separator))
      pieces.count(piece => clock.parse(unicode.trim(piece), :down) is not none) >= 2
    }
  }
}

// An unquoted separator cuts a cell in two. If one half lands in an ignored column, only the space
// that starts the second half shows it.
fn refuse_split(reader: csv.Reader, header: [Text], columns: Columns, check: SplitCheck) {
  row = reader.row
  own = header.find(check.column) else return
  for beside in [own - 1, own + 1] {
    name = header.get(beside) else continue
    if columns.required.has(name) or columns.optional.has(name) { continue }
    second = row[max(own, beside)]
    if is_filled(row[own]) and is_filled(row[beside]) and starts_with_space(second) {
      message = "the {check.noun} may be split across two cells. "
        + "Put quotes around the text, or take out the space before \"{tidy(second)}\""
      fail Mistake { file_line: reader.line, message }
    }
  }
}

fn starts_with_space(cell: Str) -> Bool {
  cell.decode_char(0) is some((first, _)) and unicode.category(first) is :space_separator
}

fn is_filled(cell: Str) -> Bool { not unicode.trim(cell).is_empty() }

fn is_blank(row: [Text]) -> Bool { not row.any(cell => is_filled(cell)) }

fn named(row: [Text], header: [Text], marks_kept_in: Text?) -> Cells {
  var cells = Cells()
  for index, name in header {
    cells[name] = tidy(row[index], keeps_marks: marks_kept_in == name)
  }

  cells
}

// Puts a cell on one line, and makes it safe to print in a terminal.
fn tidy(cell: Str, keeps_marks: Bool = false) -> Text {
  one_line = unicode.words(cell).join(" ")

  // Most cells are printable ASCII, and copying those again would slow a large show.
  if one_line.bytes.all(byte => byte is ' '..='~') { return one_line }

  var tidied = ""
  tidied.reserve(one_line.size)
  for c in one_line.chars {
    is_replaced = c.is_unsafe_to_print() and not (keeps_marks and direction.is_mark(c))
    tidied.push_char(if is_replaced { '\u{fffd}' } else { c })
  }

  tidied
}

// Returns "" if the sheet has no such column.
pub fn Row.optional(self, column: Str) -> Text { @cells.get(column) else "" }

pub fn Row.required(self, column: Str) -> Text {
  cell = @optional(column)
  if cell.is_empty() { fail @mistake("the \"{column}\" cell is blank") }
  cell
}

pub fn Row.mistake(self, message: Str) -> Mistake { Mistake { file_line: @file_line, message } }
