// The spreadsheets that a describer supplies, as CSV with a header row.
import csv
import printf
import unicode

// Something that's wrong with a sheet, and the line of its file to look at.
pub data Mistake { line: Int, message: Text }

pub type Row { pub readonly line: Int, cells: Map<Text, Text> }

// Returns the rows that aren't blank. Column names may be in any case, and in any order.
pub fn rows(text: Str, required_columns: [Str]) -> List<Row> {
  read_rows(text, required_columns) catch csv.ParseError(error) {
    fail Mistake { line: error.line, message: "{error.kind.message()}" }
  }
}

fn read_rows(text: Str, required_columns: [Str]) -> List<Row> {
  var reader = csv.named_reader(text, csv.guess_separator(text))
  reader.rename_columns(name => unicode.name_key(name))
  for column in required_columns {
    if not reader.names.any(name => name == column) {
      fail Mistake { line: 1, message: "the header has no column named \"{column}\"" }
    }
  }

  var found = List<Row>()
  while reader.next() {
    var cells = Map<Text, Text>()
    for index, name in reader.names { cells[name] = tidy(reader.row[index]) }
    if cells.any((_, cell) => not cell.is_empty()) { found.push(Row { line: reader.line, cells }) }
  }

  found
}

// Puts a cell on one line, and makes it safe to print in a terminal.
fn tidy(cell: Str) -> Text { printf.replace_control_chars(unicode.words(cell).join(" ")) }

// Returns "" if the sheet has no such column.
pub fn Row.optional(self, column: Str) -> Text { @cells.get(column) else "" }

pub fn Row.required(self, column: Str) -> Text {
  cell = @optional(column)
  if cell.is_empty() { fail @mistake("the \"{column}\" cell is blank") }
  cell
}

pub fn Row.mistake(self, message: Str) -> Mistake { Mistake { line: @line, message } }
