// Made-up sheets, with any of the separators, their columns in any order, and awkward text in them.
import random
import ./draft
import ./fixtures { nights, stray_quote }
import ./performance
import ./shorthand
import ./show { Show }

// Row n is for the line "Ln", which takes the first of its ten seconds.
const row_count = 6
const timing_columns: List<Text> = ["line", "start", "end", "speaker", "text", "notes", "notes"]
const draft_columns: List<Text> = ["cue", "earliest", "text", "notes", "notes"]
const name_columns: List<Text> = ["short", "full", "notes", "notes"]

// The first row of `cells` is the header.
data Sample { separator: csv.Separator, cells: List<List<Text>> }

// The cells that may say anything are made of `pieces`.
fn Sample.of(edit rng: random.Rng, columns: [Text], pieces: [Text]) -> Sample {
  var header = copy columns
  rng.shuffle(edit header)
  var cells: List<List<Text>> = [header]
  for n in 0..row_count {
    var row = List<Text>()
    for column in header {
      var prose = ""
      for _ in 0..rng.below(8) { prose.add(pieces[rng.below(pieces.size)]) }
      row.push(match column[..] {
        "line" | "cue" | "earliest" | "short" => "L{n}"
        "start" => "{n * 10}"
        "end" => "{n * 10 + 1}"
        "text" | "full" => if rng.chance(0.5) { "{prose}go" } else { "go{prose}" }
        else => prose
      })
    }

    cells.push(row)
  }

  separators: List<csv.Separator> = [',', ';', '\t', '|']
  Sample { separator: separators[rng.below(4)], cells }
}

// Returns the text column, as it should be shown.
fn Sample.texts(self) -> List<Text> {
  column = @cells[0].find("text") else panic("both sheets have one")
  @cells[1..].map(row => row[column].words().list().join(" "))
}

// Quotes the cells as a spreadsheet does, and puts blank rows among them.
fn Sample.exported(self, edit rng: random.Rng) -> Text {
  var writer = csv.Writer.for_programs(@separator)
  for row in @cells {
    if rng.chance(0.2) { writer.write_row(List<Text>.filled(rng.between(1, 9), " ")) }
    writer.write_row(row)
  }

  writer.take_text()
}

// Quotes nothing, so a quote is just part of what's said.
fn Sample.typed(self) -> Text { @cells.map(row => row.join("{Char(@separator)}")).join("\n") }

fn show() -> Show {
  Show.of(nights([List.filled_by(row_count + 1, n => "L{n}").join(" 9 ")]))
}

fn check_timings(timings: [performance.Timing]) {
  expect timings.map(timing => "{timing.line.label} {timing.start} {timing.end}")
    == List.filled_by(row_count, n => "L{n} {n * 10_000} {n * 10_000 + 1000}")
}

fn check_drafts(drafts: [draft.Draft]) {
  expect drafts.map(each => Int(each.pause)) == List.filled_by(row_count, n => Int(n))
}

fn check_names(names: shorthand.Names) {
  for n in 0..row_count { expect names.first_unknown("@L{n}") is none }
}

// Returns the row and column of each cell that starts with a space, and so makes a description and
// the note beside it look like one sentence.
fn Sample.seams(self) -> List<(Int, Int)> {
  header = @cells[0]
  var found = List<(Int, Int)>()
  for at, row in @cells {
    for second in 1..header.size {
      if header[second - 1..second + 1].sorted() == ["notes", "text"]
          and not row[second - 1].is_blank()
          and not row[second].is_blank()
          and row[second].starts_with(" ") {
        found.push((at, second))
      }
    }
  }

  found
}

// Returns the row and column of each cell that has a line break, a separator, and at least so many
// times. The only times that these sheets' prose can make are 1, 5, 51 and the like, and 1,5.
fn Sample.run_ons(self, least_times: Int) -> List<(Int, Int)> {
  separator = "{Char(@separator)}"
  var found = List<(Int, Int)>()
  for at, row in @cells {
    for column, cell in row {
      times = cell.replace(separator, "\n").lines().count(piece => {
        numbers = piece.trim().split(',').list()
        numbers.size <= 2 and numbers.all(number => number.to_u64() is not none)
      })

      if cell.has('\n') and cell.contains(separator) and times >= least_times {
        found.push((at, column))
      }
    }
  }

  found
}

fn Sample.put_on_one_line(edit self, row: Int, column: Int) {
  @cells[row][column] = @cells[row][column].replace("\n", " ")
}

test "whatever a spreadsheet exports is read, row for row, unless it looks split or run on" {
  pieces: List<Text> = ["word", " ", "1,5", "\"", "\n", ",\n", ";\n", ",", ";", "\t", "|"]
  var refused = 0, run_on_timings = 0, run_on_drafts = 0
  for seed in 0..2000 {
    var rng = random.new(u64(seed))
    var timed = Sample.of(edit rng, timing_columns[..rng.between(5, 7)], pieces)
    for (row, column) in timed.run_ons(least_times: 2) {
      expect performance.read("night", timed.exported(edit rng)) fails Mistake {
        message: stray_quote,
        ..,
      }

      run_on_timings += 1
      timed.put_on_one_line(row, column)
    }

    timings = performance.read("night", timed.exported(edit rng)).timings
    check_timings(timings)
    expect timings.map(timing => timing.line.text) == timed.texts()

    var drafted = Sample.of(edit rng, draft_columns[..rng.between(3, 5)], pieces)
    for (row, column) in drafted.run_ons(least_times: 0) {
      expect draft.read(drafted.exported(edit rng), show()) fails Mistake { .. }
      run_on_drafts += 1
      drafted.put_on_one_line(row, column)
    }

    for (row, column) in drafted.seams() {
      expect draft.read(drafted.exported(edit rng), show()) fails Mistake { .. }
      refused += 1
      drafted.cells[row][column] = "{drafted.cells[row][column].trim_start()}"
    }

    drafts = draft.read(drafted.exported(edit rng), show())
    check_drafts(drafts)
    expect drafts.map(each => each.text) == drafted.texts()
  }

  expect refused >= 200 and run_on_timings >= 100 and run_on_drafts >= 200
}

// Makes a sheet whose `column` has separators in one row. Quoted, `read` has to give all of that
// column whole, and as it's typed, has to refuse the row.
fn check_split(seed: Int, columns: [Text], column: Str, read: fn(Str) -> List<Text> fails Mistake) {
  var rng = random.new(u64(seed))
  var sample = Sample.of(edit rng, columns, ["word"])
  header = copy sample.cells[0]
  at = rng.between(1, row_count)
  text = header.find(column) else panic("the sheet has one")

  // She leaves out a note for each separator, so the row has as many cells as the header.
  notes = [header.find("notes"), header.find_last_where(name => name == "notes")]
  left_out = [notes[..1], notes[1..], notes[..]][rng.below(3)].filter_map(note => note)
  space = if rng.chance(0.8) { " " } else { "\u{a0}" }
  for _ in left_out {
    sample.cells[at][text].add("{Char(sample.separator)}{space}on")
  }

  whole = sample.cells[1..].map(row => row[text].replace(space, " ").words().list().join(" "))
  expect read(sample.exported(edit rng)) == whole

  for note in left_out.reversed() { _ = sample.cells[at].remove(note) }
  expect read(sample.typed()) fails Mistake { file_line: at + 1, .. }
}

test "a typed description with separators in it is refused, and with quotes is read whole" {
  for seed in 0..2000 {
    check_split(
      seed,
      draft_columns,
      "text",
      text => draft.read(text, show()).map(each => each.text),
    )
  }
}

test "so is a full form, before any of it is scripted" {
  // If the split displaces the short form, it's the description on that line that's refused.
  drafts = "cue,text\n" + List.filled_by(row_count, n => "L{n},@L{n}\n").join("")
  for seed in 0..2000 {
    check_split(seed, name_columns, "full", text => {
      names = shorthand.read(text)
      draft.read(drafts, show(), names).map(each => shorthand.written_out(each.text, names))
    })
  }
}

// Opens a quote at the start of some cell, and closes one at the end of another or the same one.
fn Sample.add_quotes(edit self, edit rng: random.Rng) {
  from = rng.between(1, row_count)
  to = rng.between(from, row_count)
  opened = rng.below(@cells[0].size)
  closed = if rng.chance(0.7) { opened } else { rng.below(@cells[0].size) }
  @cells[from][opened].insert(0, "\"")
  @cells[to][closed].add("\"")
}

test "a typed sheet with quotes anywhere is refused, or else loses no row" {
  var accepted = 0
  for seed in 0..2000 {
    var rng = random.new(u64(seed))
    var timed = Sample.of(edit rng, timing_columns[..rng.between(5, 7)], ["word", " "])
    var drafted = Sample.of(edit rng, draft_columns[..rng.between(3, 5)], ["word", " "])
    for _ in 0..rng.between(1, 2) {
      timed.add_quotes(edit rng)
      drafted.add_quotes(edit rng)
    }

    {
      check_timings(performance.read("night", timed.typed()).timings)
      accepted += 1
    } catch _ {}

    {
      check_drafts(draft.read(drafted.typed(), show()))
      accepted += 1
    } catch _ {}
  }

  expect accepted >= 500
}

// Opens a quote in some row, even the header, and closes it in the same column further down. Either
// quote may be a ditto mark, or be on words that have a separator. Returns the line that it opens
// on.
fn Sample.run_on(edit self, edit rng: random.Rng) -> Int {
  from = rng.below(row_count)
  to = rng.between(from + 1, row_count)
  column = rng.below(@cells[0].size)
  for row in [from, to] {
    if row == 0 { continue }
    match rng.below(3) {
      0 => @cells[row][column] = ""
      1 => @cells[row][column].add("{Char(@separator)} on")
      else => {}
    }
  }

  @cells[from][column].insert(0, "\"")
  @cells[to][column].add("\"")
  from + 1
}

test "a quote that takes in a row is refused where it opens, whatever it's on" {
  for seed in 0..2000 {
    var rng = random.new(u64(seed))
    pieces: List<Text> = ["word", "7"]
    var timed = Sample.of(edit rng, timing_columns[..rng.between(5, 7)], pieces)
    var drafted = Sample.of(edit rng, draft_columns[..rng.between(3, 5)], pieces)
    var named = Sample.of(edit rng, name_columns[..rng.between(2, 4)], pieces)
    check_names(shorthand.read(named.typed()))

    timed_line = timed.run_on(edit rng)
    expect performance.read("night", timed.typed()) fails Mistake { file_line: timed_line, .. }
    drafted_line = drafted.run_on(edit rng)
    expect draft.read(drafted.typed(), show()) fails Mistake { file_line: drafted_line, .. }
    named_line = named.run_on(edit rng)
    expect shorthand.read(named.typed()) fails Mistake { file_line: named_line, .. }
  }
}
