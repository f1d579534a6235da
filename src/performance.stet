// The line timings of one performance, and the silences between its lines.
import ./clock { Millis }
import ./sheet { match_key }

// A line of the play. Its label is what identifies it from one performance to the next.
pub data Line { label: Text, speaker: Text = "", text: Text = "" }

// `file_line` is where its row starts in its sheet.
pub data Timing { line: Line, start: Millis, end: Millis, file_line: Int }

// `last` is the position of the timing whose end starts the silence.
pub data Silence { last: Size, start: Millis, length: Millis }

pub type Performance { pub readonly name: Text, pub readonly timings: List<Timing> }
  // This lets a spec function compare the labels.
  claim every timing in @timings { match_key(timing.line.label) returns _ }

  claim every timing in @timings { timing.start <= timing.end }

  // The timings are in the order that their lines began, and no line is timed twice.
  claim every j in 0..@timings.size {
    every i in 0..j { @timings[i].start <= @timings[j].start }
  }
  claim every j in 0..@timings.size {
    every i in 0..j {
      match_key(@timings[i].line.label) != match_key(@timings[j].line.label)
    }
  }

const format = sheet.Format {
  columns: sheet.Columns { required: ["line", "start", "end"], optional: ["speaker", "text"] },
  quote_rule: :refuse_if_two_times,
}

pub fn read(name: Str, text: Str) -> Performance {
  // No row is lost.
  claim if succeeds and sheet.rows(text, format) returns rows {
    result.timings.size == rows.size and every row in rows {
      read_timing(row) returns timing and result.timings.has(timing)
    }
  }

  var timings = List<Timing>(), seen_at = Map<Text, Int>()
  rows = sheet.rows(text, format)
  for at, row in rows {
    invariant timings.size == at
      and every i in 0..at { read_timing(rows[i]) returns timing and timing == timings[i] }
    invariant every each in timings { match_key(each.line.label) returns _ }
    invariant every each in timings { each.start <= each.end }
    invariant every each in timings { seen_at.has(match_key(each.line.label)) }
    invariant every j in 0..timings.size {
      every i in 0..j {
        match_key(timings[i].line.label) != match_key(timings[j].line.label)
      }
    }

    timing = read_timing(row)
    label = timing.line.label
    if seen_at.get(match_key(label)) is some(earlier) {
      fail row.mistake("\"{label}\" is on line {earlier} too. Give a repeat a label of its own")
    }

    seen_at[match_key(label)] = row.file_line
    timings.push(timing)
  }

  if timings.size < 2 {
    fail sheet.Mistake { file_line: 1, message: "it takes two timed lines to make a pause" }
  }

  timings.sort_by(timing => timing.start)
  Performance { name, timings }
}

fn read_timing(row: sheet.Row) -> Timing {
  label = row.required("line")

  // Lines are rounded outward, so that rounding never makes a pause longer.
  start = read_time(row, "start", :down)
  end = read_time(row, "end", :up)
  if end < start { fail row.mistake("\"{label}\" ends before it starts") }

  line = Line { label, speaker: row.optional("speaker"), text: row.optional("text") }
  Timing { line, start, end, file_line: row.file_line }
}

fn read_time(row: sheet.Row, column: Str, rounding: clock.Rounding) -> Millis {
  cell = row.required(column)
  clock.parse(cell, rounding)
    else fail row.mistake("the {column} \"{cell}\" isn't a time such as 75.5, 1:15.5 or 0:01:15.5")
}

// Returns the silence after each line but the last. Where lines overlap, it only begins once
// everybody has stopped, so it may have no length.
pub fn silences(timings: [Timing]) -> List<Silence> {
  claim result.size == max(timings.size - 1, 0)
  claim every at, silence in result { is_silence_after(timings, at, silence.start, silence.length) }
  claim every at, silence in result { ends_last(timings, at, silence.last) }

  var found = List<Silence>(), last: Size = 0
  for next in 1..timings.size {
    if timings[next - 1].end >= timings[last].end { last = next - 1 }
    start = timings[last].end
    found.push(Silence { last, start, length: max(timings[next].start - start, 0) })
  }

  found
}

pub spec fn is_silence_after(timings: [Timing], at: Int, start: Int, length: Int) -> Bool {
  0 <= at < timings.size - 1
    // Every line so far has ended when a silence starts, and it starts as one of them ends.
    and every i in 0..at + 1 { timings[i].end <= start }
    and any i in 0..at + 1 { timings[i].end == start }
    // It lasts until the next line starts.
    and length == max(timings[at + 1].start - start, 0)
}

// Whether the line at `last` is the last to end of those up to `at`. In a tie, it's the later one.
pub spec fn ends_last(timings: [Timing], at: Int, last: Int) -> Bool {
  0 <= last <= at < timings.size
    and every i in 0..last { timings[i].end <= timings[last].end }
    and every i in last + 1..at + 1 { timings[i].end < timings[last].end }
}
