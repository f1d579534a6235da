// Short ways to write the inputs of a test, and to have the program read them.
import ./clock { Millis }
import ./draft
import ./fit { Rate }
import ./performance { Performance }
import ./plan { Plan }
import ./sheet { Mistake }
import ./shorthand { Names }
import ./show { Show }

pub const stray_quote =
  "a quote in this row may take in the rows below it. Mend the quote, or put the cell on one line"

// Turns "a 2.5 b 0 c" into a sheet of one-second lines, with those pauses between them.
pub fn timing_sheet(outline: Str) -> Text {
  var text = "line,start,end\n", now = 0.0
  for index, word in outline.words().list() {
    if index % 2 == 0 {
      text.add("{word},{now.to_fixed(3)},{(now + 1.0).to_fixed(3)}\n")
      now += 1.0
    } else {
      now += word.to_float() else panic("every other word is a pause")
    }
  }

  text
}

// The performances are named night1, night2 and so on.
pub fn nights(outlines: [Str]) -> List<Performance> {
  var performances = List<Performance>()
  for index, outline in outlines {
    performances.push(performance.read("night{index + 1}", timing_sheet(outline)))
  }

  performances
}

// Each row has a cue, an earliest cue and a text.
pub fn draft_sheet(rows: Str) -> Text { "cue,earliest,text\n{rows}" }

// Takes main's steps from the performances and a sheet of descriptions to a plan. At the default
// rate, a word takes a second.
pub fn plan_of(
  performances: [Performance],
  drafts: Str = "cue,text",
  rate: Rate = 60,
  reach: Millis = 30_000,
  names: Names? = none,
  is_for_booth: Bool = false,
) -> Plan {
  matched = Show.of(performances)
  Plan.of(matched, draft.read(drafts, matched, names, is_for_booth), rate, reach, names)
}

// Returns the line and the message that `read` refuses a text with, or else "no mistake".
pub fn mistake_in<T>(read: fn(Str) -> T fails Mistake, text: Str) -> Text {
  _ = read(text) catch mistake { return "{mistake.file_line}: {mistake.message}" }
  "no mistake"
}
