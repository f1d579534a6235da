// The describer's draft descriptions, each tied to the pause after its cue.
import ./phrases
import ./sheet { match_key }
import ./shorthand { Names }
import ./show { Show }

// `text` is as she typed it, but `words` counts it as she says it, with its names written out.
// `pause`, `earliest` and `latest` are positions in the show's pauses.
pub data Draft { text: Text, words: Size, pause: Size, earliest: Size, latest: Size? = none }
  where words > 0 and earliest <= pause <= (latest else pause)

const format = sheet.Format {
  columns: sheet.Columns { required: ["cue", "text"], optional: ["earliest", "latest"] },
  quote_rule: :refuse_all,
  split_check: sheet.SplitCheck { column: "text", noun: "description" },
  marks_kept_in: "text",
}

// Returns the drafts in running order. Those with the same cue keep the sheet's order.
pub fn read(
  text: Str,
  show: Show,
  names: Names? = none,
  is_for_booth: Bool = false,
) -> List<Draft> {
  claim if succeeds { in_order(result) }
  claim if succeeds {
    every draft in result { is_counted(draft, names) }
  }

  // No row is lost.
  claim if succeeds and sheet.rows(text, format) returns rows {
    result.size == rows.size and every row in rows {
      any draft in result {
        read_draft(row, show, names, is_for_booth) returns read and read == draft
      }
    }
  }

  rows = sheet.rows(text, format)
  var drafts = rows.map(row => read_draft(row, show, names, is_for_booth))
  drafts.sort_by(draft => draft.pause)
  drafts
}

pub spec fn in_order(drafts: [Draft]) -> Bool {
  every j in 0..drafts.size {
    every i in 0..j { drafts[i].pause <= drafts[j].pause }
  }
}

// Whether a draft's words are those that she says for it.
pub spec fn is_counted(draft: Draft, names: Names?) -> Bool {
  shorthand.spoken_words(draft.text, names) returns _
    and shorthand.spoken_words(draft.text, names) == draft.words
}

fn read_draft(row: sheet.Row, show: Show, names: Names?, is_for_booth: Bool) -> Draft {
  claim if succeeds {
    result.text == row.optional("text")
      and result.words == shorthand.spoken_words(result.text, names)
  }

  claim if succeeds { follows(result.pause, row.optional("cue"), show) }
  claim if succeeds {
    if row.optional("earliest").is_empty() {
      result.earliest == result.pause
    } else {
      follows(result.earliest, row.optional("earliest"), show)
    }
  }

  claim if succeeds { (result.latest is none) == row.optional("latest").is_empty() }
  claim if succeeds and result.latest is some(last) { follows(last, row.optional("latest"), show) }

  pause = read_cue(row, "cue", show)

  // Unless she says otherwise, the event may be one that hasn't happened before its own cue.
  earliest = if row.optional("earliest").is_empty() {
    pause
  } else {
    read_cue(row, "earliest", show)
  }

  if earliest > pause {
    cue = row.required("cue")
    fail row.mistake("the cue \"{cue}\" comes before the earliest, \"{row.required("earliest")}\"")
  }

  latest: Size? = if row.optional("latest").is_empty() {
    none
  } else {
    read_cue(row, "latest", show)
  }

  if latest is some(last) and last < pause {
    cue = row.required("cue")
    fail row.mistake("the cue \"{cue}\" comes after the latest, \"{row.required("latest")}\"")
  }

  text = row.required("text")
  if names is some(known) and known.first_unknown(text) is some(short) {
    fail row.mistake("the names sheet has no short form \"{short}\"")
  }

  words = shorthand.spoken_words(text, names)
  if words == 0 { fail row.mistake("the description has no words") }
  if is_for_booth { refuse_wrong_brackets(row, names) }
  Draft { text, words, pause, earliest, latest }
}

// Only the booth script drops phrases, so the findings take brackets however they come.
fn refuse_wrong_brackets(row: sheet.Row, names: Names?) {
  text = row.required("text")
  if not phrases.are_paired(text) {
    fail row.mistake("the description's square brackets nest, or don't pair")
  }

  if phrases.needed_words(text, names) == 0 {
    fail row.mistake("the description has no word outside its square brackets")
  }
}

fn read_cue(row: sheet.Row, column: Str, show: Show) -> Size {
  label = row.required(column)
  line =
    show.running_order.find(label) else fail row.mistake("no performance has a line \"{label}\"")
  show.pause_after(line)
    else fail row.mistake("no pause follows \"{label}\". Time what ends it, such as a blackout")
}

// Whether a pause is the one after the line with this label.
spec fn follows(pause: Int, label: Str, show: Show) -> Bool {
  show.pauses.get(pause) is some(found)
    and match_key(show.running_order.lines[found.cue].label) == match_key(label)
}
