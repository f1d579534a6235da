// The describer's draft descriptions, each tied to the pause after its cue.
import ./fit
import ./sheet
import ./show { Show }

// `pause` and `earliest` are positions in the show's pauses.
pub data Draft { text: Text, words: Size, pause: Size, earliest: Size }
  where words > 0 and earliest <= pause

// Returns the drafts in running order. Those with the same cue keep the sheet's order.
pub fn read(text: Str, show: Show) -> List<Draft> {
  claim if succeeds { in_order(result) }

  var drafts = sheet.rows(text, ["cue", "text"]).map(row => read_draft(row, show))
  drafts.sort_by(draft => draft.pause)
  drafts
}

pub spec fn in_order(drafts: [Draft]) -> Bool {
  every j in 0..drafts.size {
    every i in 0..j { drafts[i].pause <= drafts[j].pause }
  }
}

fn read_draft(row: sheet.Row, show: Show) -> Draft {
  pause = read_cue(row, "cue", show)

  // Unless she says otherwise, the event may be one that hasn't happened before its own cue.
  earliest = if row.optional("earliest").is_empty() {
    pause
  } else {
    read_cue(row, "earliest", show)
  }

  if earliest > pause {
    cue = row.required("cue")
    fail row.mistake("the cue \"{cue}\" comes before the earliest, \"{row.required("earliest")}\"")
  }

  text = row.required("text")
  words = fit.count_words(text)
  if words == 0 { fail row.mistake("the description has no words") }
  Draft { text, words, pause, earliest }
}

fn read_cue(row: sheet.Row, column: Str, show: Show) -> Size {
  label = row.required(column)
  line = show.script.find(label) else fail row.mistake("no performance has a line \"{label}\"")
  show.pause_after(line)
    else fail row.mistake("no pause follows \"{label}\". Time what ends it, such as a blackout")
}
