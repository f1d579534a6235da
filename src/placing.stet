// Where each description goes in the booth script, and what's said of it there.
import ./draft { Draft }
import ./fit { Verdict }
import ./phrases
import ./plan { Plan }

pub type Place =
  | stays
  | moved(to: Size)
  | if_quiet  // It stays, in a pause that didn't always come.
  | left_out(cut: Int)

// `needed` counts the description's words without its optional phrases.
pub data Entry { draft: Draft, needed: Size, place: Place } where 0 < needed <= draft.words

// Returns the pause that it's spoken in, unless it's left out.
pub fn Entry.pause(self) -> Size? {
  match @place {
    :stays | :if_quiet => @draft.pause
    :moved(to) => to
    :left_out(_) => none
  }
}

// Returns an entry for each description, in running order. Their brackets have to be paired, with
// a word outside them.
pub fn entries(plan: Plan) -> List<Entry> {
  pauses = plan.show.pauses
  var placed = List<Entry>(), used = List<Size>.filled(pauses.size, 0)
  for found in plan.findings {
    own = found.draft.pause
    needed = fit.count_words(phrases.without_any(found.draft.text))
    verdict = fit.judge(needed, used[own], pauses[own], plan.rate)
    entry = Entry { draft: found.draft, needed, place: choose_place(verdict, found.move) }
    if entry.pause() is some(pause) { used[pause] += needed }
    placed.push(entry)
  }

  placed
}

// The verdict is on the words that are needed, behind those already placed in the same pause.
table choose_place(verdict: Verdict, move: Size?) -> Place {
  :safe         | _        => :stays
  _             | some(to) => :moved(to)
  :unsure       | none     => :if_quiet
  :overrun(cut) | none     => :left_out(cut)
}
