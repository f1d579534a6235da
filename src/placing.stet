// Where each description goes in the booth script, and what's said of it there.
import ./draft { Draft }
import ./fit { Rate, Verdict }
import ./pause { Pause }
import ./phrases
import ./plan { Plan }

pub type Place =
  | stays
  | moved(to: Size)
  | if_quiet  // It stays, in a pause that didn't always come.
  | left_out(cut: Int)

// `needed` counts the description's words without its optional phrases. `text` is what the script
// prints, and `words` counts that.
pub data Entry { draft: Draft, needed: Size, place: Place, text: Text, words: Size }
  where 0 < needed <= draft.words

// Returns the pause that it's spoken in, unless it's left out.
pub fn Entry.pause(self) -> Size? {
  match @place {
    :stays | :if_quiet => @draft.pause
    :moved(to) => to
    :left_out(_) => none
  }
}

// Returns an entry for each description, in running order. Their brackets have to be paired, with
// a word outside them.
pub fn entries(plan: Plan) -> List<Entry> {
  var placed = place_whole(plan)
  drop_phrases(edit placed, plan.show.pauses, plan.rate)
  placed
}

fn place_whole(plan: Plan) -> List<Entry> {
  pauses = plan.show.pauses
  var placed = List<Entry>(), used = List<Size>.filled(pauses.size, 0)
  for found in plan.findings {
    draft = found.draft
    needed = fit.count_words(phrases.without_any(draft.text))
    verdict = fit.judge(needed, used[draft.pause], pauses[draft.pause], plan.rate)
    place = choose_place(verdict, found.move)
    entry = Entry { draft, needed, place, text: draft.text, words: draft.words }
    if entry.pause() is some(pause) { used[pause] += needed }
    placed.push(entry)
  }

  placed
}

// The verdict is on the words that are needed, behind those already placed in the same pause.
table choose_place(verdict: Verdict, move: Size?) -> Place {
  :safe         | _        => :stays
  _             | some(to) => :moved(to)
  :unsure       | none     => :if_quiet
  :overrun(cut) | none     => :left_out(cut)
}

// Drops phrases, from each pause's last to its first, just until what's there fits.
fn drop_phrases(edit placed: List<Entry>, pauses: [Pause], rate: Rate) {
  var spare = pauses.map(pause => fit.words_within(pause.shortest, rate))
  for entry in placed {
    if entry.pause() is some(pause) { spare[pause] -= entry.words }
  }

  for at in reverse 0..placed.size {
    pause = placed[at].pause() else continue
    if spare[pause] >= 0 { continue }
    room = spare[pause] + placed[at].words
    text = phrases.shortened(placed[at].draft.text, room)
    words = fit.count_words(text)
    placed[at] = Entry { ..placed[at], text, words }
    spare[pause] = room - words
  }
}
