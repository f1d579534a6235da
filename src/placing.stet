// Where each description goes in the booth script, and what's said of it there.
part proofs/placing

import ./draft { Draft }
import ./fit { Rate, Verdict }
import ./moves
import ./pause { Pause }
import ./phrases
import ./plan { Plan, is_within_limits }
import ./review { Finding }
import ./shorthand { Names }
import ./show { Show }
import ./timed

pub type Place =
  | stays
  | moved(to: Size)
  | if_quiet  // It stays, in a pause that didn't always come.
  | left_out(cut: Int)

// `needed` counts the description's words without its optional phrases. `text` is what the script
// prints, with its names written out, and `words` counts that.
pub data Entry { draft: Draft, needed: Size, place: Place, text: Text, words: Size }
  where 0 < needed <= draft.words

// Returns the pause that it's spoken in, unless it's left out.
pub fn Entry.pause(self) -> Size? {
  match @place {
    :stays | :if_quiet => @draft.pause
    :moved(to) => to
    :left_out(_) => none
  }
}

// Returns an entry for each description, in running order. Their brackets have to be paired, with
// a word outside them.
pub fn entries(plan: Plan) -> List<Entry> {
  // Each description has one entry, placed by the first rule that applies.
  claim are_placed_right(result, plan)
  claim every entry in result { is_counted(entry, plan.names) }
  claim every entry in result { is_written_out(entry, plan.names) }

  // In every performance there's time for all the SAY lines of a pause, as they're printed.
  claim every at, pause in plan.show.pauses {
    words = said_in(result, at)
    words == 0 or timed.fits_every_night(words, plan.show, pause, plan.rate)
  }

  // No performance would have had a move outside its limits, or out of order.
  claim every entry in result {
    if entry.place is :moved(to) { is_within_limits(to, entry.draft, plan.show) }
  }

  claim every j, second in result {
    every i in 0..j { keep_their_order(result[i], second, plan.show) }
  }

  var placed = place_whole(plan)
  drop_phrases(edit placed, plan.show.pauses, plan.rate, plan.names)

  proof say_lines_have_time(placed, plan)
  proof moves_keep_order_and_limits(placed, plan)

  placed
}

fn place_whole(plan: Plan) -> List<Entry> {
  claim are_placed_right(result, plan)
  claim every entry in result { is_counted(entry, plan.names) }
  claim every entry in result { is_written_out(entry, plan.names) }
  claim every at, pause in plan.show.pauses {
    fit.can_say(needed_in(result, at), pause.shortest, plan.rate)
  }

  pauses = plan.show.pauses
  var placed = List<Entry>(), used = List<Size>.filled(pauses.size, 0)
  for at, found in plan.findings {
    invariant placed.size == at and used.size == pauses.size
    invariant every i, entry in placed {
      is_placed_right(entry, plan.findings[i], placed[..i], plan)
    }

    invariant every pause, words in used { words == needed_in(placed, pause) }

    // The findings left room for a move, even with every description whole.
    invariant every pause, words in used {
      words <= moves.most_words_in(plan.findings[..at], pause)
    }

    draft = found.draft
    needed = phrases.needed_words(draft.text, plan.names)
    verdict = fit.judge(needed, used[draft.pause], pauses[draft.pause], plan.rate)
    place = choose_place(verdict, found.move)
    proof if place is :moved(to) { move_has_room(plan, at, to) }

    text = shorthand.written_out(draft.text, plan.names)
    entry = Entry { draft, needed, place, text, words: fit.count_words(text) }
    if entry.pause() is some(pause) { used[pause] += needed }
    placed.push(entry)
  }

  placed
}

// The verdict is on the words that are needed, behind those already placed in the same pause.
table choose_place(verdict: Verdict, move: Size?) -> Place {
  :safe         | _        => :stays
  _             | some(to) => :moved(to)
  :unsure       | none     => :if_quiet
  :overrun(cut) | none     => :left_out(cut)
}

// Drops phrases, from each pause's last to its first, just until what's there fits.
fn drop_phrases(edit placed: List<Entry>, pauses: [Pause], rate: Rate, names: Names?) {
  proved require every entry in placed { is_counted(entry, names) }
  proved require every entry in placed { is_written_out(entry, names) }
  proved require every at, pause in pauses {
    fit.can_say(needed_in(placed, at), pause.shortest, rate)
  }

  claim only_texts_differ(old placed, placed)
  claim every entry in placed { is_counted(entry, names) }
  claim every entry in placed { is_written_out(entry, names) }
  claim every at, pause in pauses { fit.can_say(words_in(placed, at), pause.shortest, rate) }

  var spare = pauses.map(pause => fit.words_within(pause.shortest, rate))
  for at, entry in placed {
    invariant spare.size == pauses.size and every pause, words in spare {
      words == fit.words_within(pauses[pause].shortest, rate) - words_in(placed[..at], pause)
    }

    if entry.pause() is some(pause) { spare[pause] -= entry.words }
  }

  for at in reverse 0..placed.size {
    invariant every entry in placed { is_counted(entry, names) }
    invariant spare.size == pauses.size and every pause, words in spare {
      words == fit.words_within(pauses[pause].shortest, rate) - words_in(placed, pause)
    }

    // A pause that's still too full has lost all its phrases so far.
    invariant every i in at..placed.size {
      if placed[i].pause() is some(pause) and spare.get(pause) is some(words) and words < 0 {
        placed[i].words == placed[i].needed
      }
    }

    pause = placed[at].pause() else continue
    if spare[pause] >= 0 { continue }
    room = spare[pause] + placed[at].words
    text = shorthand.written_out(phrases.shortened(placed[at].draft.text, room, names), names)
    words = fit.count_words(text)
    placed[at] = Entry { ..placed[at], text, words }
    spare[pause] = room - words
  }
}

spec fn are_placed_right(placed: [Entry], plan: Plan) -> Bool {
  placed.size == plan.findings.size and every at, entry in placed {
    is_placed_right(entry, plan.findings[at], placed[..at], plan)
  }
}

spec fn is_placed_right(entry: Entry, found: Finding, earlier: [Entry], plan: Plan) -> Bool {
  own = plan.show.pauses.get(found.draft.pause) else return false
  ahead = needed_in(earlier, found.draft.pause)
  entry.draft == found.draft and match entry.place {
    :stays => fit.is_right(:safe, entry.needed, ahead, own, plan.rate)
    :moved(to) => found.move == to and not fit.is_right(:safe, entry.needed, ahead, own, plan.rate)
    :if_quiet => found.move is none and fit.is_right(:unsure, entry.needed, ahead, own, plan.rate)
    :left_out(cut) =>
      found.move is none and fit.is_right(:overrun(cut), entry.needed, ahead, own, plan.rate)
  }
}

// Whether an entry's numbers are those of its texts.
spec fn is_counted(entry: Entry, names: Names?) -> Bool {
  fit.count_words(entry.text) returns _
    and fit.count_words(entry.text) == entry.words
    and phrases.needed_words(entry.draft.text, names) returns _
    and phrases.needed_words(entry.draft.text, names) == entry.needed
}

// Whether an entry's text is its own description, whole or shortened, with the names written out.
spec fn is_written_out(entry: Entry, names: Names?) -> Bool {
  typed = entry.draft.text
  is_said_as(typed, entry.text, names) or any room: Int {
    phrases.shortened(typed, room, names) returns _
      and is_said_as(phrases.shortened(typed, room, names), entry.text, names)
  }
}

spec fn is_said_as(typed: Str, said: Str, names: Names?) -> Bool {
  shorthand.written_out(typed, names) returns _ and shorthand.written_out(typed, names) == said
}

// Whether the script has two entries in their order, and if either was moved, so would every
// performance, with the move and without it.
spec fn keep_their_order(first: Entry, second: Entry, show: Show) -> Bool {
  one = first.pause() else return true
  other = second.pause() else return true
  one <= other
    and if first.place is :moved(_) or second.place is :moved(_) {
      not show.ever_before(other, one)
        and not show.ever_before(second.draft.pause, first.draft.pause)
    } else {
      true
    }
}

spec fn only_texts_differ(before: [Entry], after: [Entry]) -> Bool {
  before.size == after.size and every at, entry in after {
    entry.draft == before[at].draft
      and entry.needed == before[at].needed
      and entry.place == before[at].place
  }
}

spec fn needed_in(placed: [Entry], pause: Int) -> Int {
  placed.sum(entry => if entry.pause() == pause { entry.needed } else { 0 })
}

spec fn words_in(placed: [Entry], pause: Int) -> Int {
  placed.sum(entry => if entry.pause() == pause { entry.words } else { 0 })
}

// The words in a pause's SAY lines.
spec fn said_in(placed: [Entry], pause: Int) -> Int {
  placed.sum(entry => if entry.pause() == pause and entry.place is not :if_quiet {
    entry.words
  } else {
    0
  })
}
