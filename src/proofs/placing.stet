// Entries that were placed by the rules have the room, the order and the limits of their Plan.
part of placing

proof fn move_has_room(plan: Plan, at: Int, to: Size) {
  require 0 <= at < plan.findings.size, plan.findings[at].move == to
  claim to < plan.show.pauses.size
    and fit.can_say(
      moves.most_words_in(plan.findings[..at], to) + plan.findings[at].draft.words,
      plan.show.pauses[to].shortest,
      plan.rate,
    )

  prove moves.most_words_in(plan.findings[..at + 1], to) <= moves.most_words_in(plan.findings, to)
  prove fit.fits_every_night(
    moves.most_words_in(plan.findings, to),
    plan.show.pauses[to],
    plan.rate,
  )
}

proof fn needs_are_kept(before: [Entry], after: [Entry], pause: Int) {
  require only_texts_differ(before, after)
  claim needed_in(before, pause) == needed_in(after, pause)

  if before.size > 0 {
    needs_are_kept(before[..before.size - 1], after[..after.size - 1], pause)
  }
}

proof fn bare_words_are_needed(before: [Entry], after: [Entry], pause: Int) {
  require only_texts_differ(before, after)
  require every entry in after {
    if entry.pause() == pause { entry.words == entry.needed }
  }

  claim words_in(after, pause) == needed_in(before, pause)

  needs_are_kept(before, after, pause)
}

proof fn places_are_kept(before: [Entry], after: [Entry], plan: Plan) {
  require only_texts_differ(before, after), are_placed_right(before, plan)
  claim are_placed_right(after, plan)

  prove every at, entry in after {
    is_placed_right(entry, plan.findings[at], after[..at], plan)
  } by {
    needs_are_kept(before[..at], after[..at], entry.draft.pause)
  }
}

proof fn say_lines_have_time(placed: [Entry], plan: Plan) {
  require are_placed_right(placed, plan)
  require every at, pause in plan.show.pauses {
    fit.can_say(words_in(placed, at), pause.shortest, plan.rate)
  }

  claim every at, pause in plan.show.pauses {
    words = said_in(placed, at)
    words == 0 or timed.fits_every_night(words, plan.show, pause, plan.rate)
  } by {
    if said_in(placed, at) > 0 {
      prove said_in(placed, at) <= words_in(placed, at)
      prove any entry in placed { entry.pause() == at and entry.place is not :if_quiet }
      prove pause.is_dependable()
      timed.gaps_agree(said_in(placed, at), plan.show, pause, plan.rate)
    }
  }
}

proof fn moves_keep_order_and_limits(placed: [Entry], plan: Plan) {
  require are_placed_right(placed, plan)
  claim every entry in placed {
    if entry.place is :moved(to) { is_within_limits(to, entry.draft, plan.show) }
  }

  claim every j, second in placed {
    every i in 0..j { keep_their_order(placed[i], second, plan.show) }
  }
}
