// Entries that were placed by the rules have the room, the order and the limits of their Plan.
part of placing

proof fn move_has_room(plan: Plan, at: Int, to: Size) {
  require 0 <= at < plan.findings.size, plan.findings[at].move == to
  claim to < plan.show.pauses.size
    and fit.can_say(
      moves.most_words_in(plan.findings[..at], to) + plan.findings[at].draft.words,
      plan.show.pauses[to].shortest,
      plan.rate,
    )
}

proof fn say_lines_have_time(placed: [Entry], plan: Plan) {
  require are_placed_right(placed, plan)
  require every at, pause in plan.show.pauses {
    fit.can_say(words_in(placed, at), pause.shortest, plan.rate)
  }

  claim every at, pause in plan.show.pauses {
    words = said_in(placed, at)
    words == 0 or timed.fits_every_night(words, plan.show, pause, plan.rate)
  } by {
    if said_in(placed, at) > 0 {
      prove said_in(placed, at) <= words_in(placed, at)
      prove any entry in placed { entry.pause() == at and entry.place is not :if_quiet }
      prove pause.is_dependable()
      timed.gaps_agree(said_in(placed, at), plan.show, pause, plan.rate)
    }
  }
}

proof fn moves_keep_order_and_limits(placed: [Entry], plan: Plan) {
  require are_placed_right(placed, plan)
  claim every entry in placed {
    if entry.place is :moved(to) { is_within_limits(to, entry.draft, plan.show) }
  }

  claim every j, second in placed {
    every i in 0..j { keep_their_order(placed[i], second, plan.show) }
  }
}
