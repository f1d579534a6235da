// What holds of a Show's pauses and running order also holds of each of its performances.
part of plan

proof fn verdicts_hold_of_timings(findings: [Finding], show: Show, rate: Rate) {
  require every found in findings {
    show.pauses.get(found.draft.pause) is some(pause)
      and fit.is_right(found.verdict, found.draft.words, found.ahead, pause, rate)
  }

  claim every found in findings {
    pause = show.pauses[found.draft.pause]
    timed.is_right(found.verdict, found.draft.words, found.ahead, show, pause, rate)
  } by {
    own = show.pauses[found.draft.pause]
    timed.verdicts_agree(found.verdict, found.draft.words, found.ahead, show, own, rate)
  }
}

proof fn room_holds_of_timings(findings: [Finding], show: Show, rate: Rate, reach: Millis) {
  require every found in findings { moves.is_allowed(found, findings, show.pauses, rate, reach) }
  claim every found in findings {
    if found.move is some(target) {
      timed.fits_every_night(moves.most_words_in(findings, target), show, show.pauses[target], rate)
    }
  } by {
    if found.move is some(target) {
      timed.gaps_agree(moves.most_words_in(findings, target), show, show.pauses[target], rate)
    }
  }
}

// Whether a finding's cues were among those given, and any move of it is from a settled pause to a
// steady one.
spec fn moves_steadily(found: Finding, show: Show, drafted: [Size], named: [Size]) -> Bool {
  own = found.draft.pause
  own < show.pauses.size
    and drafted.has(own)
    and named.has(own)
    and named.has(found.draft.earliest)
    and if found.move is some(target) {
      show.is_steady(target, named) and show.is_settled(own, drafted)
    } else {
      true
    }
}

proof fn never_reversed(
  first: Finding,
  second: Finding,
  show: Show,
  drafted: [Size],
  named: [Size],
) {
  require moves.never_passes(first, second)
  require moves_steadily(first, show, drafted, named), moves_steadily(second, show, drafted, named)
  claim are_never_reversed(first, second, show)
}

proof fn order_holds_each_night(findings: [Finding], show: Show, drafted: [Size], named: [Size]) {
  require moves.stay_in_order(findings)
  require every found in findings { moves_steadily(found, show, drafted, named) }
  claim every j, second in findings {
    every i in 0..j { are_never_reversed(findings[i], second, show) }
  } by {
    never_reversed(findings[i], second, show, drafted, named)
  }
}

proof fn limits_hold_each_night(
  findings: [Finding],
  show: Show,
  named: [Size],
  rate: Rate,
  reach: Millis,
) {
  require every found in findings { moves.is_allowed(found, findings, show.pauses, rate, reach) }
  require every found in findings {
    if found.move is some(target) { show.is_steady(target, named) }
  }

  require every found in findings { named.has(found.draft.earliest) }
  require every found in findings {
    if found.draft.latest is some(latest) { named.has(latest) }
  }

  claim every found in findings {
    if found.move is some(target) { is_within_limits(target, found.draft, show) }
  }
}
