// Everything that's been worked out about a show and its descriptions.
import ./clock { Millis }
import ./draft { Draft }
import ./fit { Rate }
import ./moves
import ./review { Finding }
import ./show { Show }
import ./timed

pub type Plan {
  pub readonly show: Show,
  pub readonly rate: Rate,
  pub readonly reach: Millis,
  pub readonly findings: List<Finding>,
}

// `reach` is how far from its own pause a description may be moved.
pub fn Plan.of(take show: Show, drafts: [Draft], rate: Rate, reach: Millis) -> Plan {
  proved require draft.in_order(drafts)

  claim identical(result.show, old show) and result.rate == rate and result.reach == reach

  // Each description gets the right verdict, given those ahead of it in its pause.
  claim result.findings.size == drafts.size
  claim every i, found in result.findings {
    ahead = review.words_in(drafts[..i], drafts[i].pause)
    found.draft == drafts[i]
      and fit.is_right(
        found.verdict,
        drafts[i].words,
        ahead,
        result.show.pauses[drafts[i].pause],
        rate,
      )
  }

  // That verdict is true of the timings themselves.
  claim every i, found in result.findings {
    found.ahead == review.words_in(drafts[..i], drafts[i].pause)
  }

  claim every found in result.findings {
    pause = result.show.pauses[found.draft.pause]
    timed.is_right(found.verdict, found.draft.words, found.ahead, result.show, pause, rate)
  }

  claim moves.stay_in_order(result.findings)
  claim every found in result.findings {
    moves.is_allowed(found, result.findings, result.show.pauses, rate, reach)
  }

  var findings = review.judge_all(drafts, show.pauses, rate)
  drafted = drafts.map(each => each.pause)
  steady = show.steady_pauses(drafted + drafts.map(each => each.earliest))
  moves.suggest(edit findings, show.pauses, steady, show.settled_pauses(drafted), rate, reach)
  prove every found in findings {
    timed.is_right(
      found.verdict,
      found.draft.words,
      found.ahead,
      show,
      show.pauses[found.draft.pause],
      rate,
    )
  } by {
    timed.verdicts_agree(
      found.verdict,
      found.draft.words,
      found.ahead,
      show,
      show.pauses[found.draft.pause],
      rate,
    )
  }

  Plan { show, rate, reach, findings }
}

pub fn Plan.is_drafted_for(self, pause: Size) -> Bool {
  first = @findings.partition_point(found => found.draft.pause < pause)
  @findings.get(first)?.draft.pause == pause
}

// The descriptions that were drafted for a pause, and those that could move to it.
pub data Occupants { drafted: List<Finding> = [], arriving: List<Finding> = [] }

pub fn Occupants.words(self) -> Int {
  @drafted.sum(found => found.draft.words) + @arriving.sum(found => found.draft.words)
}

// Returns the occupants of each of the show's pauses.
pub fn Plan.occupants(self) -> List<Occupants> {
  var by_pause = List.filled(@show.pauses.size, Occupants {})
  for found in @findings {
    by_pause[found.draft.pause].drafted.push(found)
    if found.move is some(target) { by_pause[target].arriving.push(found) }
  }

  by_pause
}
