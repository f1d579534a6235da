// Everything that's been worked out about a show and its descriptions.
part proofs/plan

import ./clock { Millis }
import ./draft { Draft }
import ./fit { Rate }
import ./moves
import ./review { Finding }
import ./shorthand { Names }
import ./show { Show }
import ./timed

pub type Plan {
  pub readonly show: Show,
  pub readonly rate: Rate,
  pub readonly reach: Millis,
  pub readonly findings: List<Finding>,
  pub readonly names: Names?,
}
  claim moves.stay_in_order(@findings)
  claim every found in @findings {
    moves.is_allowed(found, @findings, @show.pauses, @rate, @reach)
  }

  // In each performance, even one that was played out of order, a move has room, isn't before its
  // earliest cue or past its latest, and reverses nothing.
  claim every found in @findings {
    if found.move is some(target) {
      words = moves.most_words_in(@findings, target)
      timed.fits_every_night(words, @show, @show.pauses[target], @rate)
        and is_within_limits(target, found.draft, @show)
    }
  }

  claim every j, second in @findings {
    every i in 0..j { are_never_reversed(@findings[i], second, @show) }
  }

// `reach` is how far from its own pause a description may be moved. `names` are those that the
// drafts were read with.
pub fn Plan.of(
  take show: Show,
  drafts: [Draft],
  rate: Rate,
  reach: Millis,
  take names: Names? = none,
) -> Plan {
  proved require draft.in_order(drafts)

  claim identical(result.show, old show) and result.rate == rate and result.reach == reach
  claim identical(result.names, old names)

  // Each description gets the right verdict, given those ahead of it in its pause.
  claim result.findings.size == drafts.size
  claim every i, found in result.findings {
    ahead = review.words_in(drafts[..i], drafts[i].pause)
    found.draft == drafts[i]
      and fit.is_right(
        found.verdict,
        drafts[i].words,
        ahead,
        result.show.pauses[drafts[i].pause],
        rate,
      )
  }

  // That verdict is true of the timings themselves.
  claim every i, found in result.findings {
    found.ahead == review.words_in(drafts[..i], drafts[i].pause)
  }

  claim every found in result.findings {
    pause = result.show.pauses[found.draft.pause]
    timed.is_right(found.verdict, found.draft.words, found.ahead, result.show, pause, rate)
  }

  // A description that could move does, to the nearest pause that's open to it.
  claim every at, found in result.findings {
    cues = drafts.map(each => each.pause)
    limits = drafts.map(each => each.earliest) + drafts.filter_map(each => each.latest)
    if found.verdict is not :safe and result.show.is_settled(found.draft.pause, cues) {
      every target in 0..result.show.pauses.size {
        if result.show.is_steady(target, cues + limits)
            and moves.is_open(target, at, result.findings, result.show.pauses, rate, reach) {
          moves.is_as_near(found, target, result.show.pauses)
        }
      }
    }
  }

  var findings = review.judge_all(drafts, show.pauses, rate)
  drafted = drafts.map(each => each.pause)
  limits = drafts.map(each => each.earliest) + drafts.filter_map(each => each.latest)
  named = drafted + limits
  steady = show.steady_pauses(named)
  moves.suggest(edit findings, show.pauses, steady, show.settled_pauses(drafted), rate, reach)

  proof verdicts_hold_of_timings(findings, show, rate)
  proof room_holds_of_timings(findings, show, rate, reach)
  proof order_holds_each_night(findings, show, drafted, named)
  proof limits_hold_each_night(findings, show, named, rate, reach)

  Plan { show, rate, reach, findings, names }
}

// Whether no performance had a pause before a description's earliest cue, or past its latest.
pub spec fn is_within_limits(pause: Int, draft: Draft, show: Show) -> Bool {
  not show.ever_before(pause, draft.earliest)
    and not (draft.latest is some(latest) and show.ever_before(latest, pause))
}

// If either of two descriptions has a move, then no performance would have had the second before
// the first, whether neither, one or both move. So a move never changes which of them is heard
// first.
pub spec fn are_never_reversed(first: Finding, second: Finding, show: Show) -> Bool {
  if first.move is none and second.move is none { return true }
  first_moved = first.move else first.draft.pause
  second_moved = second.move else second.draft.pause
  not show.ever_before(second.draft.pause, first.draft.pause)
    and not show.ever_before(second.draft.pause, first_moved)
    and not show.ever_before(second_moved, first.draft.pause)
    and not show.ever_before(second_moved, first_moved)
}

pub fn Plan.is_drafted_for(self, pause: Size) -> Bool {
  first = @findings.partition_point(found => found.draft.pause < pause)
  @findings.get(first)?.draft.pause == pause
}

// The descriptions that were drafted for a pause, and those that could move to it.
pub data Occupants { drafted: List<Finding> = [], arriving: List<Finding> = [] }

pub fn Occupants.words(self) -> Int {
  @drafted.sum(found => found.draft.words) + @arriving.sum(found => found.draft.words)
}

// Returns the occupants of each of the show's pauses.
pub fn Plan.occupants(self) -> List<Occupants> {
  var by_pause = List.filled(@show.pauses.size, Occupants {})
  for found in @findings {
    by_pause[found.draft.pause].drafted.push(found)
    if found.move is some(target) { by_pause[target].arriving.push(found) }
  }

  by_pause
}
