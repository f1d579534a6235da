// The sentences that the report and the chart have in common.
import ./clock { seconds }
import ./fit { Verdict }
import ./pause { Pause }
import ./plan { Plan }
import ./review { Finding }
import ./show { Show }

pub fn words(count: Int) -> Text { count.with_noun("word", "words") }

pub fn verdict(verdict: Verdict) -> Text {
  match verdict {
    :safe => "SAFE"
    :overrun(cut) => "CUT {words(cut).upper_ascii()}"
    :unsure => "UNSURE"
  }
}

pub fn lengths(pause: Pause) -> Text {
  "shortest {seconds(pause.shortest)}, typical {seconds(pause.typical)}, "
    + "longest {seconds(pause.longest)}"
}

// Says which lines may still be going when the cue ends, if any may.
pub fn wait(show: Show, pause: Pause) -> Text? {
  labels = pause.awaited().map(line => show.line(line).label)
  if labels.is_empty() { none } else { "Wait for {labels.join(", ")} to end." }
}

// Says what happened in each performance that didn't have the pause.
pub fn departures(show: Show, pause: Pause) -> List<Text> {
  cue = show.line(pause.cue).label
  var sentences = List<Text>(), untimed = List<Text>()
  for night, gap in pause.gaps {
    name = show.performance_names[night]
    if gap is not some(heard) {
      untimed.push(name)
    } else if heard.next != pause.next {
      next = show.line(heard.next).label
      sentences.push("In {name}, {next} came next, after {seconds(heard.length)}.")
    }
  }

  if not untimed.is_empty() {
    sentences.push("In {untimed.join(", ")}, no pause was timed after {cue}.")
  }

  sentences
}

// Gives the numbers behind a verdict.
pub fn reason(plan: Plan, found: Finding) -> Text {
  time = seconds(fit.speaking_time(found.draft.words, plan.rate))
  waiting = if found.ahead > 0 { ", with {found.ahead} ahead of it" } else { "" }
  pause = plan.show.pauses[found.draft.pause]
  room = fit.words_within(pause.shortest, plan.rate)
  doubt = if found.verdict is :unsure { ", but it didn't always come" } else { "" }
  "{words(found.draft.words)} in {time}{waiting}. The shortest pause holds {room}{doubt}."
}

// Says where a description that isn't safe could go.
pub fn advice(plan: Plan, found: Finding) -> Text? {
  if found.verdict is :safe { return none }
  target = found.move else return "There's no move to suggest within {seconds(plan.reach)}."
  pause = plan.show.pauses[target]
  (direction, side) = if target < found.draft.pause {
    ("earlier", "after")
  } else {
    ("later", "before")
  }

  turn = if plan.is_drafted_for(target) { " Say it {side} what's there." } else { "" }
  waiting = if wait(plan.show, pause) is some(sentence) { " {sentence}" } else { "" }
  "Move it {direction}, to the pause after {plan.show.line(pause.cue).label}, which holds "
    + "{words(fit.words_within(pause.shortest, plan.rate))}.{turn}{waiting}"
}

pub fn totals(plan: Plan) -> Text {
  safe = plan.findings.count(found => found.verdict is :safe)
  overruns = plan.findings.count(found => found.verdict is :overrun(_))
  unsure = plan.findings.count(found => found.verdict is :unsure)
  "{plan.findings.size.with_noun("description", "descriptions")} at {words(plan.rate)} a minute: "
    + "{safe.with_commas()} safe, {overruns.with_commas()} too long, {unsure.with_commas()} unsure."
}

pub fn evidence(show: Show) -> Text {
  if show.performance_names.size == 1 {
    return "Only one performance was timed, so nothing shows how its pauses vary."
  }

  dependable = show.pauses.count(pause => pause.is_dependable())
  "{dependable.with_commas()} of {show.pauses.size.with_noun("pause", "pauses")} came in all "
    + "{show.performance_names.size} performances."
}
