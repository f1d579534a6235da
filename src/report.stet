// The findings as plain text, which a screen reader can read.
import ./plan { Plan }
import ./wording

pub fn text(plan: Plan) -> Text {
  show = plan.show
  var report = ""
  for found in plan.findings {
    pause = show.pauses[found.draft.pause]
    report.add(
      "{show.line(pause.cue).label}: {wording.verdict(found.verdict)}: {found.draft.text}\n"
    )
    report.add("  Pause before {show.line(pause.next).label}: {wording.lengths(pause)}.\n")
    if wording.wait(show, pause) is some(sentence) { report.add("  {sentence}\n") }
    for sentence in wording.departures(show, pause) { report.add("  {sentence}\n") }
    report.add("  {wording.reason(plan, found)}\n")
    if wording.advice(plan, found) is some(advice) { report.add("  {advice}\n") }
    report.add("\n")
  }

  report + "{wording.evidence(show)}\n{wording.totals(plan)}\n"
}
