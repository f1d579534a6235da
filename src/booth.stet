// The booth script, which she reads from during the show.
import ./clock
import ./performance { Line }
import ./placing { Entry }
import ./plan { Plan }
import ./show { Show }
import ./wording

// How much of the cue she's given to listen for.
const cue_words = 8

pub fn text(plan: Plan) -> Text {
  show = plan.show
  entries = placing.entries(plan)
  var script = ""

  // No move passes another description, so those that share a pause are next to each other.
  placed = entries.filter(entry => entry.pause() is not none)
  for together in placed.chunks_by(entry => entry.pause()) { script.add(block(show, together)) }

  for entry in entries {
    if entry.place is :left_out(_) { script.add("{mark(show, entry)}: {entry.text}\n") }
  }

  if placed.size < entries.size { script.add("\n") }
  script + "{wording.evidence(show)}\n{totals(entries)}\n"
}

fn block(show: Show, together: [Entry]) -> Text {
  pause = show.pauses[together[0].pause() else panic("these were placed")]
  cue = show.line(pause.cue)
  heard = if cue.text.is_empty() { "" } else { ": {ending(cue.text)}" }
  var lines = "After {name(cue)}{heard}\n"
  if wording.wait(show, pause) is some(sentence) { lines.add("  {sentence}\n") }
  for entry in together { lines.add("  {mark(show, entry)}: {entry.text}\n") }
  lines + "  Clear by {name(show.line(pause.next))}, in {clock.seconds(pause.shortest)}.\n\n"
}

fn name(line: Line) -> Text {
  if line.speaker.is_empty() { line.label } else { "{line.label} ({line.speaker})" }
}

fn ending(speech: Str) -> Text {
  words = speech.split(' ').list()
  if words.size <= cue_words { speech } else { "… {words.last_items(cue_words).join(" ")}" }
}

fn mark(show: Show, entry: Entry) -> Text {
  own_cue = show.line(show.pauses[entry.draft.pause].cue).label
  match entry.place {
    :stays => "SAY"
    :moved(_) => "SAY (from {own_cue})"
    :if_quiet => "IF QUIET"
    :left_out(cut) => "LEFT OUT {own_cue}, {wording.verdict(:overrun(cut))}"
  }
}

fn totals(entries: [Entry]) -> Text {
  to_say = entries.count(entry => entry.place is :stays | :moved(_))
  if_quiet = entries.count(entry => entry.place is :if_quiet)
  left_out = entries.count(entry => entry.place is :left_out(_))
  "{entries.size.with_noun("description", "descriptions")}: {to_say.with_commas()} to say, "
    + "{if_quiet.with_commas()} if quiet, {left_out.with_commas()} left out."
}
