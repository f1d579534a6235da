import ./runs { Run }

test "the report says of each description what was worked out for it" {
  for seed in 0..500 {
    stage = Run.likely(u64(seed)).stage()
    plan = stage.plan()
    paragraphs = text(plan).split_text("\n\n").list()
    descriptions = stage.descriptions()
    expect paragraphs.size == descriptions.size + 1

    for at, each in descriptions {
      found = plan.findings[at]
      paragraph = paragraphs[at].lower_ascii()
      verdict = runs.printed(found.verdict).lower_ascii()
      expect paragraph.starts_with("{each.cue}: {verdict}: {each.text()}\n")
      expect paragraph.contains("\n  pause before {stage.recordings(each.cue)[0].next}: ")
      expect paragraph.contains(". the shortest pause holds {stage.room(each.cue)}")
      expect paragraph.contains(" with {found.ahead} ahead of it") == (found.ahead > 0)
      expect paragraph.contains("\n  in night") == not stage.is_dependable(each.cue)
      expect paragraph.contains("no move to") == (found.verdict is not :safe and found.move is none)
      expect paragraph.contains("move it") == (found.move is not none)

      target = found.move else continue
      cue = stage.cues[target]
      way = if target < stage.place(each.cue) { "earlier" } else { "later" }
      expect paragraph.contains(
        "move it {way}, to the pause after {cue}, which holds {stage.room(cue)} "
      )
      expect paragraph.contains("what's there") == descriptions.any(other => other.cue == cue)
    }

    dependable = stage.cues.count(cue => stage.is_dependable(cue))
    expect paragraphs[descriptions.size].starts_with(
      "{dependable} of {stage.cues.size} pauses came in all {stage.nights.size} "
    )

    safe = plan.findings.count(found => found.verdict is :safe)
    unsure = plan.findings.count(found => found.verdict is :unsure)
    too_long = descriptions.size - safe - unsure
    expect paragraphs[descriptions.size].ends_with(
      ": {safe} safe, {too_long} too long, {unsure} unsure.\n"
    )
  }
}
