import ./runs { Run, Stage }

test "the report says of each description what was worked out for it" {
  for seed in 0..500 {
    stage = Run.likely(u64(seed)).stage()
    plan = stage.plan()
    paragraphs = text(plan).split_text("\n\n").list()
    descriptions = stage.descriptions()
    expect paragraphs.size == descriptions.size + 1

    for at, each in descriptions {
      found = plan.findings[at]
      paragraph = paragraphs[at].lower_ascii()
      verdict = runs.printed(found.verdict).lower_ascii()
      expect paragraph.starts_with("{each.cue}: {verdict}: {each.text()}\n")
      expect paragraph.contains("\n  pause before {stage.recordings(each.cue)[0].next}: ")
      expect paragraph.contains(". the shortest pause holds {stage.room(each.cue)}")
      expect paragraph.contains(" with {found.ahead} ahead of it") == (found.ahead > 0)
      expect paragraph.contains("\n  in night") == not stage.is_dependable(each.cue)
      expect paragraph.contains("no move to") == (found.verdict is not :safe and found.move is none)
      expect paragraph.contains("move it") == (found.move is not none)

      lines = paragraph.lines()
      wait = stage.wait(each.cue)
      expect lines.count(line => line.starts_with("  wait")) == if wait is none { 0 } else { 1 }
      if wait is some(sentence) { expect lines[2] == "  {sentence}" }

      target = found.move else continue
      cue = stage.cues[target]
      way = if target < stage.place(each.cue) { "earlier" } else { "later" }
      expect paragraph.contains(
        "move it {way}, to the pause after {cue}, which holds {stage.room(cue)} "
      )
      expect paragraph.contains("what's there") == descriptions.any(other => other.cue == cue)
      advice = lines[lines.size - 1]
      expect advice.find_bytes("wait").map(from => "{advice[from..]}") == stage.wait(cue)
    }

    dependable = stage.cues.count(cue => stage.is_dependable(cue))
    expect paragraphs[descriptions.size].starts_with(
      "{dependable} of {stage.cues.size} pauses came in all {stage.nights.size} "
    )

    safe = plan.findings.count(found => found.verdict is :safe)
    unsure = plan.findings.count(found => found.verdict is :unsure)
    too_long = descriptions.size - safe - unsure
    expect paragraphs[descriptions.size].ends_with(
      ": {safe} safe, {too_long} too long, {unsure} unsure.\n"
    )
  }
}

// Tries each safe description and each move, and returns how many of them had her wait.
fn check_as_told(stage: Stage) -> Int {
  plan = stage.plan()
  paragraphs = text(plan).lower_ascii().split_text("\n\n").map(each => "{each}")
  var waits = 0
  for at, found in plan.findings {
    lines = paragraphs[at].lines()
    (pause, told, words) = if found.verdict is :safe {
      (found.draft.pause, lines[2], found.ahead + found.draft.words)
    } else {
      target = found.move else continue
      (target, lines[lines.size - 1], plan.occupants()[target].words())
    }

    if stage.check_in_the_booth(stage.cues[pause], told, words) { waits += 1 }
  }

  waits
}

test "if she waits as she's told to, she speaks in silence every night" (run: Run) {
  _ = check_as_told(run.stage())
}

test "that holds in likely runs too, where she often has to wait" {
  set_time_limit(120s)
  var waits = 0
  for seed in 0..3000 { waits += check_as_told(Run.likely(u64(seed)).stage()) }
  expect waits >= 50
}
