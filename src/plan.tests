// These tests make up a run of performances, and check the plan against what happened on stage.
// They go from the sheets to the findings, so they also cover the reading that the claims take as
// given.
import ./runs { Description, Run, Stage }

fn Plan.label(self, line: Size) -> Text { @show.line(line).label.lower_ascii() }
fn Plan.cue(self, pause: Size) -> Text { @label(@show.pauses[pause].cue) }

// Returns the cue that each description is moved to, if it is.
fn Plan.targets(self) -> List<Text?> { @findings.map(found => @cue(try found.move)) }

fn words_ahead(descriptions: [Description], at: Int) -> Int {
  descriptions[..at].sum(each => if each.cue == descriptions[at].cue { each.words } else { 0 })
}

fn check_pauses(stage: Stage, plan: Plan) {
  expect plan.show.pauses.map(pause => plan.label(pause.cue)) == stage.cues
  for at, pause in plan.show.pauses {
    recordings = stage.recordings(stage.cues[at])
    lengths = recordings.map(lull => lull.length).sorted()
    middle = lengths[(lengths.size - 1) / 2..lengths.size / 2 + 1]
    expect plan.label(pause.next) == recordings[0].next
    expect pause.shortest == lengths[0] and pause.longest == lengths[lengths.size - 1]
    expect pause.typical * middle.size == middle.sum()
    expect pause.is_dependable() == stage.is_dependable(stage.cues[at])
  }
}

fn check_verdicts(stage: Stage, plan: Plan) {
  descriptions = stage.descriptions()
  expect plan.findings.map(found => Description {
    cue: plan.cue(found.draft.pause),
    earliest: plan.cue(found.draft.earliest),
    latest: found.draft.latest.map(pause => plan.cue(pause)),
    words: found.draft.words,
  }) == descriptions

  for at, each in descriptions {
    excess = words_ahead(descriptions, at) + each.words - stage.room(each.cue)
    expect plan.findings[at].verdict
      == if excess > 0 {
        :overrun(min(excess, each.words))
      } else if stage.is_dependable(each.cue) {
        :safe
      } else {
        :unsure
      }
  }
}

// Has her start when the stage falls quiet after the cue, and listens to every line of every night.
fn check_nobody_is_talked_over(stage: Stage, cue: Str, words: Int) {
  for night in stage.nights {
    lull = night.lull(cue) else panic("the cue wasn't spoken, or nothing followed it")
    for line in night.lines {
      expect line.end <= lull.start or words * 60_000 <= (line.start - lull.start) * stage.rate
    }
  }
}

fn check_safe(stage: Stage, plan: Plan) {
  descriptions = stage.descriptions()
  for at, each in descriptions {
    if plan.findings[at].verdict is :safe {
      check_nobody_is_talked_over(stage, each.cue, words_ahead(descriptions, at) + each.words)
    }
  }
}

fn check_cuts(before: Plan) {
  var trimmed = List<Draft>()
  for found in before.findings {
    cut = if found.verdict is :overrun(words) { words } else { 0 }
    if cut < found.draft.words {
      trimmed.push(Draft { ..found.draft, words: found.draft.words - cut })
    }
  }

  for found in review.judge_all(trimmed, before.show.pauses, before.rate) {
    expect found.verdict is not :overrun(_)
  }
}

fn check_choices(stage: Stage, plan: Plan) {
  descriptions = stage.descriptions()
  suggested = plan.targets()
  for choice in 0..1 << descriptions.size {
    cues = List.filled_by(descriptions.size, i => {
      if suggested[i] is some(to) and ((choice >> i) & 1) == 1 { to } else { descriptions[i].cue }
    })

    for i, each in descriptions {
      if cues[i] == each.cue { continue }
      var words = 0
      for j, other in descriptions {
        if cues[j] == cues[i] { words += other.words }
      }

      expect stage.is_dependable(cues[i])
      check_nobody_is_talked_over(stage, cues[i], words)

      for night in stage.nights {
        at = night.position(cues[i]) else panic("the cue wasn't spoken")
        if night.position(each.earliest) is some(earliest) { expect earliest <= at }
        if each.latest is some(label) and night.position(label) is some(latest) {
          expect at <= latest
        }

        for j, cue in cues {
          other = night.position(cue) else continue
          expect if j < i { other <= at } else { at <= other }

          // The running order may be wrong, so also compare with what she'd have said that night.
          if night.position(each.cue) is some(own)
              and night.position(descriptions[j].cue) is some(its) {
            expect ((own, i) < (its, j)) == ((at, i) < (other, j))
          }
        }
      }
    }
  }
}

// Whether some night had two cues the other way round from the running order.
fn changed_sides(stage: Stage, one: Str, other: Str) -> Bool {
  stage.nights.any(night => {
    night.position(one) is some(i)
      and night.position(other) is some(j)
      and (i < j) != (stage.place(one) < stage.place(other))
  })
}

fn is_steady(stage: Stage, cue: Str) -> Bool {
  named = stage.written.flat_map(each => [each.cue, each.earliest, each.latest else each.cue])
  stage.is_dependable(cue) and stage.cues.all(other => {
    not (stage.is_dependable(other) or named.has(other)) or not changed_sides(stage, cue, other)
  })
}

fn check_nearest(stage: Stage, plan: Plan) {
  descriptions = stage.descriptions()
  suggested = plan.targets()
  for i, each in descriptions {
    var open = List<(Int, Int)>()
    for place in stage.place(each.earliest)..stage.cues.size {
      cue = stage.cues[place]
      if cue == each.cue or not is_steady(stage, cue) { continue }
      if each.latest is some(latest) and place > stage.place(latest) { continue }

      var words = each.words, is_in_order = true
      for j, other in descriptions {
        moved = if j < i and suggested[j] is some(to) { to } else { other.cue }
        if other.cue == cue or moved == cue { words += other.words }
        if j < i and place < max(stage.place(other.cue), stage.place(moved)) { is_in_order = false }
        if j > i and place > stage.place(other.cue) { is_in_order = false }
      }

      var away = 0
      for night in stage.nights {
        if night.lull(each.cue) is some(from) and night.lull(cue) is some(to) {
          away = max(away, (to.start - from.start).abs())
        }
      }

      if is_in_order and away <= stage.reach and words <= stage.room(cue) {
        open.push((away, place))
      }
    }

    is_unsettled = descriptions.any(other => changed_sides(stage, each.cue, other.cue))
    if plan.findings[i].verdict is :safe or is_unsettled { open.clear() }
    expect suggested[i] == open.min().map(best => stage.cues[best.1])
  }
}

test "the pauses are the ones that were heard" (run: Run) {
  check_pauses(run.stage(), run.stage().plan())
}

test "a safe description is never spoken over an actor, and no other is withheld" (run: Run) {
  stage = run.stage()
  check_safe(stage, stage.plan())
  check_verdicts(stage, stage.plan())
}

test "making every cut leaves no overrun" (run: Run) { check_cuts(run.stage().plan()) }

test "any choice among the moves works on every night" (run: Run) {
  check_choices(run.stage(), run.stage().plan())
}

test "each move is the nearest that's open, and none is missed" (run: Run) {
  check_nearest(run.stage(), run.stage().plan())
}

// Names what makes a run worth trying.
fn oddities(run: Run, stage: Stage) -> List<Text> {
  cues = stage.cues
  kinds: List<(Bool, Text)> = [
    (run.first.slips.any(slip => slip is not none), "a slip on the first night"),
    (run.others.any(other => other?.slips.count(slip => slip is not none) == 2), "two slips"),
    (stage.nights.any(night => night.lines.size <= 5), "a partial recording"),
    (cues.any(one => cues.any(other => changed_sides(stage, one, other))), "a night out of order"),
    (stage.written.any(each => each.latest is not none), "a latest cue"),
    (stage.nights.any(night => night.has_line_inside_another()), "a line inside another"),
  ]
  kinds.filter(kind => kind.0).map(kind => kind.1)
}

test "all of that holds in likely runs, where each kind of oddity often meets a move" {
  set_time_limit(120s)
  var moves_with = Map<Text, Int>()
  for seed in 0..3000 {
    run = Run.likely(u64(seed))
    stage = run.stage()
    plan = stage.plan()
    check_pauses(stage, plan)
    check_verdicts(stage, plan)
    check_safe(stage, plan)
    check_cuts(plan)
    check_choices(stage, plan)
    check_nearest(stage, plan)
    if plan.findings.any(found => found.move is not none) {
      for oddity in oddities(run, stage) { moves_with.increment(oddity) }
    }
  }

  expect moves_with.size == 6 and moves_with.all((_, count) => count >= 50)
}
