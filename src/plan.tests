// These tests make up a run of performances, and check the plan against what happened on stage.
// They go from the sheets to the findings, so they also cover the reading and matching that the
// claims take as given.
import ./fixtures

const labels: List<Text> = ["a", "b", "c", "d", "e", "f", "g", "h"]

type Cue = Int where 0 <= it <= 6
type Few = Int where 1 <= it <= 6
type Slip = faithful | dropped(Cue) | ad_lib(Cue) | swapped(Cue)

data Night { half_seconds: [Few; 9], slip: Slip }
data Wish { cue: Cue, earliest: Cue, words: Few }

// The first performance follows the script, and at most two more follow it.
data Run { first: [Few; 9], others: [Night?; 2], wishes: [Wish?; 4], is_fast: Bool }

// A line as it was played. Each takes a second, and the times are in milliseconds.
data Played { label: Text, end: Int, pause: Int }

fn Night.played(self) -> List<Played> {
  var order = copy labels
  match @slip {
    :faithful => {}
    :dropped(at) => _ = order.remove(at)
    :ad_lib(at) => order.insert(at + 1, "oh")
    :swapped(at) => order.swap(at, at + 1)
  }

  var lines = List<Played>(), now = 0
  for at, label in order {
    lines.push(Played { label, end: now + 1000, pause: @half_seconds[at] * 500 })
    now += 1000 + @half_seconds[at] * 500
  }

  lines
}

fn Run.nights(self) -> List<List<Played>> {
  [Night { half_seconds: @first, slip: :faithful }.played()]
    + @others.filter_map(night => night).map(night => night.played())
}

fn Run.rate(self) -> Rate {
  if @is_fast { 170 } else { 100 }
}

fn Run.drafts(self) -> List<Wish> {
  @wishes
    .filter_map(wish => wish)
    .map(wish => Wish { ..wish, earliest: min(wish.earliest, wish.cue) })
    .sorted_by(wish => wish.cue)
}

const reach = 9000

fn Run.plan(self) -> Plan {
  outlines = @nights().map(night => {
    night.map(line => "{line.label} {F64(line.pause) / 1000.0}").join(" ")
  })

  matched = Show.of(fixtures.nights(outlines.map(outline => outline[..])))

  var text = "cue,earliest,text\n"
  for wish in @drafts() {
    text.add("{labels[wish.cue]},{labels[wish.earliest]},{"word ".repeat(wish.words)}\n")
  }

  Plan.of(matched, draft.read(text, matched), @rate(), reach)
}

fn position(night: [Played], cue: Int) -> Size? {
  night.find_where(line => line.label == labels[cue])
}

// Whether the script's next line followed the cue every night, and left time for the words.
fn Run.always_has_time(self, cue: Int, words: Int) -> Bool {
  @nights().all(night => {
    position(night, cue) is some(at)
      and night.get(at + 1)?.label == labels[cue + 1]
      and words * 60_000 <= night[at].pause * @rate()
  })
}

// Returns the cue that each description is moved to, if it is.
fn targets(plan: Plan) -> List<Size?> {
  plan.findings.map(found => {
    label = plan.show.line(plan.show.pauses[try found.move].cue).label
    labels.find(label) else panic("nothing is moved to an ad lib")
  })
}

test "a safe description is never spoken over an actor, and no other is withheld" (run: Run) {
  wishes = run.drafts()
  for at, found in run.plan().findings {
    words = wishes[..at + 1].sum(wish => if wish.cue == wishes[at].cue { wish.words } else { 0 })
    if run.always_has_time(wishes[at].cue, words) { expect found.verdict is :safe }
    if found.verdict is :safe {
      for night in run.nights() {
        line = position(night, wishes[at].cue) else panic("the cue wasn't spoken")
        expect line + 1 < night.size and words * 60_000 <= night[line].pause * run.rate()
      }
    }
  }
}

test "making every cut leaves no overrun" (run: Run) {
  before = run.plan()
  var trimmed = List<Draft>()
  for found in before.findings {
    cut = if found.verdict is :overrun(words) { words } else { 0 }
    if cut < found.draft.words {
      trimmed.push(Draft { ..found.draft, words: found.draft.words - cut })
    }
  }

  for found in review.judge_all(trimmed, before.show.pauses, run.rate()) {
    expect found.verdict is not :overrun(_)
  }
}

test "any choice among the moves works on every night" (run: Run) {
  wishes = run.drafts()
  suggested = targets(run.plan())
  for choice in 0..1 << wishes.size {
    cues = List.filled_by(wishes.size, i => {
      if suggested[i] is some(to) and ((choice >> i) & 1) == 1 { Int(to) } else { wishes[i].cue }
    })

    for i, wish in wishes {
      if cues[i] == wish.cue { continue }
      var words = 0
      for j, other in wishes {
        if cues[j] == cues[i] { words += other.words }
      }

      expect run.always_has_time(cues[i], words)

      for night in run.nights() {
        at = position(night, cues[i]) else panic("the cue wasn't spoken")
        if position(night, wish.earliest) is some(earliest) { expect earliest <= at }
        for j, cue in cues {
          if position(night, cue) is some(other) {
            expect if j < i { other <= at } else { at <= other }
          }
        }
      }
    }
  }
}

test "each move is the nearest that's open, and none is missed" (run: Run) {
  wishes = run.drafts()
  worked_out = run.plan()
  suggested = targets(worked_out)
  for i, wish in wishes {
    var open = List<(Int, Int)>()
    for cue in wish.earliest..7 {
      var words = wish.words, is_in_order = true
      for j, other in wishes {
        moved = if j < i and suggested[j] is some(to) { Int(to) } else { other.cue }
        if other.cue == cue or moved == cue { words += other.words }
        if j < i and cue < max(other.cue, moved) { is_in_order = false }
        if j > i and cue > other.cue { is_in_order = false }
      }

      var away = 0
      for night in run.nights() {
        if position(night, wish.cue) is some(from) and from + 1 < night.size {
          if position(night, cue) is some(to) {
            away = max(away, (night[to].end - night[from].end).abs())
          }
        }
      }

      if cue != wish.cue and is_in_order and away <= reach and run.always_has_time(cue, words) {
        open.push((away, cue))
      }
    }

    if worked_out.findings[i].verdict is :safe { open.clear() }
    expect suggested[i].map(cue => Int(cue)) == open.min()?.1
  }
}
