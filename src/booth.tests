import random
import unicode
import ./chart
import ./fixtures { draft_sheet, nights, plan_of }
import ./performance { Performance }
import ./report
import ./runs { Description, Run, Stage, Wish }
import ./shorthand

fn script_of(performances: [Performance], rows: Str) -> Text {
  text(plan_of(performances, draft_sheet(rows)))
}

test "the blocks come first, then what's left out, and then the totals" {
  outlines = ["a 1 b 6 c 2.5 d 1 e", "a 1 b 7 c 2 oh 0 d 1 e", "a 1 b 7 c 3 d 1 e"]
  rows = "a,,He sits down.\nb,,She [slowly] turns.\nc,,Dusk [soon] falls.\nd,,He [then] goes."
  expect script_of(nights(outlines), rows) == """
    After b
      SAY (from a): He sits down.
      SAY: She [slowly] turns.
      Clear by c, in 6 s.

    After c
      IF QUIET: Dusk falls.
      Clear by d, in 2.5 s.

    LEFT OUT d, CUT 1 WORD: He [then] goes.

    3 of 5 pauses came in all 3 performances.
    4 descriptions: 2 to say, 1 if quiet, 1 left out.

    """
}

test "one that's left out doesn't split its pause's block" {
  expect script_of(nights(["a 2 b"]), "a,,Dusk.\na,,He sits down.\na,,Night.")
    .starts_with("After a\n  SAY: Dusk.\n  SAY: Night.\n  Clear by b, in 2 s.\n\nLEFT OUT a, CUT 2")
}

test "with no descriptions there are just the last two lines" {
  expect script_of(nights(["a 2 b", "a 3 b"]), "")
    == "1 of 1 pause came in all 2 performances.\n0 descriptions: 0 to say, 0 if quiet, 0 left out.\n"
}

test "the speakers and the cue's words may come from any sheet" {
  bare = performance.read("fri", "line,start,end\nL1,0,1\nL2,3,4")
  full = performance.read("sat", "line,start,end,speaker,text\nl1,0,1,Ann,Go.\nl2,4,5,Bo,No.")
  expect script_of([bare, full], "l1,,Dusk.")
    .starts_with("After L1 (Ann): Go.\n  SAY: Dusk.\n  Clear by L2 (Bo), in 2 s.\n")
}

test "a long cue is cut to its last eight words, split at spaces only" {
  expect ending("1 2 3 4 5 6 7 and/or—so") == "1 2 3 4 5 6 7 and/or—so"
  expect ending("1 2 3 4 — 6 7 8 9") == "… 2 3 4 — 6 7 8 9"
}

const marks = ['\u{200e}', '\u{200f}', '\u{61c}']

fn unmarked(text: Str) -> Text { unicode.split_where(text, c => marks.has(c)).join("") }

// Returns the findings, the script and the page for one description, which has room for `room`
// words.
fn outputs(typed: Str, room: Int) -> List<Text> {
  names = shorthand.read("short,full\nM,Mara\nMo,the harbor master")
  drafts = "cue|text\na|{typed}"
  plan = plan_of(nights(["a {room} b"]), drafts, reach: 0, names: names, is_for_booth: true)
  [report.text(plan), text(plan)] + chart.pages(plan, chart.Options { title: "", shows_all: true })
}

test "direction marks are printed and drawn wherever they're typed, and change nothing else" {
  pieces: List<Text> = ["she", "תום", "窗", "10:30", "@M ", "@Mo,", "@ ", "--", "-", ".", " "]
  for seed in 0..1000 {
    var rng = random.new(u64(seed)), plain = "Go"
    for _ in 0..rng.below(7) { plain.add(pieces[rng.below(pieces.size)]) }
    plain = "{plain.words().list().join(" ")} he sits[ down]."

    var marked = ""
    for c in plain.chars {
      if rng.chance(0.3) { marked.push_char(marks[rng.below(3)]) }
      marked.push_char(c)
    }

    room = rng.between(1, 20)
    shown = outputs(marked, room)
    expect shown.map(output => unmarked(output)) == outputs(plain, room)
    expect shown[0].contains(": {marked}\n") and shown[2].contains(">{marked}<")

    // A mark that's in a phrase goes with it.
    (before, after) = (marked.cut('[').0, marked.cut(']').1 else "")
    said = if shown[1].has('[') { marked } else { before + after }
    expect shown[1].char_list().filter(c => marks.has(c))
      == said.char_list().filter(c => marks.has(c))
  }
}

// The rest go from made-up sheets to the printed script. Each word is different, and starts with
// its description's row, so that it can be traced.
data Part { words: List<Text>, is_optional: Bool }
data Typed { row: Int, description: Description, parts: List<Part> }

fn Typed.of(row: Int, description: Description, edit rng: random.Rng) -> Typed {
  var parts = List<Part>()
  for at in 0..description.words {
    if at == 0 or rng.chance(0.7) { parts.push(Part { words: [], is_optional: rng.chance(0.5) }) }
    parts[parts.size - 1].words.push("{row}w{at}")
  }

  parts[rng.below(parts.size)].is_optional = false
  Typed { row, description, parts }
}

fn with_brackets(parts: [Part]) -> Text {
  parts
    .map(each => if each.is_optional { "[{each.words.join(" ")}]" } else { each.words.join(" ") })
    .join(" ")
}

fn Typed.needed(self) -> List<Text> {
  @parts.filter(each => not each.is_optional).flat_map(each => each.words)
}

// `typed` is in running order, and `moves` has the cue that the findings suggest for each.
data Trial { stage: Stage, typed: List<Typed>, moves: List<Text?>, script: Text }

// Types some words of a part as one short form, and adds its row to `sheet`.
fn abbreviated(whole: Part, edit sheet: Text, edit rng: random.Rng) -> Part {
  if rng.chance(0.2) { return whole }
  from = rng.below(whole.words.size)
  to = rng.between(from + 1, whole.words.size)
  short = "N{whole.words[from]}"
  sheet.add("{short},{whole.words[from..to].join(" ")}\n")
  var words = copy whole.words
  words.remove_range(from, to)
  words.insert(from, if rng.chance(0.5) { "@{short}" } else { "@{short.upper_ascii()}" })
  Part { ..whole, words }
}

// The model only ever sees the full forms, as if she had replaced the short ones by hand.
fn plan_in_shorthand(stage: Stage, typed: [Typed], edit rng: random.Rng) -> Plan {
  var sheet = "short,full\n"
  texts =
    typed.map(each => with_brackets(each.parts.map(one => abbreviated(one, edit sheet, edit rng))))
  stage.plan_with(texts, shorthand.read(sheet))
}

fn Trial.of(run: Run, seed: u64, has_names: Bool = false) -> Trial {
  var rng = random.new(seed), typed = List<Typed>()
  stage = run.stage()
  for row, each in stage.written { typed.push(Typed.of(row, each, edit rng)) }
  by_hand = stage.plan_with(typed.map(each => with_brackets(each.parts)))
  plan = if has_names { plan_in_shorthand(stage, typed, edit rng) } else { by_hand }
  typed.sort_by(each => stage.place(each.description.cue))
  moves = by_hand.findings.map(found => found.move.map(to => "{stage.cues[to]}"))
  Trial { stage, typed, moves, script: text(plan).lower_ascii() }
}

data Spoken { cue: Text, mark: Text, needed: Int, parts: List<Part> }

// A slow model of the script, in lower case, up to the line about the performances. It follows
// "The booth script" in README.md, and calls none of the program's code.
fn Trial.expected(self) -> Text {
  var placed = List<Spoken>(), left_out = ""
  for at, each in @typed {
    own = each.description.cue
    needed = each.needed().size
    ahead = placed.sum(other => if other.cue == own { other.needed } else { 0 })
    fits = ahead + needed <= @stage.room(own)
    if fits and @stage.is_dependable(own) {
      placed.push(Spoken { cue: own, mark: "say", needed, parts: each.parts })
    } else if @moves[at] is some(cue) {
      placed.push(Spoken { cue, mark: "say (from {own})", needed, parts: each.parts })
    } else if fits {
      placed.push(Spoken { cue: own, mark: "if quiet", needed, parts: each.parts })
    } else {
      var cut = 1
      while cut < needed and ahead + needed - cut > @stage.room(own) { cut += 1 }
      verdict = runs.printed(:overrun(cut)).lower_ascii()
      left_out.add("left out {own}, {verdict}: {with_brackets(each.parts)}\n")
    }
  }

  blocks =
    @stage.cues.map(cue => expected_block(@stage, cue, placed.filter(each => each.cue == cue)))
  blocks.join("") + if left_out.is_empty() { "" } else { "{left_out}\n" }
}

fn expected_block(stage: Stage, cue: Str, take here: List<Spoken>) -> Text {
  if here.is_empty() { return "" }
  while here.sum(each => each.parts.sum(one => one.words.size)) > stage.room(cue) {
    edit last = here.last_where(each => each.parts.any(one => one.is_optional))
      else panic("what's needed fits")
    _ = last.parts.remove(
      last.parts.find_last_where(one => one.is_optional) else panic("it has one")
    )
  }

  var lines = "after {cue}\n"
  if stage.wait(cue) is some(sentence) { lines.add("  {sentence}\n") }
  for each in here { lines.add("  {each.mark}: {with_brackets(each.parts)}\n") }
  recordings = stage.recordings(cue)
  shortest = recordings.map(lull => lull.length).min() else panic("it was recorded")
  lines + "  clear by {recordings[0].next}, in {F64(shortest) / 1000.0} s.\n\n"
}

fn Trial.check_against_model(self) {
  lines = @script.lines()
  expect lines[..lines.size - 2].map(line => "{line}\n").join("") == @expected()
  expect lines[lines.size - 1].ends_with(
    ": {@script.count("  say")} to say, {@script.count("  if quiet")} if quiet, "
      + "{@script.count("left out ")} left out."
  )
}

// A description as the script has it. `cue` is its block's, and is none if it's left out.
data Printed { row: Int, cue: Text?, mark: Text, words: List<Text> }

fn Trial.read_back(self) -> List<Printed> {
  var found = List<Printed>(), cue: Text? = none
  lines = @script.lines()
  for line in lines[..lines.size - 2] {
    if line.is_empty() { cue = none }
    if line.strip_prefix("after ") is some(label) { cue = "{label}" }
    (mark, some(said)) = line.trim().cut(':') else continue
    words = said.words().map(word => "{word.trim_prefix("[").trim_suffix("]")}")
    row = words[0].cut('w').0.to_int() else panic("a word starts with its row")
    found.push(Printed { row, cue, mark, words })
  }

  found
}

fn Trial.check_silence(self) {
  for paragraph in @script.split_text("\n\n") {
    lines = paragraph.lines()
    words = lines.sum(line => {
      if line.starts_with("  say") { (line.cut(':').1 else "").words().count() } else { 0 }
    })

    if words > 0 {
      _ = @stage.check_in_the_booth(lines[0].trim_prefix("after "), lines[1], words)
    }
  }
}

fn Trial.check_nothing_is_lost(self) {
  printed = @read_back()
  expect printed.size == @typed.size
  for each in @typed {
    [found] = printed.filter(one => one.row == each.row) else panic("it isn't there just once")
    whole = each.parts.flat_map(one => one.words)
    expect found.words == whole.filter(word => found.words.has(word) or each.needed().has(word))
    if found.cue is none { expect found.words == whole }
  }
}

fn Trial.check_order(self) {
  placed = @read_back().filter(one => one.cue is not none)
  typed = @typed.filter(each => placed.any(one => one.row == each.row))
  expect placed.map(one => one.row) == typed.map(each => each.row)

  for night in @stage.nights {
    heard = placed.map(one => night.position(try one.cue))
    drafted = typed.map(each => night.position(each.description.cue))
    for i, each in typed {
      if placed[i].cue == each.description.cue { continue }
      at = heard[i] else panic("it was moved to a cue that wasn't spoken")
      if night.position(each.description.earliest) is some(earliest) { expect earliest <= at }
      if each.description.latest is some(label) and night.position(label) is some(latest) {
        expect at <= latest
      }

      for j in 0..typed.size {
        other = heard[j] else continue
        expect if j < i { other <= at } else { at <= other }
        if drafted[i] is some(own) and drafted[j] is some(its) {
          expect ((own, i) < (its, j)) == ((at, i) < (other, j))
        }
      }
    }
  }
}

test "the script is the slow model's" (run: Run, seed: u64) {
  Trial.of(run, seed).check_against_model()
}

test "if she waits as she's told to and reads the SAY lines, she's heard alone" (
  run: Run,
  seed: u64,
) {
  Trial.of(run, seed).check_silence()
}

test "each description is there once, and loses only optional words" (run: Run, seed: u64) {
  Trial.of(run, seed).check_nothing_is_lost()
}

test "the script keeps her order and her limits on every night" (run: Run, seed: u64) {
  Trial.of(run, seed).check_order()
}

// A likely run seldom has two descriptions in one pause, so this has four short ones in two.
fn crowded(seed: u64) -> Run {
  var rng = random.new(seed), run = Run { ..Run.likely(seed), is_fast: true }
  first = rng.below(7)
  for edit wish in run.wishes {
    wish = Wish { cue: first + rng.below(2), earliest: rng.below(4), words: rng.between(1, 4) }
  }

  run
}

test "all of that holds in likely and crowded runs, which often have each kind of line" {
  set_time_limit(120s)
  var seen = Map<Text, Int>()
  for seed in 0..5000 {
    run = if seed < 3000 { Run.likely(u64(seed)) } else { crowded(u64(seed)) }
    trial = Trial.of(run, u64(seed + 5000))
    trial.check_against_model()
    trial.check_silence()
    trial.check_nothing_is_lost()
    trial.check_order()
    for kind in ["say:", "say (from", "if quiet:", "left out ", "end.\n  say", "]\n  say"] {
      if trial.script.contains(kind) { seen.increment(kind) }
    }

    printed_words = trial.read_back().sum(one => one.words.size)
    if printed_words < trial.typed.sum(each => each.description.words) { seen.increment("dropped") }
  }

  expect seen.size == 7 and seen.all((_, count) => count >= 50)
}

test "all of that holds if she types short forms, which may stand for several words" {
  set_time_limit(120s)
  for seed in 0..2000 {
    run = if seed < 1000 { Run.likely(u64(seed)) } else { crowded(u64(seed)) }
    trial = Trial.of(run, u64(seed + 5000), has_names: true)
    trial.check_against_model()
    trial.check_silence()
    trial.check_nothing_is_lost()
    trial.check_order()
  }
}

test "the findings are those of the full forms, but show what she typed" (seed: u64) {
  stage = Run.likely(seed).stage()
  var rng = random.new(seed), typed = List<Typed>()
  for row, each in stage.written { typed.push(Typed.of(row, each, edit rng)) }
  by_hand = stage.plan_with(typed.map(each => with_brackets(each.parts)))
  plan = plan_in_shorthand(stage, typed, edit rng)

  var expected = report.text(by_hand)
  for at, found in plan.findings {
    expected = expected.replace(": {by_hand.findings[at].draft.text}\n", ": {found.draft.text}\n")
  }

  expect report.text(plan) == expected
}
