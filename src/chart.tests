import random
import ./fixtures { draft_sheet, nights, plan_of }
import ./performance
import ./runs { Run }

fn chart_of(outlines: [Str], rows: Str) -> List<Text> {
  pages(plan_of(nights(outlines), draft_sheet(rows)), Options { title: "Test", shows_all: false })
}

// The helpers from here to the first test read a page back.

// Returns what's between each `from` and the `to` that follows it.
fn between(drawing: Str, from: Str, to: Str) -> List<Text> {
  drawing.split_text(from).list()[1..].map(rest => "{rest.cut_text(to).0}")
}

fn texts(drawing: Str, class: Str) -> List<Text> {
  between(drawing, "<text class='{class}' ", "</text>")
    .map(element => between(element, ">", "<")[0])
}

fn numbers(text: Str) -> List<Int> {
  text.split_in(ascii_set(" MHQVlvz")).filter_map(piece => piece.to_int())
}

// Returns the numbers in each path of a class. The second is the height that it starts at.
fn paths(page: Str, class: Str) -> List<List<Int>> {
  between(page, "<path class='{class}' d='", "'").map(steps => numbers(steps))
}

// Returns where each box of a class starts and ends, in pixels from the plot's left edge. It leaves
// out the legend's.
fn boxes(page: Str, class: Str) -> List<(Int, Int)> {
  page.lines().filter_map(line => {
    parts = (try line.strip_prefix("<rect class='{class}' ")).split('\'').list()
    x = parts[1].to_int() else panic("x is a number")
    width = parts[5].to_int() else panic("width is a number")
    if x >= plot_left { (x - plot_left, x - plot_left + width) } else { none }
  })
}

// A row as it's read back from a page. Like the arrows, it's measured from the top of the rows.
data DrawnRow { cue: Text, top: Int, bottom: Int, drawing: Text }

fn rows_of(page: Str) -> List<DrawnRow> {
  page.split_text("<g transform='translate(0 ").filter_map(drawing => {
    cue = try texts(drawing, "strong").first()
    top = numbers(drawing.cut(')').0)[0] - rows_top
    height = numbers(between(drawing, "<line class='rule' x1='{margin}' y1='", "'")[0])[0]
    DrawnRow { cue: cue.lower_ascii(), top, bottom: top + height, drawing }
  })
}

fn cue_at(rows: [DrawnRow], y: Int) -> Text {
  (rows.first_where(each => each.top <= y < each.bottom) else panic("no row is there")).cue
}

// A row of text as it's read back from a page. It starts at `x`, whichever way it reads.
data DrawnText { words: Text, x: Int, is_from_right: Bool }

fn drawn_texts(page: Str) -> List<DrawnText> {
  between(page, "<text ", "</text>").map(element => DrawnText {
    words: between(element, ">", "<")[0],
    x: numbers(between(element, " x='", "'")[0])[0],
    is_from_right: element.contains(" direction='rtl'"),
  })
}

test "words and lengths are drawn to one scale" {
  // The plot is 8 seconds wide, at 58 pixels each.
  [page] = chart_of(["a 2 b", "a 3 b", "a 8 b"], "a,,one two three four") else panic("one page")
  expect boxes(page, "shortest") == [(0, 116)]
  expect boxes(page, "typical") == [(0, 174)]
  expect boxes(page, "longest") == [(0, 464)]
  expect boxes(page, "fits") == [(0, 58), (58, 116)]
  expect boxes(page, "spills") == [(116, 174), (174, 232)]
  expect page.contains(">CUT 2 WORDS<") and not page.contains(">SAFE<")
  for x in [116, 174, 464] { expect page.contains("class='night' cx='{plot_left + x}'") }
  expect page.contains("x='{plot_left + 116}' y='{rows_top - 7}'>2 s<")
  expect page.contains(">1 description at 60 words a minute: 0 safe, 1 too long, 0 unsure.<")
}

test "a row gives the words that she listens for, and the first performance's time" {
  first = performance.read("fri", "line,start,end,speaker,text\na,0,65,Ann,Go.\nb,70,71,Bo,No.")
  plan = plan_of([first] + nights(["a 2 b"]))
  [drawn] = rows_of(pages(plan, Options { title: "", shows_all: false })[0]) else panic("one row")
  expect texts(drawn.drawing, "strong") + texts(drawn.drawing, "") == ["a · Ann", "Go."]
  expect texts(drawn.drawing, "small strong") == ["b · Bo"]
  expect texts(drawn.drawing, "small")[..2] == ["1:05", "No."]
}

test "a suggested move is drawn in the room that it would take" {
  [page] = chart_of(["a 0 b 8 c"], "a,,one\nb,,two") else panic("one page")
  expect boxes(page, "fits") == [(0, 58)]
  expect boxes(page, "could-come") == [(58, 116)]
  expect page.contains(">Move it later, to the pause after b, which holds 8 words.")
  expect page.contains(">1 word from after a: one<")
}

test "an arrow points to the suggested pause, even on another page" {
  [page] = chart_of(["a 0 b 8 c"], "a,,one") else panic("one page")
  expect page.count("class='arrow'") == 1 and not page.contains(">p. ")

  filler = List.filled_by(20, at => "n{at} 1").join(" ")
  [first, second] = chart_of(["{filler} x 1 y 8 z"], "n9,,one two") else panic("two pages")
  expect first.count("class='arrow'") == 1 and first.contains(">p. 2<")
  expect second.count("class='arrow'") == 1 and second.contains(">p. 1<")
}

test "an arrow to an earlier page leaves by the top, and comes in from the bottom" {
  filler = List.filled_by(20, at => "n{at} 1").join(" ")
  outline = "{filler.replace("n9 1", "n9 8")} x"
  [first, second] = chart_of([outline], "n19,n9,one two") else panic("two pages")
  [leaving] = paths(second, "arrow") else panic("one arrow")
  [arriving] = paths(first, "arrow") else panic("one arrow")
  rows = rows_of(first)
  expect cue_at(rows_of(second), leaving[1]) == "n19" and leaving.last() == 0
  expect arriving[1] == rows.last()?.bottom
  expect paths(first, "advice").map(head => cue_at(rows, head[1])) == ["n9"]
  expect paths(second, "advice") == []
  expect first.contains(">p. 2<") and second.contains(">p. 1<")
}

test "a show with no pause worth charting still gets a page" {
  [page] = chart_of(["a 0.5 b"], "") else panic("one page")
  expect page.contains(">No pause is long enough to chart.<")
}

test "an interval is shrunk by itself" {
  [page] = chart_of(["a 4 b 900 c"], "b,,one two three") else panic("one page")
  expect boxes(page, "longest") == [(0, 464), (0, 464)]
  expect boxes(page, "fits") == [(0, 2)]
  expect page.contains("Drawn at 1/225 of the scale.")
}

test "a description can't add markup to the page" {
  [page] = chart_of(["a 9 b"], "a,,<script> & \u{ffff}") else panic("one page")
  expect page.contains("&lt;script&gt; &amp; \u{fffd}") and not page.contains("<script")
}

test "a page grows to hold a description that's taller than it" {
  [page] = chart_of(["a 9 b"], "a,,{"word ".repeat(2000)}") else panic("one page")
  expect page.contains(">CUT 1,991 WORDS<") and not page.contains("height=\"{page_height}\"")
}

type Line = Int where 0 <= it < 30

test "every description is on the chart once, however short its pause" (cues: List<(Line, Bool)>) {
  outline = List.filled_by(31, at => "n{at} {at % 3}").join(" ")
  var drafts = ""
  for at, (cue, is_long) in cues {
    drafts.add("n{cue},,draft{at}{if is_long { " goes on" } else { "" }}.\n")
  }

  whole = chart_of([outline], drafts).join("")
  for at, (_, is_long) in cues {
    expect whole.count(">draft{at}{if is_long { " goes on" } else { "" }}.<") == 1
  }
}

// Makes up a text of words in several alphabets, each of which ends in `tag`. Returns it along with
// whether most of its letters are in right-to-left ones. Each word is listed with how many more
// of those letters it has than others.
fn mixed_text(tag: Str, edit rng: random.Rng) -> (Text, Bool) {
  words: List<(Text, Int)> = [
    ("תום", 3),
    ("שָׁב", 2),
    ("يجلس", 4),
    ("ދިވެހި", 3),
    ("𞤀𞤣", 2),
    ("Mara", -4),
    ("harbormaster", -12),
    ("@M", -1),
    ("Она", -3),
    ("窗", -1),
    ("١٩١٢", 0),
    ("1912", 0),
  ]
  var typed = List<Text>(), lead = 0
  for _ in 0..rng.between(1, 40) {
    (word, more) = words[rng.below(if rng.chance(0.15) { 5 } else { words.size })]
    typed.push("{word}{tag}")
    lead += more
  }

  (typed.join(" "), lead > 0)
}

test "every row of a description or a line reads as most of its letters do, in its own column" {
  var from_right = 0
  for seed in 0..500 {
    var rng = random.new(u64(seed))
    (cue, next, said) =
      (mixed_text("#", edit rng), mixed_text("*", edit rng), mixed_text("~", edit rng))
    night = performance.read("fri", "line,start,end,text\na,0,1,{cue.0}\nb,1,2,{next.0}\nc,99,100,")
    plan = plan_of([night], "cue,text\na,{said.0}")
    drawn = drawn_texts(pages(plan, Options { title: "", shows_all: false })[0])

    // The description is drawn in its own row, and again where it could move to.
    expect drawn.sum(each => each.words.count("~")) == 2 * said.0.count("~")
    for (tag, (_, is_from_right), from, to) in [
      ("#", cue, lines_left, plot_left),
      ("*", next, lines_left, plot_left),
      ("~", said, plot_left + 92, plot_right),
    ] {
      rows = drawn.filter(each => each.words.contains(tag))
      expect not rows.is_empty()
      for each in rows {
        expect each.is_from_right == is_from_right
        width = typeset.width(each.words, 10)
        start = if is_from_right { F64(each.x) - width } else { F64(each.x) }
        expect F64(from) <= start and start + width <= F64(to) + 0.01
      }
    }

    // The program's own words always read from the left.
    for each in drawn.filter(each => each.is_from_right) {
      expect each.words.split(' ').all(word => word.find_in(ascii_set("#*~")) is not none)
    }

    if said.1 { from_right += 1 }
  }

  expect 150 <= from_right <= 350
}

fn check_row(drawn: DrawnRow, stage: runs.Stage, plan: Plan) {
  place = stage.place(drawn.cue)
  here = plan.findings.filter(found => found.draft.pause == place)
  arriving = plan.findings.filter(found => found.move == place)
  expect texts(drawn.drawing, "spoken") == here.map(found => found.draft.text)
  expect texts(drawn.drawing, "middle")
    == here.map(found => runs.printed(found.verdict)) + arriving.map(_ => "ROOM FOR")
  expect drawn.drawing.count("'badge safe'") == here.count(found => found.verdict is :safe)
  expect drawn.drawing.count("'badge unsure'") == here.count(found => found.verdict is :unsure)
  for found in arriving {
    offer = " from after {stage.cues[found.draft.pause]}: {found.draft.text}<"
    expect drawn.drawing.lower_ascii().contains(offer)
  }

  // After the cue's name comes what to wait for. Advice ends with the same for its own pause.
  expect texts(drawn.drawing, "strong")[1..].join(" ").lower_ascii()
    == (stage.wait(drawn.cue) else "")
  advice = texts(drawn.drawing, "small advice").join(" ").lower_ascii()
  expect between(advice, "wait for ", ".").map(names => "wait for {names}.")
    == here.filter_map(found => stage.wait(stage.cues[try found.move]))

  words = here.sum(found => found.draft.words)
  room = stage.room(drawn.cue)
  expect boxes(drawn.drawing, "fits").size == min(words, room)
  expect boxes(drawn.drawing, "spills").size == max(words - room, 0)
  expect boxes(drawn.drawing, "could-come").size == arriving.sum(found => found.draft.words)

  // Only the words to cut reach past the dark part of the bar.
  edge = boxes(drawn.drawing, "shortest")[0].1
  for (_, end) in boxes(drawn.drawing, "fits") + boxes(drawn.drawing, "could-come") {
    expect end <= edge
  }

  for (_, end) in boxes(drawn.drawing, "spills") { expect edge < end <= geometry.plot_width }

  is_dependable = stage.is_dependable(drawn.cue)
  recordings = stage.recordings(drawn.cue)
  expect texts(drawn.drawing, "small strong")[0].lower_ascii() == recordings[0].next
  expect drawn.drawing.count("<circle class='night'") == recordings.size
  expect drawn.drawing.contains("'patchy'") == not is_dependable
  expect drawn.drawing.contains(">Dependable for {room} word") == (is_dependable and room > 0)
  expect between(drawn.drawing, " words, ", " to spare<")
    == if is_dependable and 0 < words < room { ["{room - words}"] } else { [] }
}

test "each row shows what was worked out for its pause, and each arrow joins the right two" {
  set_time_limit(120s)
  for seed in 0..300 {
    stage = Run.likely(u64(seed)).stage()
    plan = stage.plan()
    drawn = pages(plan, Options { title: "Test", shows_all: false })
    var cues = List<Text>(), tails = List<Text>(), heads = List<Text>()
    for page in drawn {
      rows = rows_of(page)
      for each in rows { check_row(each, stage, plan) }
      cues.extend(rows.map(each => each.cue))

      // The rest of an arrow from another page starts further out than a head's point.
      starts = paths(page, "arrow").filter(steps => steps[0] < plot_right + 10)
      tails.extend(starts.map(steps => cue_at(rows, steps[1])))
      heads.extend(paths(page, "advice").map(steps => cue_at(rows, steps[1])))
    }

    moved = plan.findings.filter(found => found.move is not none)
    expect tails == moved.map(found => stage.cues[found.draft.pause])
    expect heads == moved.filter_map(found => stage.cues[try found.move])
    expect cues == stage.cues.filter(cue => {
      heads.has(cue)
        or stage.written.any(each => each.cue == cue)
        or stage.recordings(cue).any(lull => lull.length >= 1000)
    })
  }
}
