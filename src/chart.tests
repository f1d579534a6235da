import ./draft
import ./fixtures { nights }
import ./show { Show }

// At this rate a word takes a second.
fn chart_of(outlines: [Str], drafts: Str) -> List<Text> {
  matched = Show.of(nights(outlines))
  plan = Plan.of(matched, draft.read("cue,earliest,text\n{drafts}", matched), 60, 30_000)
  pages(plan, Options { title: "Test", shows_all: false })
}

// Returns where each box of a class starts and ends, in pixels from the plot's left edge. It leaves
// out the legend's.
fn boxes(page: Str, class: Str) -> List<(Int, Int)> {
  page.lines().filter_map(line => {
    parts = (try line.strip_prefix("<rect class='{class}' ")).split('\'').list()
    x = parts[1].to_int() else panic("x is a number")
    width = parts[5].to_int() else panic("width is a number")
    if x >= plot_left { (x - plot_left, x - plot_left + width) } else { none }
  })
}

test "words and lengths are drawn to one scale" {
  // The plot is 8 seconds wide, at 58 pixels each.
  [page] = chart_of(["a 2 b", "a 3 b", "a 8 b"], "a,,one two three four") else panic("one page")
  expect boxes(page, "shortest") == [(0, 116)]
  expect boxes(page, "typical") == [(0, 174)]
  expect boxes(page, "longest") == [(0, 464)]
  expect boxes(page, "fits") == [(0, 58), (58, 116)]
  expect boxes(page, "spills") == [(116, 174), (174, 232)]
  expect page.contains(">CUT 2 WORDS<") and not page.contains(">SAFE<")
}

test "a suggested move is drawn in the room that it would take" {
  [page] = chart_of(["a 0 b 8 c"], "a,,one\nb,,two") else panic("one page")
  expect boxes(page, "fits") == [(0, 58)]
  expect boxes(page, "could-come") == [(58, 116)]
  expect page.contains(">Move it later, to the pause after b, which holds 8 words.")
  expect page.contains(">1 word from after a: one<")
}

test "an arrow points to the suggested pause, even on another page" {
  [page] = chart_of(["a 0 b 8 c"], "a,,one") else panic("one page")
  expect page.count("class='arrow'") == 1 and not page.contains(">p. ")

  filler = List.filled_by(20, at => "n{at} 1").join(" ")
  [first, second] = chart_of(["{filler} x 1 y 8 z"], "n9,,one two") else panic("two pages")
  expect first.count("class='arrow'") == 1 and first.contains(">p. 2<")
  expect second.count("class='arrow'") == 1 and second.contains(">p. 1<")
}

test "an interval is shrunk by itself" {
  [page] = chart_of(["a 4 b 900 c"], "b,,one two three") else panic("one page")
  expect boxes(page, "longest") == [(0, 464), (0, 464)]
  expect boxes(page, "fits") == [(0, 2)]
  expect page.contains("Drawn at 1/225 of the scale.")
}

test "a description can't add markup to the page" {
  [page] = chart_of(["a 9 b"], "a,,<script> & \u{ffff}") else panic("one page")
  expect page.contains("&lt;script&gt; &amp; \u{fffd}") and not page.contains("<script")
}

test "a page grows to hold a description that's taller than it" {
  [page] = chart_of(["a 9 b"], "a,,{"word ".repeat(2000)}") else panic("one page")
  expect page.contains(">CUT 1,991 WORDS<") and not page.contains("height=\"{page_height}\"")
}

type Line = Int where 0 <= it < 30

test "every description is on the chart once, however short its pause" (cues: List<(Line, Bool)>) {
  outline = List.filled_by(31, at => "n{at} {at % 3}").join(" ")
  var drafts = ""
  for at, (cue, is_long) in cues {
    drafts.add("n{cue},,draft{at}{if is_long { " goes on" } else { "" }}.\n")
  }

  whole = chart_of([outline], drafts).join("")
  for at, (_, is_long) in cues {
    expect whole.count(">draft{at}{if is_long { " goes on" } else { "" }}.<") == 1
  }
}
