// One pause's row in the chart: its two lines on the left, and its lengths on the right.
import markup
import ./clock
import ./fit
import ./pause { Pause }
import ./performance { Line }
import ./plan { Plan }
import ./svg
import ./typeset
import ./wording

pub const margin = 36
pub const lines_left = margin + 44
pub const plot_left = 296
pub const plot_width = 464
pub const plot_right = plot_left + plot_width
pub const bar_top = 24
pub const bar_height = 22

const lines_width = plot_left - lines_left - 14

// The drawing's top is at 0. `pause` is a position in the show's pauses.
pub data Row { pause: Size, height: Int, drawing: Html }

// The plot is `span` milliseconds wide.
pub data Scale { span: Int } where span > 0

pub fn Scale.width(self, millis: Int) -> Int {
  millis.mul_div(plot_width, @span, :half_up) else panic("what's drawn fits in the plot")
}

pub fn Scale.x(self, millis: Int) -> Int { plot_left + @width(millis) }

// Returns how much time a pause's row has to show.
pub fn extent(plan: Plan, at: Size) -> Int { plan.show.pauses[at].longest }

pub fn draw(plan: Plan, at: Size, page_scale: Scale) -> Row {
  pause = plan.show.pauses[at]

  // Something as long as an interval is shrunk by itself, and not at the cost of every other row.
  shrink = max(extent(plan, at).ceil_div(page_scale.span), 1)
  scale = Scale { span: page_scale.span * shrink }

  var drawing = lines(plan, pause)
  drawing.add(heading(plan, pause))
  if shrink == 1 { drawing.add(grid(scale)) }
  drawing.add(bars(pause, scale))

  var y = bar_top + bar_height + 4
  if shrink > 1 {
    drawing.add(paragraph("small", "Drawn at 1/{shrink} of the scale.", 10, edit y))
  }

  for sentence in wording.departures(plan.show, pause) {
    drawing.add(paragraph("small", sentence, 10, edit y))
  }

  height = max(y + 8, 64)
  drawing.add(svg.line("rule", margin, height, plot_right, height))
  Row { pause: at, height, drawing }
}

// Writes text across the plot below `y`, and moves `y` down past it.
fn paragraph(class: Str, text: Str, size: Int, edit y: Int) -> Html {
  var drawing: Html = ""
  for words in typeset.wrap(text, size, plot_width) {
    y += size + 3
    drawing.add(svg.text(class, plot_left, y, words))
  }

  drawing
}

// She listens for the end of the cue, and has to be done by the start of the next line.
fn lines(plan: Plan, pause: Pause) -> Html {
  cue = plan.show.line(pause.cue)
  next = plan.show.line(pause.next)
  time = if pause.gaps[0] is some(gap) { clock.running_time(gap.start) } else { "" }
  Html.join([
    svg.text("small", margin, 16, time),
    svg.text("strong", lines_left, 16, name(cue)),
    svg.text("", lines_left, 29, typeset.keep_end(cue.text, 11, lines_width)),
    svg.text("small strong", lines_left, 44, name(next)),
    svg.text("small", lines_left, 56, typeset.keep_start(next.text, 10, lines_width)),
  ])
}

fn name(line: Line) -> Text {
  both = if line.speaker.is_empty() { line.label } else { "{line.label} · {line.speaker}" }
  typeset.keep_start(both, 12, lines_width)
}

fn heading(plan: Plan, pause: Pause) -> Html {
  room = fit.words_within(pause.shortest, plan.rate)
  (class, standing) = if not pause.is_dependable() {
    ("small strong end", "Only in {pause.lengths().size} of {pause.gaps.size} performances")
  } else if room == 0 {
    ("small end", "No room for a word")
  } else {
    ("small strong end dependable", "Dependable for {wording.words(room)}")
  }

  Html.join([
    svg.text("small", plot_left, 16, wording.lengths(pause)),
    svg.text(class, plot_right, 16, standing),
  ])
}

fn grid(scale: Scale) -> Html {
  var drawing: Html = ""
  for millis in 0..=scale.span by 1000 {
    x = scale.x(millis)
    drawing.add(svg.line("grid", x, bar_top - 3, x, bar_top + bar_height + 3))
  }

  drawing
}

fn bars(pause: Pause, scale: Scale) -> Html {
  var drawing = Html.join([
    svg.box("longest", plot_left, bar_top, scale.width(pause.longest), bar_height),
    svg.box("typical", plot_left, bar_top, scale.width(pause.typical), bar_height),
    svg.box("shortest", plot_left, bar_top, scale.width(pause.shortest), bar_height),
  ])
  for length in pause.lengths() {
    drawing.add(svg.dot("night", scale.x(length), bar_top + bar_height))
  }

  svg.group(if pause.is_dependable() { "" } else { "patchy" }, drawing)
}
