// One pause's row in the chart: its two lines on the left, and on the right its lengths, with
// its descriptions laid over them.
import markup
import ./clock
import ./column { Column }
import ./fit
import ./geometry { Scale, bar_height, bar_top, lines_left, margin, plot_left, plot_right }
import ./pause { Pause }
import ./performance { Line }
import ./plan { Occupants, Plan }
import ./review { Finding }
import ./style { Font }
import ./svg
import ./wording

const badge_width = 92

const lines_column = Column { left: lines_left, right: plot_left - 14 }
const under_bars = Column { left: plot_left, right: plot_right }
const beside_badge = Column { left: plot_left + badge_width + 8, right: plot_right }

// The drawing's top is at 0. `pause` is a position in the show's pauses.
pub data Row { pause: Size, height: Int, drawing: Html }

// Returns how much time a pause's row has to show.
pub fn extent(plan: Plan, at: Size, occupants: Occupants) -> Int {
  max(plan.show.pauses[at].longest, fit.speaking_time(occupants.words(), plan.rate))
}

pub fn draw(plan: Plan, at: Size, occupants: Occupants, page_scale: Scale) -> Row {
  pause = plan.show.pauses[at]

  // Something as long as an interval is shrunk by itself, and not at the cost of every other row.
  shrink = max(extent(plan, at, occupants).ceil_div(page_scale.span), 1)
  scale = Scale { span: page_scale.span * shrink }

  var drawing = lines(plan, pause)
  drawing.add(heading(plan, pause, occupants))
  if shrink == 1 { drawing.add(grid(scale)) }
  drawing.add(bars(pause, scale))
  drawing.add(overlay(occupants, plan.rate, scale))

  var y = bar_top + bar_height + 4
  if wording.wait(plan.show, pause) is some(sentence) {
    drawing.add(under_bars.paragraph(:strong, sentence, edit y))
  }

  if shrink > 1 {
    drawing.add(under_bars.paragraph(:small, "Drawn at 1/{shrink} of the scale.", edit y))
  }

  for sentence in wording.departures(plan.show, pause) {
    drawing.add(under_bars.paragraph(:small, sentence, edit y))
  }

  for found in occupants.drafted { drawing.add(description(plan, found, edit y)) }
  for found in occupants.arriving { drawing.add(arrival(plan, found, edit y)) }

  height = max(y + 8, 64)
  drawing.add(svg.line("rule", margin, height, plot_right, height))
  Row { pause: at, height, drawing }
}

// She listens for the end of the cue, and has to be done by the start of the next line.
fn lines(plan: Plan, pause: Pause) -> Html {
  cue = plan.show.line(pause.cue)
  next = plan.show.line(pause.next)
  time = if pause.gaps[0] is some(gap) { clock.running_time(gap.start) } else { "" }
  Html.join([
    svg.text("small", margin, 16, time),
    lines_column.label(:strong, name(cue), 16),
    lines_column.excerpt(:plain, cue.text, :end, 29),
    lines_column.label(:small_strong, name(next), 44),
    lines_column.excerpt(:small, next.text, :start, 56),
  ])
}

fn name(line: Line) -> Text {
  if line.speaker.is_empty() { line.label } else { "{line.label} · {line.speaker}" }
}

fn heading(plan: Plan, pause: Pause, occupants: Occupants) -> Html {
  room = fit.words_within(pause.shortest, plan.rate)
  spare = room - occupants.drafted.sum(found => found.draft.words)

  // The heading of something as long as an interval has no room for more.
  left_over = if 0 < spare < room < 1000 { ", {spare} to spare" } else { "" }
  (class, standing) = if not pause.is_dependable() {
    ("small strong end", "Only in {pause.lengths().size} of {pause.gaps.size} performances")
  } else if room == 0 {
    ("small end", "No room for a word")
  } else {
    ("small strong end dependable", "Dependable for {wording.words(room)}{left_over}")
  }

  Html.join([
    svg.text("small", plot_left, 16, wording.lengths(pause)),
    svg.text(class, plot_right, 16, standing),
  ])
}

fn grid(scale: Scale) -> Html {
  var drawing: Html = ""
  for millis in 0..=scale.span by 1000 {
    x = scale.x(millis)
    drawing.add(svg.line("grid", x, bar_top - 3, x, bar_top + bar_height + 3))
  }

  drawing
}

fn bars(pause: Pause, scale: Scale) -> Html {
  var drawing = Html.join([
    svg.box("longest", plot_left, bar_top, scale.width(pause.longest), bar_height),
    svg.box("typical", plot_left, bar_top, scale.width(pause.typical), bar_height),
    svg.box("shortest", plot_left, bar_top, scale.width(pause.shortest), bar_height),
  ])
  for length in pause.lengths() {
    drawing.add(svg.dot("night", scale.x(length), bar_top + bar_height))
  }

  svg.group(if pause.is_dependable() { "" } else { "patchy" }, drawing)
}

// Lays the descriptions end to end over the bars, and then any that could join them.
fn overlay(occupants: Occupants, rate: fit.Rate, scale: Scale) -> Html {
  var drawing: Html = "", said = 0
  for found in occupants.drafted {
    cut = if found.verdict is :overrun(words) { words } else { 0 }
    end = said + found.draft.words
    drawing.add(word_cells("fits", said, end - cut, rate, scale))
    drawing.add(word_cells("spills", end - cut, end, rate, scale))
    said = end
  }

  drawing.add(word_cells("could-come", said, occupants.words(), rate, scale))
  drawing
}

// Draws a cell for each word from `from` up to `to`, or one for them all if they'd be too narrow to
// tell apart.
fn word_cells(class: Str, from: Int, to: Int, rate: fit.Rate, scale: Scale) -> Html {
  step = if scale.width(fit.speaking_time(1, rate)) >= 4 { 1 } else { max(to - from, 1) }

  // Words that spill stand taller, so that they show without color.
  inset = if class == "spills" { 5 } else { 7 }
  var drawing: Html = ""
  for word in from..to by step {
    left = scale.x(fit.speaking_time(word, rate))
    right = scale.x(fit.speaking_time(word + step, rate))
    drawing.add(svg.box(class, left, bar_top + inset, max(right - left, 1), bar_height - 2 * inset))
  }

  drawing
}

fn description(plan: Plan, found: Finding, edit y: Int) -> Html {
  y += 4
  var drawing = badge(style.verdict_class(found.verdict), wording.verdict(found.verdict), y)
  drawing.add(beside_badge.quotation(:spoken, found.draft.text, edit y))
  drawing.add(beside_badge.paragraph(:small, wording.reason(plan, found), edit y))
  if wording.advice(plan, found) is some(advice) {
    font: Font = if found.move is none { :small } else { :advice }
    drawing.add(beside_badge.paragraph(font, advice, edit y))
  }

  drawing
}

fn arrival(plan: Plan, found: Finding, edit y: Int) -> Html {
  y += 4
  cue = plan.show.line(plan.show.pauses[found.draft.pause].cue)
  var drawing = badge("offer", "ROOM FOR", y)
  offer = "{wording.words(found.draft.words)} from after {cue.label}:"
  y += 1
  drawing.add(beside_badge.quotation(:advice, found.draft.text, edit y, lead: offer))
  y += 2
  drawing
}

fn badge(class: Str, label: Str, y: Int) -> Html {
  svg.group("badge {class}", Html.join([
    svg.box("", plot_left, y + 3, badge_width, 15),
    svg.text("middle", plot_left + badge_width / 2, y + 14, label),
  ]))
}
