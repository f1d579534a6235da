// The strip at the top of each page: the whole show on one timeline, with a stroke as tall as each
// pause's shortest length, and a mark below for each description.
import markup
import ./clock { Millis }
import ./fit { Verdict }
import ./geometry { Scale }
import ./plan { Plan }
import ./row { Row }
import ./style
import ./svg

const left = geometry.margin
const width = geometry.plot_right - left
const baseline = 128
const tallest = 24

const caption =
  "The whole show, with pauses above the line, descriptions below, and this page shaded"

// Pauses that would be drawn on top of one another share a column.
const column_width = 4
const last_column = width / column_width - 1

pub type Overview { columns: List<Size>, drawing: Html }

pub fn Overview.of(plan: Plan, scale: Scale) -> Overview {
  times = start_times(plan)
  first = times.first() else panic("two lines make a pause")
  last = times[times.size - 1]
  columns = times.map(time => Size((time - first) * last_column / max(last - first, 1)))

  var drawing = strokes(plan, columns, scale)
  drawing.add(svg.line("rule", left, baseline, left + width, baseline))
  drawing.add(marks(plan, columns))
  drawing.add(svg.text("small", left, baseline + 21, clock.running_time(first)))
  drawing.add(svg.text("small end", left + width, baseline + 21, clock.running_time(last)))
  drawing.add(svg.text("small middle", left + width / 2, baseline + 21, caption))
  Overview { columns, drawing }
}

// Draws the strip, with the part that's on this page shaded.
pub fn Overview.for_page(self, rows: [Row]) -> Html {
  if rows.is_empty() { return @drawing }
  from = x(@columns[rows[0].pause]) - 2
  to = x(@columns[rows[rows.size - 1].pause]) + column_width + 1
  Html.join([svg.box("here", from, baseline - tallest - 3, to - from, tallest + 14), @drawing])
}

fn x(column: Size) -> Int { left + column * column_width }

// The times are the first performance's. A pause that it lacked is put with the one before.
fn start_times(plan: Plan) -> List<Millis> {
  pauses = plan.show.pauses
  var latest = pauses.filter_map(pause => pause.gaps[0]?.start).first()
    else panic("the first performance has a pause")
  var times = List<Millis>()
  for pause in pauses {
    if pause.gaps[0] is some(gap) { latest = gap.start }
    times.push(latest)
  }

  times
}

fn strokes(plan: Plan, columns: [Size], scale: Scale) -> Html {
  var dependable = List.filled(last_column + 1, 0), patchy = List.filled(last_column + 1, 0)
  for at, pause in plan.show.pauses {
    edit heights = if pause.is_dependable() { dependable } else { patchy }
    height = min(pause.shortest, scale.span) * tallest / scale.span
    heights[columns[at]] = max(heights[columns[at]], height)
  }

  Html.join([svg.group("patchy", bars("typical", patchy)), bars("shortest", dependable)])
}

fn bars(class: Str, heights: [Int]) -> Html {
  var drawing: Html = ""
  for column, height in heights {
    if height > 0 {
      drawing.add(svg.box(class, x(column), baseline - height, column_width - 1, height))
    }
  }

  drawing
}

// A column shows the worst of its verdicts.
fn marks(plan: Plan, columns: [Size]) -> Html {
  var worst = Map<Size, Verdict>()
  for found in plan.findings.sorted_by(found => severity(found.verdict)) {
    worst[columns[found.draft.pause]] = found.verdict
  }

  var drawing: Html = ""
  for column, verdict in worst {
    height = 3 + 2 * severity(verdict)
    drawing.add(
      svg.box(style.verdict_class(verdict), x(column), baseline + 2, column_width - 1, height)
    )
  }

  drawing
}

table severity(verdict: Verdict) -> Int {
  :safe       => 0
  :unsure     => 1
  :overrun(_) => 2
}
