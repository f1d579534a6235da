// The chart's pages, as SVG files the shape of an A4 sheet.
import markup
import ./arrows
import ./clock
import ./column { Column }
import ./geometry { Scale, lines_left, margin, plot_left, plot_right }
import ./layout { Layout }
import ./overview { Overview }
import ./plan { Plan }
import ./row { Row }
import ./style { Font }
import ./svg
import ./typeset
import ./wording

// Every page says this.
pub const signature = "Drawn by Room Between the Lines"

const page_width = 840
const page_height = 1188
const right = page_width - margin
const rows_top = 202
const footer_height = 48
const room_for_rows = page_height - rows_top - footer_height

pub data Options { title: Text, shows_all: Bool }

pub fn pages(plan: Plan, options: Options) -> List<Text> {
  laid_out = Layout.of(plan, options.shows_all, room_for_rows)
  common = Html.join([header(plan, options.title), legend(), axis(laid_out.scale)])
  margins = arrows.draw(plan, laid_out.pages)
  whole_show = Overview.of(plan, laid_out.scale)
  note = footnote(plan, options)

  var files = List<Text>()
  for at, rows in laid_out.pages {
    height = rows_top + max(rows.sum(each => each.height), room_for_rows) + footer_height
    number = "Page {at + 1} of {laid_out.pages.size}"
    drawing = Html.join([
      common,
      whole_show.for_page(rows),
      stacked(rows),
      svg.shifted(0, rows_top, margins[at]),
      svg.text("small", margin, height - 26, note),
      svg.text("small end", right, height - 26, number),
    ])
    files.push(document("{options.title}. {number}", height, drawing))
  }

  files
}

fn document(title: Str, height: Int, drawing: Html) -> Text {
  file: Html = """
    <svg xmlns="http://www.w3.org/2000/svg" viewBox="0 0 {page_width} {height}" width="{page_width}" height="{height}">
    <title>{title}</title>
    <desc>{signature}</desc>
    {style.sheet}{svg.box("paper", 0, 0, page_width, height)}{drawing}</svg>

    """
  file.xml()
}

fn header(plan: Plan, title: Str) -> Html {
  Html.join([
    Column { left: margin, right }.label(:title, title, 50),
    svg.text("lead", margin, 72, wording.evidence(plan.show)),
    svg.text("lead strong", margin, 90, wording.totals(plan)),
  ])
}

fn legend() -> Html {
  y = rows_top - 38
  entries: List<(Html, Text)> = [
    (svg.box("shortest", 0, 0, 14, 10), "shortest"),
    (svg.box("typical", 0, 0, 14, 10), "typical"),
    (svg.box("longest", 0, 0, 14, 10), "longest"),
    (svg.dot("night", 10, 5), "a performance"),
    (svg.group("patchy", svg.box("longest", 0, 0, 14, 10)), "not in every performance"),
    (svg.box("fits", 0, 1, 14, 8), "a word"),
    (svg.box("spills", 0, -1, 14, 12), "a word to cut"),
    (svg.box("could-come", 0, 1, 14, 8), "could move here"),
  ]

  var drawing: Html = "", x = margin
  for (sample, meaning) in entries {
    drawing.add(svg.shifted(x, y, sample))
    drawing.add(svg.text("small", x + 19, y + 9, meaning))
    x += 28 + (typeset.width(meaning, Font.small.size).to_int() else panic("these words are short"))
  }

  drawing
}

fn axis(scale: Scale) -> Html {
  var drawing = svg.line("rule", margin, rows_top, plot_right, rows_top)
  drawing.add(svg.text("small", margin, rows_top - 7, "Time"))
  drawing.add(svg.text("small", lines_left, rows_top - 7, "The cue, and the next line"))
  for millis in 0..=scale.span by 2000 {
    x = scale.x(millis)
    drawing.add(svg.line("rule", x, rows_top - 4, x, rows_top))
    drawing.add(svg.text("small middle", x, rows_top - 7, "{millis / 1000} s"))
  }

  drawing
}

fn stacked(rows: [Row]) -> Html {
  if rows.is_empty() {
    return svg.text("lead", plot_left, rows_top + 30, "No pause is long enough to chart.")
  }

  var drawing: Html = "", y = rows_top
  for each in rows {
    drawing.add(svg.shifted(0, y, each.drawing))
    y += each.height
  }

  drawing
}

fn footnote(plan: Plan, options: Options) -> Text {
  first = typeset.keep_start(plan.show.performance_names[0], Font.small.size, 240)
  source = "Times are from {first}."
  if options.shows_all { return source }
  "{source} Unused pauses that never reach {clock.seconds(layout.least_charted)} are left out."
}
