// The arrows in the margin, from a description to the pause that's suggested for it. Moves never
// pass one another, so they can all use one lane.
import markup
import ./geometry { bar_height, bar_top, plot_right }
import ./plan { Plan }
import ./row { Row }
import ./svg

const edge = plot_right + 6
const lane = plot_right + 28

// The middle of a pause's bars, below the top of its page's rows.
data Spot { page: Size, y: Int }

// Returns a drawing for each page. An arrow to another page runs off its top or its bottom, and
// says which page.
pub fn draw(plan: Plan, pages: [List<Row>]) -> List<Html> {
  var spots = Map<Size, Spot>(), bottoms = List<Int>()
  for page, rows in pages {
    var top = 0
    for each in rows {
      spots[each.pause] = Spot { page, y: top + bar_top + bar_height / 2 }
      top += each.height
    }

    bottoms.push(top)
  }

  var drawings = List<Html>.filled(pages.size, "")
  for found in plan.findings {
    target = found.move else continue
    from = spots[found.draft.pause]
    to = spots[target]

    // The ends lean toward each other, which keeps an arrow from above apart from one from below.
    is_later = target > found.draft.pause
    lean = if is_later { 6 } else { -6 }
    tail = from.y + lean
    tip = to.y - lean
    if from.page == to.page {
      drawings[from.page].add(Html.join([stroke(edge, tail, edge, tip), head(tip)]))
    } else {
      exit = if is_later { bottoms[from.page] } else { 0 }
      entry = if is_later { 0 } else { bottoms[to.page] }
      drawings[from.page].add(Html.join([
        stroke(edge, tail, lane, exit),
        page_label(to.page, exit),
      ]))
      drawings[to.page].add(stroke(lane, entry, edge, tip))
      drawings[to.page].add(Html.join([head(tip), page_label(from.page, entry)]))
    }
  }

  drawings
}

fn stroke(x1: Int, y1: Int, x2: Int, y2: Int) -> Html {
  bend = if y2 > y1 { 10 } else { -10 }
  leaving = if x1 == lane { "" } else { "H{lane - 10} Q{lane} {y1} {lane} {y1 + bend} " }
  arriving = if x2 == lane {
    "V{y2}"
  } else {
    "V{y2 - bend} Q{lane} {y2} {lane - 10} {y2} H{x2 + 4}"
  }

  svg.path("arrow", "M{x1} {y1} {leaving}{arriving}")
}

fn head(y: Int) -> Html { svg.path("advice", "M{edge - 1} {y} l9 -4.5 v9 z") }

fn page_label(page: Size, y: Int) -> Html {
  svg.text("small middle advice", lane + 4, if y == 0 { -4 } else { y + 11 }, "p. {page + 1}")
}
