// Which pauses are charted, at what scale, and on which page.
import ./geometry { Scale }
import ./plan { Plan }
import ./row { Row }

// The breaths between lines would bury the pauses that matter.
pub const least_charted = 1000

// Anything longer is drawn at a scale of its own.
const widest_span = 20_000

pub data Layout { scale: Scale, pages: List<List<Row>> }

// A page has `room` for rows.
pub fn Layout.of(plan: Plan, shows_all: Bool, room: Int) -> Layout {
  occupants = plan.occupants()
  var charted = List<Size>()
  for at, pause in plan.show.pauses {
    if shows_all or pause.longest >= least_charted or occupants[at].words() > 0 { charted.push(at) }
  }

  scale = scale_for(charted.map(at => row.extent(plan, at, occupants[at])))
  rows = charted.map(at => row.draw(plan, at, occupants[at], scale))
  Layout { scale, pages: paginate(rows, room) }
}

// One scale serves every page, so that bars can be compared. It ends on an even second.
fn scale_for(extents: [Int]) -> Scale {
  longest = extents.filter(extent => extent <= widest_span).max() else widest_span
  Scale { span: max(longest.round_up(2000), 4000) }
}

// There's always a page. A row that's too tall for any gets one to itself.
fn paginate(take rows: List<Row>, room: Int) -> List<List<Row>> {
  var pages = List<List<Row>>(), page = List<Row>(), used = 0
  for each in take rows {
    if used + each.height > room and not page.is_empty() {
      pages.push(replace(edit page, []))
      used = 0
    }

    used += each.height
    page.push(each)
  }

  pages.push(page)
  pages
}
