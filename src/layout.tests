import ./fixtures { nights, plan_of }

fn charted(outline: Str, shows_all: Bool) -> List<Size> {
  Layout.of(plan_of(nights([outline])), shows_all, 1000).pages[0].map(each => each.pause)
}

test "breaths are left out unless they're asked for" {
  expect charted("a 0.999 b 1 c 0 d", false) == [1]
  expect charted("a 0.999 b 1 c 0 d", true) == [0, 1, 2]
  expect charted("a 0 b", false) == []
}

test "an interval doesn't set the scale" {
  expect scale_for([3000, 900_000, 6001]).span == 8000
  expect scale_for([0]).span == 4000
  expect scale_for([900_000]).span == 20_000
}

test "every row is on one page, in order, and pages are full but not overfull" (heights: List<u8>) {
  rows = List.filled_by(heights.size, at => Row { pause: at, height: heights[at], drawing: "" })
  pages = paginate(rows, 200).map(page => page.map(each => (each.pause, each.height)))
  expect pages.flat_map(page => page) == rows.map(each => (each.pause, each.height))
  for at, page in pages {
    used = page.sum(each => each.1)
    expect used <= 200 or page.size == 1
    if pages.get(at + 1) is some(next) { expect used + next[0].1 > 200 }
  }
}
