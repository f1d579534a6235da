import ./fixtures { draft_sheet, nights, plan_of }

fn overview(outlines: [Str], rows: Str = "") -> Overview {
  Overview.of(plan_of(nights(outlines), draft_sheet(rows), reach: 0), Scale { span: 4000 })
}

test "pauses are placed by the first performance's clock" {
  expect overview(["a 1 b 5 c 1 d", "a 9 b 1 c 1 d"]).columns == [0, 45, last_column]
  expect overview(["a 1 b"]).columns == [0]
}

test "a pause that it lacked goes with the one before, or at the start" {
  expect overview(["b 1 c 1 d", "a 1 b 1 c 1 d 1 e"]).columns == [0, 0, last_column, last_column]
}

test "a safe description doesn't hide an overrun beside it" {
  drawing = overview(["a 0 b 1 c 9000 d 1 e"], "a,,too long\nb,,fine").drawing
  expect drawing.text().contains("'overrun'") and not drawing.text().contains("'safe'")
}

fn box(class: Str, column: Size, top: Int, height: Int) -> Text {
  svg.box(class, x(column), top, column_width - 1, height).text()
}

test "a stroke is as tall as its pause's shortest length, and is dark only if that's dependable" {
  drawing = overview(["a 1 b 2 c", "a 3 b 4 oh"]).drawing.text()
  expect drawing.contains(box("shortest", 0, baseline - 6, 6))
  expect drawing.contains(box("typical", last_column, baseline - 12, 12))
  expect drawing.count("<rect") == 2
}

test "a description is marked below its own pause, and the page's pauses are shaded" {
  strip = overview(["a 1 b 5 c 1 d"], "b,a,Dusk.")
  drawing = strip.for_page([0, 1].map(pause => Row { pause, height: 0, drawing: "" })).text()
  expect drawing.contains(box("safe", 45, baseline + 2, 3))
  expect drawing.contains("'here' x='{left - 2}' y='101' width='{46 * column_width + 3}'")
}
