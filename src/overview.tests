import ./draft
import ./fixtures { nights }
import ./show { Show }

fn overview(outlines: [Str], drafts: Str = "") -> Overview {
  matched = Show.of(nights(outlines))
  Overview.of(Plan.of(matched, draft.read("cue,text\n{drafts}", matched), 60, 0), Scale {
    span: 4000,
  })
}

test "pauses are placed by the first performance's clock" {
  expect overview(["a 1 b 5 c 1 d", "a 9 b 1 c 1 d"]).columns == [0, 45, last_column]
  expect overview(["a 1 b"]).columns == [0]
}

test "a pause that it lacked goes with the one before, or at the start" {
  expect overview(["b 1 c 1 d", "a 1 b 1 c 1 d 1 e"]).columns == [0, 0, last_column, last_column]
}

test "a safe description doesn't hide an overrun beside it" {
  drawing = overview(["a 0 b 1 c 9000 d 1 e"], "a,too long\nb,fine").drawing
  expect drawing.text().contains("'overrun'") and not drawing.text().contains("'safe'")
}
