import ./fixtures { draft_sheet, nights, plan_of }

fn all_advice(outline: Str, rows: Str) -> List<Text> {
  plan = plan_of(nights([outline]), draft_sheet(rows))
  plan.findings.filter_map(found => advice(plan, found))
}

test "a move into a pause that's in use says which description goes first" {
  expect all_advice("a 0 b 3 c 0 d", "a,,one\nb,,two\nc,a,three") == [
    "Move it later, to the pause after b, which holds 3 words. Say it before what's there.",
    "Move it earlier, to the pause after b, which holds 3 words. Say it after what's there.",
  ]
}
