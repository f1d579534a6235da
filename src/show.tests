import ./fixtures { nights }

// Lists each pause as "cue-next shortest typical longest", with a ? if it isn't dependable.
fn matched(outlines: [Str]) -> List<Text> {
  show = Show.of(nights(outlines))
  show.pauses.map(pause => {
    lines = "{show.line(pause.cue).label}-{show.line(pause.next).label}"
    doubt = if pause.is_dependable() { "" } else { " ?" }
    "{lines} {pause.shortest} {pause.typical} {pause.longest}{doubt}"
  })
}

test "the typical length is the median" {
  expect matched(["a 9 b", "a 1 b", "a 2 b"]) == ["a-b 1000 2000 9000"]
  expect matched(["a 9 b", "a 1 b", "a 2 b", "a 3 b"]) == ["a-b 1000 2500 9000"]
}

test "the hole that a dropped line leaves isn't taken for either of its pauses" {
  expect matched(["a 1 b 2 c 3 d", "a 8 c 4 d", "a 1 b 2 c 5 d"])
    == ["a-b 1000 1000 1000 ?", "b-c 2000 2000 2000 ?", "c-d 3000 4000 5000"]
}

test "an ad lib makes a pause undependable" {
  expect matched(["a 5 b", "a 1 oh 2 b", "a 6 b"])
    == ["a-b 5000 5500 6000 ?", "oh-b 2000 2000 2000 ?"]
}

test "in a tie, the tighter pause is the one that's charted" {
  expect matched(["a 8 c", "a 1 b 1 c"])[0] == "a-b 1000 1000 1000 ?"
}

test "a recording that stops early can't vouch for the rest" {
  expect matched(["a 1 b 2 c", "a 1 b"]) == ["a-b 1000 1000 1000", "b-c 2000 2000 2000 ?"]
}

test "every line that changed sides with another is found, and no other is" {
  expect changed_sides_with_any([0, 2, 5]) == [false, false, false]
  expect changed_sides_with_any([0, 3, 1, 2, 4]) == [false, true, true, true, false]
}

test "a passage that was played out of order keeps its pauses, but not its order" {
  show = Show.of(nights(["a 1 b 1 c 1 d 1 e 1 f 1 g", "a 1 d 1 e 1 b 1 c 1 f 1 g"]))
  expect show.pauses.map(pause => pause.is_dependable()) == [false, true, false, true, false, true]
  expect show.steady_pauses([]) == [false, false, false, false, false, true]
}

test "changing sides with an ad lib only rules out a pause if a description names the ad lib" {
  show = Show.of(nights(["a 1 oh 1 b 1 c 1 d 1 e 1 f", "a 1 b 1 c 1 d 1 oh 1 e 1 f"]))
  expect show.steady_pauses([]) == [false, false, true, true, false, true]
  expect show.steady_pauses([1]) == [false, false, false, false, false, true]
}

test "no pause follows a line that always came last" {
  show = Show.of(nights(["a 1 b 1 c", "a 1 oops"]))
  expect show.running_order.lines.map(line => line.label) == ["a", "oops", "b", "c"]
  expect [0, 1, 2, 3].map(line => show.pause_after(line)) == [some(0), none, some(1), none]
}
