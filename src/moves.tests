import ./fixtures { nights, plan_of }

// Each draft is a cue, an earliest cue and a number of words, which take a second each. Returns
// the cue that each is moved to, or "-".
fn moved(outlines: [Str], drafts: [(Str, Str, Int)], reach: Millis = 60_000) -> Text {
  var text = "cue,earliest,text\n"
  for (cue, earliest, words) in drafts { text.add("{cue},{earliest},{"word ".repeat(words)}\n") }
  moved_by_sheet(outlines, text, reach)
}

fn moved_by_sheet(outlines: [Str], text: Str, reach: Millis = 60_000) -> Text {
  plan = plan_of(nights(outlines), text, reach: reach)
  show = plan.show
  plan.findings
    .map(found => if found.move is some(to) {
      "{show.line(show.pauses[to].cue).label}"
    } else {
      "-"
    })
    .join(" ")
}

test "an overrun goes to the nearest pause with room" {
  expect moved(["a 5 b 1 c 2 d 5 e 9 f"], [("b", "", 5)]) == "d"
  expect moved(["a 5 b 1 c 2 d 4 e 9 f"], [("b", "", 5)]) == "e"
}

test "a safe description stays where it is" { expect moved(["a 5 b 9 c"], [("a", "", 5)]) == "-" }

test "it only goes earlier as far as its earliest cue" {
  outline = "a 5 b 1 c 1 d"
  expect moved([outline], [("c", "a", 3)]) == "a"
  expect moved([outline], [("c", "b", 3)]) == "-"
  expect moved([outline], [("c", "", 3)]) == "-"
}

test "it only goes later as far as its latest cue" {
  (latest, target) = each(("", "c"), ("d", "c"), ("c", "c"), ("b", "-"), ("a", "-"))
  expect moved_by_sheet(["a 1 b 1 c 5 d 1 e"], "cue,latest,text\na,{latest},He sits down.")
    == target
}

test "a latest cue that rules out the nearest pause leaves an earlier one open" {
  (latest, target) = each(("", "c"), ("b", "a"))
  text = "cue,earliest,latest,text\nb,a,{latest},He sits down."
  expect moved_by_sheet(["a 5 b 1 c 5 d"], text) == target
}

test "nothing moves to a pause that changed sides with a latest cue" {
  outlines = ["a 1 b 0 c 5 d 0 knock 0 e", "a 1 b 0 knock 0 c 5 d 0 e"]
  expect moved_by_sheet(outlines, "cue,latest,text\na,,He sits down.") == "c"
  expect moved_by_sheet(outlines, "cue,latest,text\na,knock,He sits down.") == "-"
  expect moved_by_sheet(outlines, "cue,latest,text\na,,He sits down.\nd,knock,Dusk.") == "- -"
}

test "it may join its neighbor's pause, but not pass it or crowd it" {
  expect moved(["a 1 b 5 c 9 d"], [("a", "", 3), ("b", "", 2)]) == "b -"
  expect moved(["a 1 b 5 c 9 d"], [("a", "", 3), ("b", "", 3)]) == "- -"
  expect moved(["a 9 b 5 c 1 d"], [("b", "", 3), ("c", "a", 3)]) == "- -"
}

test "two moves never cross, or claim the same room" {
  expect moved(["a 1 b 4 c 6 d 1 e"], [("a", "", 5), ("d", "a", 3)]) == "c -"
  expect moved(["a 1 b 4 c 8 d 1 e"], [("a", "", 5), ("d", "a", 3)]) == "c c"
}

test "no move relies on another being taken" {
  expect moved(["a 1 b 3 c 9 d"], [("a", "", 3), ("b", "", 5)]) == "- c"
}

test "an unsure description moves, and only to a dependable pause" {
  expect moved(["a 5 b 5 c 5 d", "a 5 c 5 d"], [("a", "", 3)]) == "c"
}

test "nothing moves into a passage that was played out of order" {
  outlines = ["a 1 b 1 c 9 d 1 e 9 f", "c 9 d 1 a 1 b 1 e 9 f"]
  expect moved(outlines, [("a", "", 3)]) == "e"
}

test "the same ad lib in two places doesn't rule out the pauses between them" {
  outlines = ["a 1 oh 1 b 1 c 9 d 1 e", "a 1 b 1 c 9 d 1 oh 1 e"]
  expect moved(outlines, [("b", "", 3)]) == "c"
}

test "nothing moves past a description whose cue first turns up in a partial recording" {
  outlines = ["a 1 b 1 c 1 e 9 f", "d 5 e 9 f", "a 1 b 1 c 1 d 5 e 9 f"]
  expect moved(outlines, [("b", "", 4), ("d", "", 2)]) == "- e"
}

test "the one night that had two cues says which description may move on" {
  outlines = ["a 1 b 1 e 9 f", "a 1 d 5 e 9 f", "a 1 b 1 d 5 e 9 f"]
  expect moved(outlines, [("b", "", 4), ("d", "", 2)]) == "- e"
  expect moved(outlines, [("b", "", 4)]) == "e"
}

test "a description stays if its cue changed sides with another's" {
  // The nights with both b and d differ, so the running order guesses a d b e.
  guessed = ["a 1 b 1 e 9 f", "a 1 d 5 e 9 f", "a 1 b 1 d 5 e 9 f", "a 1 d 5 b 1 e 9 f"]
  expect moved(guessed, [("b", "", 4), ("d", "", 2)]) == "- -"
  expect moved(guessed, [("b", "", 4)]) == "e"

  // Here it's the first performance that slipped.
  slipped = ["a 9 b 1 d 1 c 1 e 9 f", "a 9 b 1 c 1 d 1 e 9 f", "a 9 b 1 c 1 d 1 e 9 f"]
  expect moved(slipped, [("c", "a", 4), ("d", "a", 4)]) == "- -"
  expect moved(slipped, [("b", "a", 4), ("d", "a", 4)]) == "a e"
}

test "a pause has to be within reach in every performance" {
  outlines = ["a 1 b 0 c 5 d", "a 1 b 7 c 5 d"]
  expect moved(outlines, [("a", "", 3)], 10_000) == "c"
  expect moved(outlines, [("a", "", 3)], 9_999) == "-"
}
