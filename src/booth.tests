import ./draft
import ./fixtures { nights }
import ./performance { Performance }

// At this rate a word takes a second.
fn script_of(performances: [Performance], rows: Str) -> Text {
  matched = Show.of(performances)
  text(Plan.of(matched, draft.read("cue,earliest,text\n{rows}", matched), 60, 30_000))
}

test "the blocks come first, then what's left out, and then the totals" {
  outlines = ["a 1 b 6 c 2.5 d 1 e", "a 1 b 7 c 2 oh 0 d 1 e", "a 1 b 7 c 3 d 1 e"]
  rows = "a,,He sits down.\nb,,She [slowly] turns.\nc,,Dusk [soon] falls.\nd,,He [then] goes."
  expect script_of(nights(outlines), rows) == """
    After b
      SAY (from a): He sits down.
      SAY: She [slowly] turns.
      Clear by c, in 6 s.

    After c
      IF QUIET: Dusk falls.
      Clear by d, in 2.5 s.

    LEFT OUT d, CUT 1 WORD: He [then] goes.

    3 of 5 pauses came in all 3 performances.
    4 descriptions: 2 to say, 1 if quiet, 1 left out.

    """
}

test "one that's left out doesn't split its pause's block" {
  expect script_of(nights(["a 2 b"]), "a,,Dusk.\na,,He sits down.\na,,Night.")
    .starts_with("After a\n  SAY: Dusk.\n  SAY: Night.\n  Clear by b, in 2 s.\n\nLEFT OUT a, CUT 2")
}

test "with no descriptions there are just the last two lines" {
  expect script_of(nights(["a 2 b", "a 3 b"]), "")
    == "1 of 1 pause came in all 2 performances.\n0 descriptions: 0 to say, 0 if quiet, 0 left out.\n"
}

test "the speakers and the cue's words may come from any sheet" {
  bare = performance.read("fri", "line,start,end\nL1,0,1\nL2,3,4")
  full = performance.read("sat", "line,start,end,speaker,text\nl1,0,1,Ann,Go.\nl2,4,5,Bo,No.")
  expect script_of([bare, full], "l1,,Dusk.")
    .starts_with("After L1 (Ann): Go.\n  SAY: Dusk.\n  Clear by L2 (Bo), in 2 s.\n")
}

test "a long cue is cut to its last eight words, split at spaces only" {
  expect ending("1 2 3 4 5 6 7 and/or—so") == "1 2 3 4 5 6 7 and/or—so"
  expect ending("1 2 3 4 — 6 7 8 9") == "… 2 3 4 — 6 7 8 9"
}
