import ./fixtures { draft_sheet, nights, plan_of }

fn entries_of(outlines: [Str], rows: Str, names: Names? = none) -> List<Entry> {
  entries(plan_of(nights(outlines), draft_sheet(rows), names: names))
}

fn places(outlines: [Str], rows: Str) -> List<Place> {
  entries_of(outlines, rows).map(entry => entry.place)
}

test "a description stays if it fits without its phrases, though the findings would move it" {
  expect places(["a 2 b 9 c"], "a,,He [slowly] sits.") == [:stays]
  expect places(["a 2 b 9 c"], "a,,He slowly sits.") == [:moved(1)]
}

test "it's only said if quiet when there's no move for it" {
  expect places(["a 5 b 0 c 2 d", "a 5 c 2 d"], "a,,He sits.") == [:moved(2)]
  expect places(["a 5 b 0 c 2 d", "a 5 c 2 d"], "a,,He [slowly] sits.") == [:if_quiet]
}

test "one that's left out or moved takes no room from the next" {
  expect places(["a 2 b"], "a,,He sits down.\na,,She stands.") == [:left_out(1), :stays]
  expect places(["a 3 b 2 c"], "b,a,He sits down.\nb,,She stands.") == [:moved(0), :stays]
}

test "the cut counts those already placed, and is never more than what's outside the brackets" {
  rows = "a,,He [slowly] sits.\na,,She stands up.\na,,Dusk.\na,,Night [soon] falls."
  expect places(["a 3 b"], rows) == [:stays, :left_out(2), :stays, :left_out(2)]
}

fn texts(outlines: [Str], rows: Str) -> Text {
  entries_of(outlines, rows).map(entry => entry.text).join(" ")
}

test "a pause loses phrases from its last to its first, just until it holds what's there" {
  (room, expected) = each(
    (9, "Tom [very slowly] sits[ down]. Mara [at last] turns."),
    (8, "Tom [very slowly] sits[ down]. Mara turns."),
    (6, "Tom [very slowly] sits. Mara turns."),
    (5, "Tom sits. Mara turns."),
  )
  rows = "a,,Tom [very slowly] sits[ down].\na,,Mara [at last] turns."
  expect texts(["a {room} b"], rows) == expected
}

test "one pause's phrases are no concern of another's" {
  expect texts(["a 3 b 2 c"], "a,,He [slowly] sits.\nb,,She [slowly] stands.")
    == "He [slowly] sits. She stands."
}

test "one that's moved or left out keeps its whole text" {
  expect texts(["a 1 b 3 c"], "a,,He [slowly] sits.") == "He [slowly] sits."
  expect texts(["a 1 b"], "a,,He [slowly] sits.") == "He [slowly] sits."
}

// Places one description, in a pause that holds `room` words, with one name.
fn with_name(full: Str, text: Str, room: Int) -> (Place, Text) {
  entry = entries_of(["a {room} b"], "a,,{text}", shorthand.read("short,full\nH,{full}"))[0]
  (entry.place, entry.text)
}

test "a name takes the room of its full form, inside a phrase or not" {
  (room, place, text) = each(
    (8, Place.stays, "the harbor master nods[ at the harbor master]."),
    (7, Place.stays, "the harbor master nods."),
    (4, Place.stays, "the harbor master nods."),
    (3, Place.left_out(1), "the harbor master nods[ at the harbor master]."),
  )
  expect with_name("the harbor master", "@H nods[ at @H].", room) == (place, text)
}

test "a full form's brackets aren't a phrase, and needn't pair" {
  full = each("the [old] cook", "the [old cook", "the] old cook", "[the old cook]")
  expect with_name(full, "@H nods[ at @H].", 7) == (:stays, "{full} nods.")
  expect with_name(full, "@H [nods].", 2) == (:left_out(1), "{full} [nods].")
}

test "dropping a phrase doesn't make or change a short form" {
  expect with_name("Hal", "@H[ too]o @[ x]H", 4) == (:stays, "Hal o @ H")
}

test "a full form that starts with a stop keeps the space before it" {
  expect with_name(".45", "At 10 [sharp] @H fires.", 4) == (:stays, "At 10 .45 fires.")
}
