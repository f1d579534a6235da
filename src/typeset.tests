test "text is wrapped at its spaces" {
  expect wrap("She opens the door and goes.", 10, 80) == ["She opens the", "door and goes."]
}

test "a word that's wider than a row is broken" {
  expect wrap("aaaaaaaaaa", 10, 25) == ["aaaa", "aaaa", "aa"]
}

test "shortening keeps whole words" {
  line = "You came as soon as there was a will."
  expect keep_start(line, 10, 400) == line and keep_end(line, 10, 400) == line
  expect keep_start(line, 10, 80) == "You came as…"
  expect keep_end(line, 10, 80) == "…was a will."
}

test "wrapping loses nothing, and every row fits" (text: Text) {
  words = unicode.words(text)
  rows = wrap(words.join(" "), 10, 60)
  expect rows.join("").replace(" ", "") == words.join("")
  expect rows.all(row => width(row, 10) <= 60.01 or unicode.grapheme_count(row) == 1)
}
