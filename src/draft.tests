import ./fixtures { draft_sheet, mistake_in, nights, stray_quote }

fn whole_sheet(text: Str) -> List<Draft> { read(text, Show.of(nights(["a 1 b 1 c 1 d"]))) }

fn drafts(rows: Str) -> List<Draft> { whole_sheet(draft_sheet(rows)) }

test "drafts are put in running order, and keep the sheet's within a cue" {
  expect drafts("c,a,She goes.\nB,,Wow.\nb,,He sits down.") == [
    Draft { text: "Wow.", words: 1, pause: 1, earliest: 1 },
    Draft { text: "He sits down.", words: 3, pause: 1, earliest: 1 },
    Draft { text: "She goes.", words: 2, pause: 2, earliest: 0 },
  ]
}

test "the earliest column may be left out" {
  expect read("cue,text\nb,Dusk.", Show.of(nights(["a 1 b 1 c"])))[0].earliest == 1
}

test "a latest cue is optional, and may be the cue itself" {
  text = "cue,Latest,text\na,,Dusk.\na,C,Dawn.\nb,b,Noon."
  expect whole_sheet(text).map(draft => draft.latest) == [none, some(2), some(1)]
}

test "a latest cue is refused as an earliest one is" {
  (latest, message) = each(
    ("z", `no performance has a line "z"`),
    ("d", `no pause follows "d". Time what ends it, such as a blackout`),
    ("a", `the cue "b" comes after the latest, "a"`),
  )
  text = "cue,latest,text\na,b,He sits.\nb,{latest},She stands."
  expect mistake_in(whole_sheet, text) == "3: {message}"
}

test "each mistake is reported with its line" {
  expect mistake_in(drafts, "a,,Dusk.\nz,,Dawn.") == `3: no performance has a line "z"`
  expect mistake_in(drafts, "a,z,Dusk.") == `2: no performance has a line "z"`
  expect mistake_in(drafts, "d,,Dusk.")
    == `2: no pause follows "d". Time what ends it, such as a blackout`
  expect mistake_in(drafts, "a,b,Dusk.") == `2: the cue "a" comes before the earliest, "b"`
  expect mistake_in(drafts, "a,,") == `2: the "text" cell is blank`
  expect mistake_in(drafts, "a,,...") == "2: the description has no words"
}

test "an unquoted comma can't shorten a description unnoticed" {
  expect mistake_in(drafts, "a,,He sits, then stands.").starts_with("2: ")
}

test "a whole description may have a note beside it" {
  text = "cue,text,notes\na,\"He sits, then draws a knife.\",check the prop\nb, She nods., \n"
  expect read(text, Show.of(nights(["a 4 b 4 c"]))).map(draft => draft.text)
    == ["He sits, then draws a knife.", "She nods."]
}

test "a space after a cell is only suspect between a description and a note" {
  text = each(
    "cue,text,earliest,notes\na, Dusk., a, a note",
    "notes,cue,text\na note, a, Dusk.",
    "cue,notes,text\na,, Dusk.",
  )
  expect read(text, Show.of(nights(["a 1 b"]))).map(draft => draft.text) == ["Dusk."]
}

test "a column with no name can't take half a description either" {
  expect read("cue,text,\na,He sits, then stands.", Show.of(nights([
    "a 1 b",
  ]))) fails sheet.Mistake { file_line: 2, .. }
}

test "a stray quote can't hide a description" {
  expect mistake_in(drafts, "a,,\"Gone fishing.\nb,,Back soon.\"") == "2: {stray_quote}"
}

test "nor can it in the script, where the hidden rows have half a phrase each" {
  text = "cue,text\na,\"He [sits.\nb,She] stands.\""
  expect read(text, Show.of(nights(["a 1 b 1 c"])), is_for_booth: true) fails sheet.Mistake {
    file_line: 2,
    ..,
  }
}

test "a cell with a line break and a separator is refused, even if its quotes were meant" {
  row = each("\",go\",a,\" 1,5\n,\nword\",a", "\"1,5 1,5 go\",a,\",\n1,51,5\",a")
  expect read("text,earliest,notes,cue\n{row}", Show.of(nights(["a 1 b"]))) fails sheet.Mistake {
    file_line: 2,
    message: stray_quote,
  }
}

test "so is one in a row that's otherwise blank" {
  expect read("cue\ttext\na\tDusk.\n\t\"\n\t\"", Show.of(nights(["a 1 b"]))) fails sheet.Mistake {
    file_line: 3,
    message: stray_quote,
  }
}

test "a description may have line breaks, and punctuation that isn't the sheet's separator" {
  text = "cue;text\na;\"He nods,\nand sits.\""
  expect read(text, Show.of(nights(["a 1 b"])))[0].text == "He nods, and sits."
}

test "any other control code in a description is replaced" {
  code = each("\u{1b}", "\u{9b}", "\u{202a}", "\u{202e}", "\u{2066}", "\u{2069}")
  expect drafts("a,,He{code} sits.\u{200f}")[0].text == "He\u{fffd} sits.\u{200f}"
}

test "direction marks alone aren't a description" {
  expect mistake_in(drafts, "a,,\u{200e} \u{200f} \u{61c}") == "2: the description has no words"
}

fn named_drafts(text: Str) -> List<Draft> {
  read(text, Show.of(nights(["a 1 b 1 c"])), shorthand.read("short,full\nH,the harbor master"))
}

test "a draft keeps its short forms, but its words are those that she says" {
  expect named_drafts("cue,text,notes\na,@H sits[ by @h].,ask @nobody")
    == [Draft { text: "@H sits[ by @h].", words: 8, pause: 0, earliest: 0 }]
}

test "an unknown short form is refused, even in a phrase" {
  text = "cue,text\na,@H sits.\nb,{each("@Ho stands.", "@H stands[ by @Ho].")}"
  expect mistake_in(named_drafts, text) == `3: the names sheet has no short form "Ho"`
}

test "a stray quote in a note can't hide a description with an unknown short form" {
  text = "cue,text,notes,more\na,@H sits.,,\"so\nb,@Ho stands.,,so\""
  expect named_drafts(text) fails sheet.Mistake { file_line: 2, .. }
}
