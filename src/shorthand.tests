fn names(rows: Str) -> Names { read("short,full\n{rows}") }

fn mistake_in(rows: Str) -> Text {
  _ = names(rows) catch mistake { return "{mistake.line}: {mistake.message}" }
  "no mistake"
}

test "the names sheet is read like the others" {
  known = read("notes; Full ;SHORT\n\nlead;  Mara,  the elder ; M \n;the harbor master;h2\n")
  expect known.full_form("m") == "Mara, the elder" and known.full_form("H2") == "the harbor master"
  expect known.full_form("H") is none
  expect read("short,name\nM,Mara") fails sheet.Mistake { line: 1, .. }
}

test "a short form's letters and digits may be of any script" {
  short = each("7", "Zoë", "Zoe\u{308}", "Ж٣", "美", "मीरा")
  expect names("{short},Mara").full_form(short) == "Mara"
}

test "a short form has nothing but letters and digits" {
  short = each("@T", "T.", "T 2", "T-2", "T_2", "T's", "T²", "\u{301}T")
  expect mistake_in("M,Mara\n{short},Tom")
    == "3: the short form \"{short}\" may only have letters and digits"
}

test "a short form can't be there twice, however it's typed" {
  (first, second) = each(("M", "M"), ("M", "m"), ("É", "e\u{301}"))
  expect mistake_in("{first},Mara\nT,Tom\n{second},Mara")
    == "4: \"{second}\" is on line 2 too. Give each name its own short form"
}

test "a name needs a short form, and a word in its full form" {
  expect mistake_in(" ,Mara") == `2: the "short" cell is blank`
  expect mistake_in("M,") == `2: the "full" cell is blank`
  expect mistake_in("M,{each("...", "—", "[ ]")}") == "2: the full form has no words"
}

test "a stray quote can't hide a name" {
  expect mistake_in("M,\"Mara\nT,Tom\"")
    == "2: a quote in this row takes in the rows below it. Close it, or leave it out"
}
