import ./fixtures { mistake_in, stray_quote }

fn night(text: Str) -> Performance { read("night", text) }

fn lengths(rows: Str) -> List<Int> {
  silences(night("line,start,end\n{rows}").timings).map(silence => Int(silence.length))
}

test "a silence runs from the end of one line to the start of the next" {
  expect lengths("a,0,1\nb,3.5,4\nc,4,5") == [2500, 0]
}

test "rows may come in any order" { expect lengths("c,9,10\na,0,1\nb,2,4") == [1000, 5000] }

test "an interjection doesn't open a pause inside a long speech" {
  expect lengths("speech,0,10\naside,2,3\nreply,11,12") == [0, 1000]
}

test "rounding never lengthens a pause" { expect lengths("a,0,1.0001\nb,2.9999,4") == [1998] }

test "a spreadsheet's export is read as it comes" {
  text =
    "\u{feff}End; LINE ;Start;Text;Notes\r\n1,5;a;0;\"Who's\n there?\";x\r\n;;;;\r\n4;b;3;;\r\n"
  expect night(text).timings == [
    Timing { line: Line { label: "a", text: "Who's there?" }, start: 0, end: 1500, file_line: 2 },
    Timing { line: Line { label: "b" }, start: 3000, end: 4000, file_line: 5 },
  ]
}

test "punctuation in a speech in verse isn't taken for the separator" {
  verse = "\"Well;\nmy lord;\nsit down;\npray; do.\""
  expect mistake_in(night, "line,start,end,text\na,0,1,{verse}\nb,3,4,Yes; sir.\n") == "no mistake"
}

test "a blank row is ignored, wherever it is and however wide" {
  blank = each(",,", " ", ",", ",,,,")
  expect mistake_in(night, "{blank}\nline,start,end\na,0,1\n{blank}\nb,3,4\n{blank}")
    == "no mistake"
}

test "only a column that's used needs a name of its own" {
  expect mistake_in(night, "line,start,end,notes,notes\na,0,1,,\nb,3,4,,") == "no mistake"
  expect mistake_in(night, "line,start,end,End\na,0,1,2\nb,3,4,5")
    == "1: two columns have the same name"
  expect mistake_in(night, "line,start,end,text,Text\na,0,1,,\nb,3,4,,")
    == "1: two columns have the same name"
}

test "a stray quote can't hide a line, and pass its time off as a pause" {
  letter = "line|start|end|text\na|0|1|\"Dear Tom,\nb|1|5|I'm leaving.\nc|5|9|Mara.\"\nd|9|10|Oh."
  dittos = "line,start,end,speaker\na,0,1,\"\nb,1,9,\"\nc,9,10,TOM"
  expect mistake_in(night, each(letter, dittos)) == "2: {stray_quote}"
}

test "a cell with a line break and a separator is refused if two of its pieces are times" {
  cell = each("1\n2,", "Go,\u{a0}1:15.5 \r\n 0:01:16 ,on", "so,1\r2")
  expect mistake_in(night, "line,start,end,notes\na,0,1,\"up\nstage\"\nb,3,4,\"{cell}\"")
    == "4: {stray_quote}"
  expect mistake_in(night, "line,start,end,\"{cell}\"\na,0,1,\nb,3,4,") == "1: {stray_quote}"
}

test "verse is read, even with a number in it" {
  cell = each("Come, Tom, come home,\n1912, remember, love?", "1,2,3", "1\n2\n3", "1;2\n3;4")
  expect mistake_in(night, "line,start,end,text\na,0,1,\"{cell}\"\nb,3,4,") == "no mistake"
}

test "each mistake is reported with its line" {
  expect mistake_in(night, "") == `1: the header has no column named "line"`
  expect mistake_in(night, "line,start\na,1") == `1: the header has no column named "end"`
  expect mistake_in(night, ";\nline;start\na;1") == `2: the header has no column named "end"`
  expect mistake_in(night, "line,start,end\na,0")
    == "2: a row has a different number of cells than the header"
  expect mistake_in(night, "line,start,end\na,0,1") == "1: it takes two timed lines to make a pause"
  expect mistake_in(night, "line,start,end\n,0,1") == `2: the "line" cell is blank`
  expect mistake_in(night, "line,start,end\na,2,1") == `2: "a" ends before it starts`
  expect mistake_in(night, "line,start,end\n\"a,2,1") == "2: a quote isn't closed"
  expect mistake_in(night, "line,start,end\na,0,1\n\nb,soon,3")
    == `4: the start "soon" isn't a time such as 75.5, 1:15.5 or 0:01:15.5`
  expect mistake_in(night, "line,start,end\na,0,1\nA,2,3")
    == `3: "A" is on line 2 too. Give a repeat a label of its own`
}

test "nobody speaks during a silence" (spans: List<(u8, u8)>) {
  var text = "line,start,end\nfirst,0,0\nlast,600,600\n"
  for index, (start, length) in spans { text.add("{index},{start},{Int(start) + length}\n") }

  timings = night(text).timings
  for silence in silences(timings) {
    end = silence.start + silence.length
    expect timings.all(timing => min(timing.end, end) <= max(timing.start, silence.start))
  }
}
