import ./performance

// Each sheet's rows have a line, a start, an end and a speaker.
fn clash_in(sheets: [Str]) -> Clash? {
  first_clash(sheets.map(rows => performance.read("night", "line,start,end,speaker\n{rows}")))
}

test "speakers match whatever their case, and a blank matches any" {
  expect clash_in([
    "a,0,1,ZOË\nb,2,3,TOM\nc,4,5,",
    "A,0,1, Zoe\u{308}\nb,2,3,\u{a0}\nc,4,5,EDIE",
    "a,0,1,\nb,2,3,tom\nd,4,5,MARA",
  ]) is none
}

test "a blank in between doesn't hide a clash, and the first to name the speaker is given" {
  sheets = ["a,0,1,\nb,2,3,", "a,0,1,Tom\nb,2,3,", "a,0,1,TOM\nb,2,3,", "a,0,1,\nb,2,3,"]
  expect clash_in(sheets + ["b,2,3,Edie\nA,0,1,Mara"]) == Clash {
    file_line: 3,
    label: "A",
    here: Credit { night: 4, speaker: "Mara" },
    earlier: Credit { night: 1, speaker: "Tom" },
  }
}

test "it's the first row of the first such sheet, whenever its line starts" {
  found = clash_in([
    "a,0,1,TOM\nb,2,3,TOM\nc,4,5,TOM\nd,6,7,TOM",
    "d,6,7,TOM\nb,2,3,MARA\nc,4,5,MARA\na,0,1,MARA",
    "a,0,1,EDIE\nb,2,3,TOM",
  ]) else panic("they disagree")
  expect (found.here.night, found.file_line, found.label) == (1, 3, "b")
}
