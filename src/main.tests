// Helpers that run the real main on a simulated machine, and the tests of its command line. Its
// other tests are in end_to_end/, with a file for each subject.
import server/scenarios {
  CommandResult, check_concurrent, read_file, run_command, set_disk_fault, start_command,
  write_file,
}
import ./fixtures { stray_quote, timing_sheet }

// The machine's disk starts out empty.
pub fn with_tool(scene: fn()) { scenarios.run(main, autostart: false, scene) }

// The sample is for tests that need some show, and don't mind which. It has a description with each
// verdict.
pub const sample_command = "fri.csv sat.csv sun.csv --rate 120 -d drafts.csv"
pub const sample_friday = "a 2 b 2 c 4 d 3 e"
pub const sample_drafts = """
  cue,earliest,text
  a,,She sits.
  b,a,He hides the letter behind the clock.
  d,,Dusk falls.
  """

pub fn write_sample(drafts: Str = sample_drafts) {
  write_file("fri.csv", timing_sheet(sample_friday))
  write_file("sat.csv", timing_sheet("a 1.5 b 2.5 c 5 d 0.2 oh 1 e"))
  write_file("sun.csv", timing_sheet("a 3 b 4 c 4.5 d 4 e"))
  write_file("drafts.csv", drafts)
}

// Returns a page that was saved with `-o out`.
pub fn page(number: Int) -> Text {
  read_file("out/page-00{number}.svg") else panic("no such page")
}

// Returns the first three of those pages, with none for any that's missing.
pub fn saved_pages() -> List<Text?> {
  [1, 2, 3].map(number => read_file("out/page-00{number}.svg"))
}

test "a performance can't vouch for itself by being named twice" with scenarios {
  with_tool(() => {
    write_file("fri.csv", timing_sheet(sample_friday))
    write_file("sat.csv", timing_sheet("a 1 b"))
    expect run_command("fri.csv sat.csv fri.csv -r 120") == CommandResult {
      exit_code: 2,
      stderr: "room: fri.csv is named twice. Name each performance once\n",
    }
  })
}

test "sheets that each numbered their own rows aren't compared" with scenarios {
  with_tool(() => {
    header = "line,start,end,speaker\n"
    write_file("mon.csv", "{header}1,0,2,MARA\n2,3,5,TOM\n3,9,11,MARA\n4,11.5,13,TOM\n")
    write_file("tue.csv", "{header}1,0,2,MARA\n2,2,3,MARA\n3,7,9,TOM\n4,9.5,11,MARA\n5,12,13,TOM\n")
    write_sample(drafts: "cue,text\n2,Tom drips in the doorway.\n")
    week = each("mon.csv tue.csv", "fri.csv mon.csv sat.csv tue.csv sun.csv")
    expect run_command("{week} -r 120 -d drafts.csv --script") == CommandResult {
      exit_code: 1,
      stderr: "room: tue.csv:3: \"2\" is spoken by \"MARA\" here, but by \"TOM\" in mon.csv. "
        + "Give a line the same label and speaker in every performance\n",
    }
  })
}

test "a sheet or its name can't send codes to the terminal" with scenarios {
  with_tool(() => {
    write_file("fri.csv", timing_sheet(sample_friday))
    write_file("mon\u{1b}.csv", timing_sheet("a 2 b\u{1b}[2J"))
    write_file("drafts.csv", "cue,text\na,She \u{1b}[8msits.")
    printed = run_command("fri.csv mon\u{1b}.csv -r 120 -d drafts.csv").stdout
    expect printed.contains("sits.") and printed.contains("In mon") and printed.contains("[2J came")
    expect not printed.contains("\u{1b}")
  })
}

test "a description keeps its direction marks, which aren't words or breaks" with scenarios {
  with_tool(() => {
    first = "תום יורה על Mara\u{200f} ואז בורח"
    second = "תום \u{200e} יו\u{200f}שב."
    write_file("mon.csv", "line,start,end\nL1,0,1\nL2,5,6\nL3,10,11\nL4,20,21\n")
    write_file("drafts.csv", "cue,text\nL1,{first}\nL2,{second}\n")
    expected = """
      L1: SAFE: {first}
        Pause before L2: shortest 4 s, typical 4 s, longest 4 s.
        6 words in 3 s. The shortest pause holds 8.

      L2: SAFE: {second}
        Pause before L3: shortest 4 s, typical 4 s, longest 4 s.
        2 words in 1 s. The shortest pause holds 8.

      Only one performance was timed, so nothing shows how its pauses vary.
      2 descriptions at 120 words a minute: 2 safe, 0 too long, 0 unsure.

      """
    expect run_command("mon.csv -r 120 -d drafts.csv -o out") == CommandResult { stdout: expected }
    script = run_command("mon.csv -r 120 -d drafts.csv --script").stdout
    for text in [first, second] {
      expect page(1).contains(">{text}<") and script.contains("  SAY: {text}\n")
    }
  })
}

test "a mistake names its file and line" with scenarios {
  with_tool(() => {
    write_sample(drafts: "cue,text\nz,Dusk.")
    expect run_command(sample_command) == CommandResult {
      exit_code: 1,
      stderr: "room: drafts.csv:2: no performance has a line \"z\"\n",
    }

    write_file("sat.csv", "line,start,end\na,2,1")
    expect run_command(sample_command)
      == CommandResult { exit_code: 1, stderr: "room: sat.csv:2: \"a\" ends before it starts\n" }
  })
}

test "half a description isn't judged, with the rest taken for a note" with scenarios {
  with_tool(() => {
    (sheet_text, line, rest) = each(
      ("cue,text,notes\na,He sits, then draws a knife.\n", 2, "then draws a knife."),
      ("cue;notes;text\na;;She nods.\nb;He sits; she draws a knife.\n", 3, "she draws a knife."),
    )
    write_sample(drafts: sheet_text)
    expect run_command(sample_command) == CommandResult {
      exit_code: 1,
      stderr: "room: drafts.csv:{line}: the description may be split across two cells. "
        + "Put quotes around the text, or take out the space before \"{rest}\"\n",
    }
  })
}

test "stray quotes don't hide a timed line, a description or a name" with scenarios {
  with_tool(() => {
    write_file("mon.csv", "line,start,end\nL1,0,1\nL2,5,6\nL3,10,11\nL4,20,21\n")
    write_file("drafts.csv", "cue,text\nL1,She unfolds the letter.\n")
    write_file("names.csv", "short,full\nM,Mara\n")
    letter = """
      line,speaker,text,start,end
      L1,TOM,Read it.,0,1
      L2,MARA,"Dear Tom, come home.,2,5
      L3,MARA,I am dying.",6,8
      L4,TOM,Oh.,9,10
      """
    (file, sheet_text) = each(
      ("mon.csv", letter),
      ("drafts.csv", "cue,text\nL1,Tom knocks.\nL2,\"\nL3,\"\n"),
      ("names.csv", "short,full\nM,Mara\nMa,\"\nMar,\"\n"),
    )
    write_file(file, sheet_text)
    expect run_command("mon.csv -r 60 -d drafts.csv --names names.csv")
      == CommandResult { exit_code: 1, stderr: "room: {file}:3: {stray_quote}\n" }
  })
}

test "--script needs descriptions" with scenarios {
  with_tool(() => {
    write_file("fri.csv", timing_sheet(sample_friday))
    outcome = run_command("fri.csv -r 120 --script -o out")
    expect outcome.exit_code == 2 and outcome.stderr.contains("--script needs --descriptions")
    expect outcome.stdout == "" and read_file("out/page-001.svg") is none
  })
}

test "half a name isn't scripted, with the rest taken for a note" with scenarios {
  with_tool(() => {
    write_sample(drafts: "cue,text\na,@H nods.\n")
    write_file("names.csv", "short,full,notes\nM,Mara,\nH,the old, retired harbor master\n")
    expect run_command("{sample_command} --names names.csv --script") == CommandResult {
      exit_code: 1,
      stderr: "room: names.csv:3: the full form may be split across two cells. "
        + "Put quotes around the text, or take out the space before \"retired harbor master\"\n",
    }
  })
}

test "verse, a paraphrase, a blank speaker and a quoted full form are all read" with scenarios {
  with_tool(() => {
    header = "line,speaker,text,start,end\n"
    verse = "\"Come, Tom, come home,\n1912, remember, love?\""
    write_file("mon.csv", "{header}A,MARA,{verse},0,4\nB,TOM,I do.,10,12\nC,,,16,17\n")
    write_file("tue.csv", "{header}A,Mara,Come home.,0,4\nB,,Yes.,9,12\nC,EDIE,,16,17\n")
    write_file("drafts.csv", "cue,text\nA,\"@H nods\nand sits.\"\nB,She turns.\n")
    write_file("names.csv", "short,full,notes\nH,\"the old, retired harbor master\",from act two\n")
    expected = """
      After A (MARA): Come, Tom, come home, 1912, remember, love?
        SAY: the old, retired harbor master nods and sits.
        Clear by B (TOM), in 5 s.

      After B (TOM): I do.
        SAY: She turns.
        Clear by C (EDIE), in 4 s.

      2 of 2 pauses came in all 2 performances.
      2 descriptions: 2 to say, 0 if quiet, 0 left out.

      """
    expect run_command("mon.csv tue.csv -r 120 -d drafts.csv --names names.csv --script")
      == CommandResult { stdout: expected }
  })
}

test "a wrong command line or a missing file exits with 2" with scenarios {
  with_tool(() => {
    write_file("fri.csv", timing_sheet(sample_friday))
    expect run_command("mon.csv -r 120")
      == CommandResult { exit_code: 2, stderr: "room: \"mon.csv\": no such file or folder\n" }
    for arguments in ["fri.csv", "-r 120", "fri.csv -r 0", "fri.csv -r fast"] {
      expect run_command(arguments).exit_code == 2
    }

    expect run_command("--help").stdout.contains("usage")
  })
}

test "the chart is saved beside the report" with scenarios {
  with_tool(() => {
    write_sample()
    expect run_command("{sample_command} -o out --title Hamlet") == run_command(sample_command)
    expect page(1).contains("<title>Hamlet. Page 1 of 1</title>")
    expect page(1).contains(">shortest 1.5 s, typical 2 s, longest 3 s<")
    expect page(1).contains(">Dependable for 3 words, 1 to spare<")
    expect page(1).contains(">Only in 2 of 3 performances<")
  })
}

test "a Hebrew description reads from the right, though it has a Latin name" with scenarios {
  with_tool(() => {
    text = each("תום יורה על Mara ואז בורח", "@M נותנת מכתב אל @T")
    write_sample(drafts: "cue,text\nc,{text}\n")
    write_file("names.csv", "short,full\nM,Mara the lighthouse keeper\nT,Tom\n")
    expect run_command("{sample_command} --names names.csv -o out").exit_code == 0
    [drawn] =
      page(1).lines().filter(line => line.contains(">{text}<")) else panic("it's drawn once")
    expect drawn.contains(" direction='rtl'")
  })
}

test "--all also charts the breaths" with scenarios {
  with_tool(() => {
    write_file("quick.csv", timing_sheet("a 0.5 b 2 c"))
    expect run_command("quick.csv -r 120 -o out").exit_code == 0
    expect not page(1).contains(">shortest 0.5 s")
    expect run_command("quick.csv -r 120 -o out --all").exit_code == 0
    expect page(1).contains(">shortest 0.5 s")
  })
}

// A performance with enough pauses for three pages.
fn long_sheet() -> Text {
  timing_sheet(List.filled_by(35, at => "line{at}").join(" 2 "))
}

test "pages from an earlier draft are removed, and nothing else is" with scenarios {
  with_tool(() => {
    write_sample()
    write_file("long.csv", long_sheet())
    expect run_command("long.csv -r 120 -o out").exit_code == 0
    expect page(3).contains("Page 3 of 3")
    write_file("out/page-004.svg", "the set design")
    write_file("out/page-3.svg", page(3))
    write_file("out/page-000.svg", page(3))

    expect run_command("{sample_command} -o out").exit_code == 0
    expect page(1).contains("Page 1 of 1")
    expect read_file("out/page-002.svg") is none and read_file("out/page-003.svg") is none
    expect page(4) == "the set design" and read_file("out/page-3.svg") is not none
    expect page(0).contains("Page 3 of 3")
  })
}

test "somebody else's picture isn't saved over, and then no page is" with scenarios {
  with_tool(() => {
    write_file("long.csv", long_sheet())
    write_file("out/page-002.svg", "the set design")
    outcome = run_command("long.csv -r 120 -o out")
    expect saved_pages() == [none, some("the set design"), none]
    expect outcome == CommandResult {
      exit_code: 3,
      stderr: "room: no page was saved, since page-002.svg is somebody else's file. "
        + "Move it, or choose another folder\n",
    }
  })
}

// Whether the folder has no page but this chart's, each of them whole. Any may be missing.
fn has_only(chart_pages: [Text?]) -> Bool {
  for at, saved in saved_pages() {
    if saved is not none and saved != chart_pages[at] { return false }
  }

  true
}

test "whatever fails, the pages are whole and from one run, and success means all" with scenarios {
  set_time_limit(120s)
  with_tool(() => {
    write_sample()
    write_file("long.csv", long_sheet())
    long = "long.csv -r 120"
    (earlier, later) =
      each((long, sample_command), (long, "long.csv -r 90"), (sample_command, long))
    expect run_command("{later} -o out").exit_code == 0
    wanted = saved_pages()
    expect run_command("{earlier} -o out").exit_code == 0
    stale = saved_pages()

    outcome = simulate(() => run_command("{later} -o out"))
    if outcome.exit_code == 0 { expect saved_pages() == wanted }
    expect has_only(wanted) or has_only(stale)

    expect run_command("{later} -o out").exit_code == 0
    expect saved_pages() == wanted
  })
}

test "a run that's refused leaves the earlier chart whole" with scenarios {
  with_tool(() => {
    write_file("drafts.csv", sample_drafts)
    write_file("long.csv", long_sheet())
    write_file("longer.csv", timing_sheet(List.filled_by(50, at => "line{at}").join(" 2 ")))
    expect run_command("long.csv -r 120 -o out").exit_code == 0
    earlier = saved_pages()
    write_file("out/page-004.svg", "the set design")

    (arguments, exit_code) = each(
      ("long.csv -r 90 -d drafts.csv", 1),
      ("long.csv -r fast", 2),
      ("missing.csv -r 90", 2),
      ("longer.csv -r 90", 3),
    )
    expect run_command("{arguments} -o out").exit_code == exit_code
    expect saved_pages() == earlier and page(4) == "the set design"
  })
}

test "a disk that fails partway leaves no old page among the new" with scenarios {
  with_tool(() => {
    write_file("long.csv", long_sheet())
    expect run_command("long.csv -r 120 -o out").exit_code == 0
    set_disk_fault(:error_after(4))
    expect run_command("long.csv -r 90 -o out").exit_code == 3
    set_disk_fault(:ok)
    expect page(1).contains("at 90 words a minute") and read_file("out/page-003.svg") is none
  })
}

test "two runs at once don't mix their pages" with scenarios {
  with_tool(() => {
    write_sample()
    write_file("long.csv", long_sheet())
    check_concurrent("long.csv -r 120 -o out", "{sample_command} -o out")
  })
}

test "a chart that can't be saved exits with 3" with scenarios {
  with_tool(() => {
    write_sample()
    write_file("out", "a file, and not a folder")
    outcome = run_command("{sample_command} -o out")
    expect outcome.exit_code == 3 and outcome.stderr.starts_with("room: the chart is incomplete")
  })
}

// Changes one byte of a valid sheet, or truncates the sheet there.
fn damaged(text: Str, position: u16, new_byte: u8?) -> Text {
  var bytes = copy text.bytes
  index = Int(position) % bytes.size
  if new_byte is some(byte) { bytes[index] = byte } else { bytes.truncate(index) }
  bytes.utf8_lossy()
}

test "a damaged sheet is read or refused, with no panic" (position: u16, new_byte: u8?) {
  timings = timing_sheet(sample_friday)
  (timing_text, draft_text) = each(
    (damaged(timings, position, new_byte), sample_drafts),
    (timings, damaged(sample_drafts, position, new_byte)),
  )
  second = performance.read("sat", timing_text) catch _ { return }
  matched = Show.of([performance.read("fri", timings), second])
  drafts = draft.read(draft_text, matched) catch _ { return }
  worked_out = Plan.of(matched, drafts, 120, 30_000)
  expect report.text(worked_out).ends_with("unsure.\n")
  pages = chart.pages(worked_out, chart.Options { title: "", shows_all: true })
  expect pages[0].ends_with("</svg>\n")
}

test "a reader that goes away ends the tool with 141" with scenarios {
  with_tool(() => {
    write_sample()
    process = start_command(sample_command)
    process.close_output()
    expect process.wait_for_exit(1m) == 141
  })
}

test "sheets are read as spreadsheets export them, with times in any form" with scenarios {
  with_tool(() => {
    write_file(
      "mon.csv",
      "\u{feff}End;Notes;LINE;Start\r\n1:00:06;;C;1:00:05\r\n;;;\r\n"
        + "1:00:00,2501;up, left;A;59:58\r\n3604;;B;1:00:02.9999\r\n",
    )
    write_file(
      "drafts.csv",
      "Text\tCue\nHe sits, then stands.\ta\nShe half-turns—smiles/waves.\ta\n她笑了。\tb\n",
    )
    expected = """
      A: SAFE: He sits, then stands.
        Pause before B: shortest 2.748 s, typical 2.748 s, longest 2.748 s.
        4 words in 2 s. The shortest pause holds 5.

      A: CUT 3 WORDS: She half-turns—smiles/waves.
        Pause before B: shortest 2.748 s, typical 2.748 s, longest 2.748 s.
        4 words in 2 s, with 4 ahead of it. The shortest pause holds 5.
        There's no move to suggest within 30 s.

      B: CUT 1 WORD: 她笑了。
        Pause before C: shortest 1 s, typical 1 s, longest 1 s.
        3 words in 1.5 s. The shortest pause holds 2.
        There's no move to suggest within 30 s.

      Only one performance was timed, so nothing shows how its pauses vary.
      3 descriptions at 120 words a minute: 1 safe, 2 too long, 0 unsure.

      """
    expect run_command("mon.csv -r 120 -d drafts.csv") == CommandResult { stdout: expected }
  })
}

test "a stray quote in the header is refused at the header's own line" with scenarios {
  with_tool(() => {
    write_file("mon.csv", timing_sheet("A 4 B 3 C"))
    write_file("drafts.csv", "\ncue,text,\"notes\nA,Tom knocks.,loud\"\nB,Mara turns.,\n")
    expect run_command("mon.csv -r 120 -d drafts.csv")
      == CommandResult { exit_code: 1, stderr: "room: drafts.csv:2: {stray_quote}\n" }
  })
}

test "a performance can't be named twice by two spellings of its path" with scenarios {
  with_tool(() => {
    write_file("mon.csv", timing_sheet("A 4 B 3 C"))
    expect run_command("mon.csv ./mon.csv -r 120") == CommandResult {
      exit_code: 2,
      stderr: "room: ./mon.csv is named twice. Name each performance once\n",
    }
  })
}

test "somebody else's picture isn't saved over in the working folder" with scenarios {
  with_tool(() => {
    write_file("mon.csv", timing_sheet("A 4 B 3 C"))
    write_file("page-001.svg", "the set design\n")
    expect run_command("mon.csv -r 120 -o .") == CommandResult {
      exit_code: 3,
      stderr: "room: no page was saved, since page-001.svg is somebody else's file. "
        + "Move it, or choose another folder\n",
    }

    expect read_file("page-001.svg") == "the set design\n"
  })
}
