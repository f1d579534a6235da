// Helpers that run the real main on a simulated machine, and the tests of its command line. Its
// other tests are in end_to_end/, with a file for each subject.
import server/scenarios {
  CommandResult, check_concurrent, read_file, run_command, set_disk_fault, start_command,
  write_file,
}
import ./fixtures { timing_sheet }

// The machine's disk starts out empty.
pub fn with_tool(scene: fn()) { scenarios.run(main, autostart: false, scene) }

// The sample is for tests that need some show, and don't mind which. It has a description with each
// verdict.
pub const sample_command = "fri.csv sat.csv sun.csv --rate 120 -d drafts.csv"
pub const sample_friday = "a 2 b 2 c 4 d 3 e"
pub const sample_drafts = """
  cue,earliest,text
  a,,She sits.
  b,a,He hides the letter behind the clock.
  d,,Dusk falls.
  """

pub fn write_sample(drafts: Str = sample_drafts) {
  write_file("fri.csv", timing_sheet(sample_friday))
  write_file("sat.csv", timing_sheet("a 1.5 b 2.5 c 5 d 0.2 oh 1 e"))
  write_file("sun.csv", timing_sheet("a 3 b 4 c 4.5 d 4 e"))
  write_file("drafts.csv", drafts)
}

// Returns a page that was saved with `-o out`.
pub fn page(number: Int) -> Text {
  read_file("out/page-00{number}.svg") else panic("no such page")
}

// Returns the first three of those pages, with none for any that's missing.
pub fn saved_pages() -> List<Text?> {
  [1, 2, 3].map(number => read_file("out/page-00{number}.svg"))
}

test "a performance can't vouch for itself by being named twice" with scenarios {
  with_tool(() => {
    write_file("fri.csv", timing_sheet(sample_friday))
    write_file("sat.csv", timing_sheet("a 1 b"))
    expect run_command("fri.csv sat.csv fri.csv -r 120") == CommandResult {
      exit_code: 2,
      stderr: "room: fri.csv is named twice. Name each performance once\n",
    }
  })
}

test "--script needs descriptions" with scenarios {
  with_tool(() => {
    write_file("fri.csv", timing_sheet(sample_friday))
    outcome = run_command("fri.csv -r 120 --script -o out")
    expect outcome.exit_code == 2 and outcome.stderr.contains("--script needs --descriptions")
    expect outcome.stdout == "" and read_file("out/page-001.svg") is none
  })
}

test "a wrong command line or a missing file exits with 2" with scenarios {
  with_tool(() => {
    write_file("fri.csv", timing_sheet(sample_friday))
    expect run_command("mon.csv -r 120")
      == CommandResult { exit_code: 2, stderr: "room: \"mon.csv\": no such file or folder\n" }
    for arguments in ["fri.csv", "-r 120", "fri.csv -r 0", "fri.csv -r fast"] {
      expect run_command(arguments).exit_code == 2
    }

    expect run_command("--help").stdout.contains("usage")
  })
}

test "the chart is saved beside the report" with scenarios {
  with_tool(() => {
    write_sample()
    expect run_command("{sample_command} -o out --title Hamlet") == run_command(sample_command)
    expect page(1).contains("<title>Hamlet. Page 1 of 1</title>")
    expect page(1).contains(">shortest 1.5 s, typical 2 s, longest 3 s<")
    expect page(1).contains(">Dependable for 3 words, 1 to spare<")
    expect page(1).contains(">Only in 2 of 3 performances<")
  })
}

test "a Hebrew description reads from the right, though it has a Latin name" with scenarios {
  with_tool(() => {
    text = each("תום יורה על Mara ואז בורח", "@M נותנת מכתב אל @T")
    write_sample(drafts: "cue,text\nc,{text}\n")
    write_file("names.csv", "short,full\nM,Mara the lighthouse keeper\nT,Tom\n")
    expect run_command("{sample_command} --names names.csv -o out").exit_code == 0
    [drawn] =
      page(1).lines().filter(line => line.contains(">{text}<")) else panic("it's drawn once")
    expect drawn.contains(" direction='rtl'")
  })
}

test "--all also charts the breaths" with scenarios {
  with_tool(() => {
    write_file("quick.csv", timing_sheet("a 0.5 b 2 c"))
    expect run_command("quick.csv -r 120 -o out").exit_code == 0
    expect not page(1).contains(">shortest 0.5 s")
    expect run_command("quick.csv -r 120 -o out --all").exit_code == 0
    expect page(1).contains(">shortest 0.5 s")
  })
}

// A performance with enough pauses for three pages.
fn long_sheet() -> Text {
  timing_sheet(List.filled_by(35, at => "line{at}").join(" 2 "))
}

test "pages from an earlier draft are removed, and nothing else is" with scenarios {
  with_tool(() => {
    write_sample()
    write_file("long.csv", long_sheet())
    expect run_command("long.csv -r 120 -o out").exit_code == 0
    expect page(3).contains("Page 3 of 3")
    write_file("out/page-004.svg", "the set design")
    write_file("out/page-3.svg", page(3))
    write_file("out/page-000.svg", page(3))

    expect run_command("{sample_command} -o out").exit_code == 0
    expect page(1).contains("Page 1 of 1")
    expect read_file("out/page-002.svg") is none and read_file("out/page-003.svg") is none
    expect page(4) == "the set design" and read_file("out/page-3.svg") is not none
    expect page(0).contains("Page 3 of 3")
  })
}

test "somebody else's picture isn't saved over, and then no page is" with scenarios {
  with_tool(() => {
    write_file("long.csv", long_sheet())
    write_file("out/page-002.svg", "the set design")
    outcome = run_command("long.csv -r 120 -o out")
    expect saved_pages() == [none, some("the set design"), none]
    expect outcome == CommandResult {
      exit_code: 3,
      stderr: "room: no page was saved, since page-002.svg is somebody else's file. "
        + "Move it, or choose another folder\n",
    }
  })
}

// Whether the folder has no page but this chart's, each of them whole. Any may be missing.
fn has_only(chart_pages: [Text?]) -> Bool {
  for at, saved in saved_pages() {
    if saved is not none and saved != chart_pages[at] { return false }
  }

  true
}

test "whatever fails, the pages are whole and from one run, and success means all" with scenarios {
  set_time_limit(120s)
  with_tool(() => {
    write_sample()
    write_file("long.csv", long_sheet())
    long = "long.csv -r 120"
    (earlier, later) =
      each((long, sample_command), (long, "long.csv -r 90"), (sample_command, long))
    expect run_command("{later} -o out").exit_code == 0
    wanted = saved_pages()
    expect run_command("{earlier} -o out").exit_code == 0
    stale = saved_pages()

    outcome = simulate(() => run_command("{later} -o out"))
    if outcome.exit_code == 0 { expect saved_pages() == wanted }
    expect has_only(wanted) or has_only(stale)

    expect run_command("{later} -o out").exit_code == 0
    expect saved_pages() == wanted
  })
}

test "a run that's refused leaves the earlier chart whole" with scenarios {
  with_tool(() => {
    write_file("drafts.csv", sample_drafts)
    write_file("long.csv", long_sheet())
    write_file("longer.csv", timing_sheet(List.filled_by(50, at => "line{at}").join(" 2 ")))
    expect run_command("long.csv -r 120 -o out").exit_code == 0
    earlier = saved_pages()
    write_file("out/page-004.svg", "the set design")

    (arguments, exit_code) = each(
      ("long.csv -r 90 -d drafts.csv", 1),
      ("long.csv -r fast", 2),
      ("missing.csv -r 90", 2),
      ("longer.csv -r 90", 3),
    )
    expect run_command("{arguments} -o out").exit_code == exit_code
    expect saved_pages() == earlier and page(4) == "the set design"
  })
}

test "a disk that fails partway leaves no old page among the new" with scenarios {
  with_tool(() => {
    write_file("long.csv", long_sheet())
    expect run_command("long.csv -r 120 -o out").exit_code == 0
    set_disk_fault(:error_after(4))
    expect run_command("long.csv -r 90 -o out").exit_code == 3
    set_disk_fault(:ok)
    expect page(1).contains("at 90 words a minute") and read_file("out/page-003.svg") is none
  })
}

test "two runs at once don't mix their pages" with scenarios {
  with_tool(() => {
    write_sample()
    write_file("long.csv", long_sheet())
    check_concurrent("long.csv -r 120 -o out", "{sample_command} -o out")
  })
}

test "a chart that can't be saved exits with 3" with scenarios {
  with_tool(() => {
    write_sample()
    write_file("out", "a file, and not a folder")
    outcome = run_command("{sample_command} -o out")
    expect outcome.exit_code == 3 and outcome.stderr.starts_with("room: the chart is incomplete")
  })
}

test "a reader that goes away ends the tool with 141" with scenarios {
  with_tool(() => {
    write_sample()
    process = start_command(sample_command)
    process.close_output()
    expect process.wait_for_exit(1m) == 141
  })
}

test "a performance can't be named twice by two spellings of its path" with scenarios {
  with_tool(() => {
    write_file("mon.csv", timing_sheet("A 4 B 3 C"))
    expect run_command("mon.csv ./mon.csv -r 120") == CommandResult {
      exit_code: 2,
      stderr: "room: ./mon.csv is named twice. Name each performance once\n",
    }
  })
}

test "somebody else's picture isn't saved over in the working folder" with scenarios {
  with_tool(() => {
    write_file("mon.csv", timing_sheet("A 4 B 3 C"))
    write_file("page-001.svg", "the set design\n")
    expect run_command("mon.csv -r 120 -o .") == CommandResult {
      exit_code: 3,
      stderr: "room: no page was saved, since page-001.svg is somebody else's file. "
        + "Move it, or choose another folder\n",
    }

    expect read_file("page-001.svg") == "the set design\n"
  })
}
