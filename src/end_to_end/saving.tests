// Saving the pages, in a folder that may have an earlier chart or somebody else's files.
import server/scenarios {
  CommandResult, check_concurrent, read_file, run_command, set_disk_fault, write_file,
}
import ../fixtures { timing_sheet }
import ../main { page, sample_command, sample_drafts, saved_pages, with_tool, write_sample }

// A performance with enough pauses for three pages.
fn long_sheet() -> Text {
  timing_sheet(List.filled_by(35, at => "line{at}").join(" 2 "))
}

// Whether the folder has no page but this chart's, each of them whole. Any may be missing.
fn has_only(chart_pages: [Text?]) -> Bool {
  for at, saved in saved_pages() {
    if saved is not none and saved != chart_pages[at] { return false }
  }

  true
}

test "pages from an earlier draft are removed, and nothing else is" with scenarios {
  with_tool(() => {
    write_sample()
    write_file("long.csv", long_sheet())
    expect run_command("long.csv -r 120 -o out").exit_code == 0
    expect page(3).contains("Page 3 of 3")
    write_file("out/page-004.svg", "the set design")
    write_file("out/page-3.svg", page(3))
    write_file("out/page-000.svg", page(3))

    expect run_command("{sample_command} -o out").exit_code == 0
    expect page(1).contains("Page 1 of 1")
    expect read_file("out/page-002.svg") is none and read_file("out/page-003.svg") is none
    expect page(4) == "the set design" and read_file("out/page-3.svg") is not none
    expect page(0).contains("Page 3 of 3")
  })
}

test "somebody else's picture isn't saved over, and then no page is" with scenarios {
  with_tool(() => {
    write_file("long.csv", long_sheet())
    write_file("out/page-002.svg", "the set design")
    outcome = run_command("long.csv -r 120 -o out")
    expect saved_pages() == [none, some("the set design"), none]
    expect outcome == CommandResult {
      exit_code: 3,
      stderr: "room: no page was saved, since page-002.svg is somebody else's file. "
        + "Move it, or choose another folder\n",
    }
  })
}

test "somebody else's picture isn't saved over in the working folder" with scenarios {
  with_tool(() => {
    write_file("mon.csv", timing_sheet("A 4 B 3 C"))
    write_file("page-001.svg", "the set design\n")
    expect run_command("mon.csv -r 120 -o .") == CommandResult {
      exit_code: 3,
      stderr: "room: no page was saved, since page-001.svg is somebody else's file. "
        + "Move it, or choose another folder\n",
    }

    expect read_file("page-001.svg") == "the set design\n"
  })
}

test "a run that's refused leaves the earlier chart whole" with scenarios {
  with_tool(() => {
    write_file("drafts.csv", sample_drafts)
    write_file("long.csv", long_sheet())
    write_file("longer.csv", timing_sheet(List.filled_by(50, at => "line{at}").join(" 2 ")))
    expect run_command("long.csv -r 120 -o out").exit_code == 0
    earlier = saved_pages()
    write_file("out/page-004.svg", "the set design")

    (arguments, exit_code) = each(
      ("long.csv -r 90 -d drafts.csv", 1),
      ("long.csv -r fast", 2),
      ("missing.csv -r 90", 2),
      ("longer.csv -r 90", 3),
    )
    expect run_command("{arguments} -o out").exit_code == exit_code
    expect saved_pages() == earlier and page(4) == "the set design"
  })
}

test "a chart that can't be saved exits with 3" with scenarios {
  with_tool(() => {
    write_sample()
    write_file("out", "a file, and not a folder")
    outcome = run_command("{sample_command} -o out")
    expect outcome.exit_code == 3 and outcome.stderr.starts_with("room: the chart is incomplete")
  })
}

test "a disk that fails partway leaves no old page among the new" with scenarios {
  with_tool(() => {
    write_file("long.csv", long_sheet())
    expect run_command("long.csv -r 120 -o out").exit_code == 0
    set_disk_fault(:error_after(4))
    expect run_command("long.csv -r 90 -o out").exit_code == 3
    set_disk_fault(:ok)
    expect page(1).contains("at 90 words a minute") and read_file("out/page-003.svg") is none
  })
}

test "whatever fails, the pages are whole and from one run, and success means all" with scenarios {
  set_time_limit(120s)
  with_tool(() => {
    write_sample()
    write_file("long.csv", long_sheet())
    long = "long.csv -r 120"
    (earlier, later) =
      each((long, sample_command), (long, "long.csv -r 90"), (sample_command, long))
    expect run_command("{later} -o out").exit_code == 0
    wanted = saved_pages()
    expect run_command("{earlier} -o out").exit_code == 0
    stale = saved_pages()

    outcome = simulate(() => run_command("{later} -o out"))
    if outcome.exit_code == 0 { expect saved_pages() == wanted }
    expect has_only(wanted) or has_only(stale)

    expect run_command("{later} -o out").exit_code == 0
    expect saved_pages() == wanted
  })
}

test "two runs at once don't mix their pages" with scenarios {
  with_tool(() => {
    write_sample()
    write_file("long.csv", long_sheet())
    check_concurrent("long.csv -r 120 -o out", "{sample_command} -o out")
  })
}
