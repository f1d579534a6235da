// Helpers that run the real main on a simulated machine, and the tests of its command line. Its
// other tests are in end_to_end/, with a file for each subject.
import server/scenarios { CommandResult, read_file, run_command, start_command, write_file }
import ./fixtures { timing_sheet }

// The machine's disk starts out empty.
pub fn with_tool(scene: fn()) { scenarios.run(main, autostart: false, scene) }

// The sample is for tests that need some show, and don't mind which. It has a description with each
// verdict.
pub const sample_command = "fri.csv sat.csv sun.csv --rate 120 -d drafts.csv"
pub const sample_friday = "a 2 b 2 c 4 d 3 e"
pub const sample_drafts = """
  cue,earliest,text
  a,,She sits.
  b,a,He hides the letter behind the clock.
  d,,Dusk falls.
  """

pub fn write_sample(drafts: Str = sample_drafts) {
  write_file("fri.csv", timing_sheet(sample_friday))
  write_file("sat.csv", timing_sheet("a 1.5 b 2.5 c 5 d 0.2 oh 1 e"))
  write_file("sun.csv", timing_sheet("a 3 b 4 c 4.5 d 4 e"))
  write_file("drafts.csv", drafts)
}

// Returns a page that was saved with `-o out`.
pub fn page(number: Int) -> Text {
  read_file("out/page-00{number}.svg") else panic("no such page")
}

// Returns the first three of those pages, with none for any that's missing.
pub fn saved_pages() -> List<Text?> {
  [1, 2, 3].map(number => read_file("out/page-00{number}.svg"))
}

test "a performance can't vouch for itself by being named twice" with scenarios {
  with_tool(() => {
    write_file("fri.csv", timing_sheet(sample_friday))
    write_file("sat.csv", timing_sheet("a 1 b"))
    expect run_command("fri.csv sat.csv fri.csv -r 120") == CommandResult {
      exit_code: 2,
      stderr: "room: fri.csv is named twice. Name each performance once\n",
    }
  })
}

test "a performance can't be named twice by two spellings of its path" with scenarios {
  with_tool(() => {
    write_file("mon.csv", timing_sheet("A 4 B 3 C"))
    expect run_command("mon.csv ./mon.csv -r 120") == CommandResult {
      exit_code: 2,
      stderr: "room: ./mon.csv is named twice. Name each performance once\n",
    }
  })
}

test "--script needs descriptions" with scenarios {
  with_tool(() => {
    write_file("fri.csv", timing_sheet(sample_friday))
    outcome = run_command("fri.csv -r 120 --script -o out")
    expect outcome.exit_code == 2 and outcome.stderr.contains("--script needs --descriptions")
    expect outcome.stdout == "" and read_file("out/page-001.svg") is none
  })
}

test "a wrong command line or a missing file exits with 2" with scenarios {
  with_tool(() => {
    write_file("fri.csv", timing_sheet(sample_friday))
    expect run_command("mon.csv -r 120")
      == CommandResult { exit_code: 2, stderr: "room: \"mon.csv\": no such file or folder\n" }
    for arguments in ["fri.csv", "-r 120", "fri.csv -r 0", "fri.csv -r fast"] {
      expect run_command(arguments).exit_code == 2
    }

    expect run_command("--help").stdout.contains("usage")
  })
}

test "a reader that goes away ends the tool with 141" with scenarios {
  with_tool(() => {
    write_sample()
    process = start_command(sample_command)
    process.close_output()
    expect process.wait_for_exit(1m) == 141
  })
}
