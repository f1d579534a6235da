// Short forms for names, and the sheet that gives them.
import server/scenarios { CommandResult, run_command, write_file }
import ../fixtures { timing_sheet }
import ../main { page, sample_friday, saved_pages, with_tool }

fn write_named_run() {
  write_file(
    "mon.csv",
    "line,start,end\nA,0,2\nB,4,6\nC,11,12\nD,14,15\nE,18,19\nF,20,21\nG,22,23\n",
  )
  write_file(
    "tue.csv",
    "line,start,end\nA,0,2\nB,4.5,6\nC,11,12\nD,14,15\nx,17,18\nE,19,20\nF,21,22\nG,23,24\n",
  )
  write_file("names.csv", "short,full\nM,Mara\nT,Tom\nE,Edie\n")
}

test "the script writes out each short form" with scenarios {
  with_tool(() => {
    write_file(
      "mon.csv",
      "line,start,end,speaker,text\nA,0,2,MARA,It's open.\nB,12,14,TOM,Good evening.\nC,24,25,,\n",
    )
    write_file(
      "drafts.csv",
      "cue,text\nA,@M lets @H in.\nB,\"@h takes @m's hand[, watched by @T].\"\n",
    )
    write_file("names.csv", "short,full\nM,Mara\nH,the harbor master\nT,Tom\nE,Edie\n")
    expected = """
      After A (MARA): It's open.
        SAY: Mara lets the harbor master in.
        Clear by B (TOM), in 10 s.

      After B (TOM): Good evening.
        SAY: the harbor master takes Mara's hand[, watched by Tom].
        Clear by C, in 10 s.

      Only one performance was timed, so nothing shows how its pauses vary.
      2 descriptions: 2 to say, 0 if quiet, 0 left out.

      """
    expect run_command("mon.csv -r 120 -d drafts.csv --names names.csv --script")
      == CommandResult { stdout: expected }
  })
}

test "names are written out in every kind of line" with scenarios {
  with_tool(() => {
    write_named_run()
    write_file(
      "drafts.csv",
      "cue,text\nA,@T hands @M the sealed envelope.\nC,@M [slowly] nods[ at @T].\nD,@E comes in.\nF,@E stares at @T[ and @M].\n",
    )
    expected = """
      After B
        SAY (from A): Tom hands Mara the sealed envelope.
        Clear by C, in 5 s.

      After C
        SAY: Mara [slowly] nods.
        Clear by D, in 2 s.

      After D
        IF QUIET: Edie comes in.
        Clear by x, in 2 s.

      LEFT OUT F, CUT 2 WORDS: Edie stares at Tom[ and Mara].

      5 of 7 pauses came in all 2 performances.
      4 descriptions: 2 to say, 1 if quiet, 1 left out.

      """
    expect run_command("mon.csv tue.csv -r 120 -d drafts.csv --names names.csv --script")
      == CommandResult { stdout: expected }
  })
}

test "the findings show the short forms" with scenarios {
  with_tool(() => {
    write_named_run()
    write_file("drafts.csv", "cue,text\nA,@T hands @M the sealed envelope.\nC,@M nods at @T.\n")
    expected = """
      A: CUT 2 WORDS: @T hands @M the sealed envelope.
        Pause before B: shortest 2 s, typical 2.25 s, longest 2.5 s.
        6 words in 3 s. The shortest pause holds 4.
        Move it later, to the pause after B, which holds 10 words.

      C: SAFE: @M nods at @T.
        Pause before D: shortest 2 s, typical 2 s, longest 2 s.
        4 words in 2 s. The shortest pause holds 4.

      5 of 7 pauses came in all 2 performances.
      2 descriptions at 120 words a minute: 1 safe, 1 too long, 0 unsure.

      """
    expect run_command("mon.csv tue.csv -r 120 -d drafts.csv --names names.csv")
      == CommandResult { stdout: expected }
  })
}

test "only a description's own short forms are written out" with scenarios {
  with_tool(() => {
    write_file(
      "mon.csv",
      "line,start,end,speaker,text\nA,0,2,@M,Write to @Mo or @nobody.\nB,12,14,,\nC,24,25,,\n",
    )
    write_file(
      "drafts.csv",
      "cue,text\nA,\"@Mo, @M and @G2 meet @ noon.\"\nB,@é reads the sign: @S.\n",
    )
    write_file("names.csv", "short,full\nM,Mara\nMo,Maureen\nG2,Gus\nÉ,Émile\nS,@M\n")
    expected = """
      After A (@M): Write to @Mo or @nobody.
        SAY: Maureen, Mara and Gus meet @ noon.
        Clear by B, in 10 s.

      After B
        SAY: Émile reads the sign: @M.
        Clear by C, in 10 s.

      Only one performance was timed, so nothing shows how its pauses vary.
      2 descriptions: 2 to say, 0 if quiet, 0 left out.

      """
    expect run_command("mon.csv -r 120 -d drafts.csv --names names.csv --script")
      == CommandResult { stdout: expected }
  })
}

test "a direction mark doesn't end a short form, and only a description keeps one" with scenarios {
  with_tool(() => {
    write_file("mon.csv", "line,start,end,speaker,text\nA,0,1,MARA,Go\u{200f} on.\nB,9,10,,\n")
    write_file("drafts.csv", "cue,text\nA,@M\u{200e}o waves to @E\u{301} and @T.\n")
    write_file("names.csv", "short,full\nM,Mara\nMo,Maureen\nE,Edie\nÉ,Émile\nT,Tom\u{200f}\n")
    expected = """
      After A (MARA): Go\u{fffd} on.
        SAY: Maureen\u{200e} waves to Émile and Tom\u{fffd}.
        Clear by B, in 8 s.

      Only one performance was timed, so nothing shows how its pauses vary.
      1 description: 1 to say, 0 if quiet, 0 left out.

      """
    expect run_command("mon.csv -r 120 -d drafts.csv --names names.csv --script")
      == CommandResult { stdout: expected }
  })
}

test "without --names, an @ is ordinary text" with scenarios {
  with_tool(() => {
    write_file("mon.csv", "line,start,end\nA,0,2\nB,12,14\nC,24,25\n")
    write_file("drafts.csv", "cue,text\nA,@M lets @H in.\n")
    expected = """
      After A
        SAY: @M lets @H in.
        Clear by B, in 10 s.

      Only one performance was timed, so nothing shows how its pauses vary.
      1 description: 1 to say, 0 if quiet, 0 left out.

      """
    expect run_command("mon.csv -r 120 -d drafts.csv --script")
      == CommandResult { stdout: expected }
  })
}

test "a description is only safe if there's time for its full forms" with scenarios {
  with_tool(() => {
    write_file("mon.csv", timing_sheet("A 2 B 2 C 4 D"))
    write_file("drafts.csv", "cue,text\nA,@M lets @H in.\n")
    write_file("names.csv", "short,full\nM,Mara\nH,the harbor master\n")
    expected = """
      A: CUT 2 WORDS: @M lets @H in.
        Pause before B: shortest 2 s, typical 2 s, longest 2 s.
        6 words in 3 s. The shortest pause holds 4.
        Move it later, to the pause after C, which holds 8 words.

      Only one performance was timed, so nothing shows how its pauses vary.
      1 description at 120 words a minute: 0 safe, 1 too long, 0 unsure.

      """
    named = "mon.csv -r 120 -d drafts.csv --names names.csv"
    expect run_command("{named} -o out") == CommandResult { stdout: expected }
    expect page(1).contains(">@M lets @H in.<") and not page(1).contains("harbor")
    expect page(1).contains(">6 words from after A: @M lets @H in.<")

    // The legend has a cell of each kind too.
    expect page(1).count("class='fits'") == 1 + 4 and page(1).count("class='spills'") == 1 + 2
    expect run_command("{named} --script").stdout
      .starts_with("After C\n  SAY (from A): Mara lets the harbor master in.\n")
  })
}

test "a wrong name is refused with or without --script, and leaves the chart whole" with scenarios {
  with_tool(() => {
    write_file("mon.csv", "line,start,end\nA,0,2\nB,12,14\nC,24,25\n")
    write_file("drafts.csv", "cue,text\nA,@M sits.\nB,@Mo stands.\n")
    expect run_command("mon.csv -r 90 -d drafts.csv -o out").exit_code == 0
    earlier = saved_pages()

    (rows, message) = each(
      ("", `drafts.csv:3: the names sheet has no short form "Mo"`),
      (
        "T,Tom\nm,Maureen\n",
        `names.csv:4: "m" is on line 2 too. Give each name its own short form`,
      ),
      ("@T,Tom\n", `names.csv:3: the short form "@T" may only have letters and digits`),
      (",Tom\n", `names.csv:3: the "short" cell is blank`),
      ("T,...\n", "names.csv:3: the full form has no words"),
    )
    write_file("names.csv", "short,full\nM,Mara\n{rows}")
    expect run_command(
      "mon.csv -r 120 -d drafts.csv --names names.csv -o out{each("", " --script")}"
    ) == CommandResult { exit_code: 1, stderr: "room: {message}\n" }
    expect saved_pages() == earlier
  })
}

test "the names sheet is read even if there are no descriptions" with scenarios {
  with_tool(() => {
    write_file("fri.csv", timing_sheet(sample_friday))
    named = "fri.csv -r 120 --names names.csv"
    expect run_command(named)
      == CommandResult { exit_code: 2, stderr: "room: \"names.csv\": no such file or folder\n" }
    write_file("names.csv", "short,full\nM,\n")
    expect run_command(named).exit_code == 1
    write_file("names.csv", "short,full\nM,Mara\n")
    expect run_command(named) == run_command("fri.csv -r 120")
  })
}
