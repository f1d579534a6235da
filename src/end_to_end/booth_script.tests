// The booth script: its blocks, moves and optional phrases.
import server/scenarios { CommandResult, run_command, write_file }
import ../main { page, sample_command, saved_pages, with_tool, write_sample }

test "the script gives each cue's last words, and drops the phrases that don't fit" with scenarios {
  with_tool(() => {
    write_file(
      "mon.csv",
      """
        line,start,end,speaker,text
        up,0,0,,Lights up
        A,3,6,MARA,There hasn't been a boat since last Tuesday.
        B,8,12,TOM,"No, there hasn't been a boat since last Tuesday."
        C,13.5,15,,
        D,16,18,MARA,
        E,25,26,,
        """,
    )
    write_file(
      "drafts.csv",
      """
        cue,text
        up,"A [cold] kitchen[, lit by one lamp]."
        A,"Tom [slowly] sits[, shivering] by Mara."
        B,"[After a moment,] Mara turns[ away]."
        D,She [slowly] leaves.
        """,
    )
    expected = """
      After up: Lights up
        SAY: A [cold] kitchen.
        Clear by A (MARA), in 3 s.

      After A (MARA): There hasn't been a boat since last Tuesday.
        SAY: Tom sits by Mara.
        Clear by B (TOM), in 2 s.

      After B (TOM): … there hasn't been a boat since last Tuesday.
        SAY: Mara turns.
        Clear by C, in 1.5 s.

      After D (MARA)
        SAY: She [slowly] leaves.
        Clear by E, in 7 s.

      Only one performance was timed, so nothing shows how its pauses vary.
      4 descriptions: 4 to say, 0 if quiet, 0 left out.

      """
    expect run_command("mon.csv -r 120 -d drafts.csv --script")
      == CommandResult { stdout: expected }
  })
}

test "the script makes room for the next description, and lists those that it leaves out"
    with scenarios {
  with_tool(() => {
    write_file("mon.csv", "line,start,end\nA,0,2\nB,6,8\nC,11,12\nD,13,14\nE,14,15\n")
    write_file("tue.csv", "line,start,end\nA,0,2\nB,7,9\nC,12.5,14\nD,15,16\nE,16,17\n")
    write_file(
      "drafts.csv",
      """
        cue,text
        A,"He sits[, slowly and heavily]."
        A,Mara draws a [long] knife.
        B,"She lays it on the table between them[, very gently]."
        B,He [almost] flinches.
        C,She smiles.
        C,He nods[ back].
        """,
    )
    expected = """
      After A
        SAY: He sits.
        SAY: Mara draws a knife.
        Clear by B, in 4 s.

      After B
        SAY: He [almost] flinches.
        Clear by C, in 3 s.

      After C
        SAY: She smiles.
        Clear by D, in 1 s.

      LEFT OUT B, CUT 2 WORDS: She lays it on the table between them[, very gently].
      LEFT OUT C, CUT 2 WORDS: He nods[ back].

      4 of 4 pauses came in all 2 performances.
      6 descriptions: 4 to say, 0 if quiet, 2 left out.

      """
    expect run_command("mon.csv tue.csv -r 120 -d drafts.csv --script")
      == CommandResult { stdout: expected }
  })
}

test "the script takes moves from either side, and says what to wait for" with scenarios {
  with_tool(() => {
    write_file(
      "mon.csv",
      """
        line,start,end
        A,0,2
        Song,3,10
        B,4,5
        C,16,18
        D,19,21
        E,22,24
        F,30,31
        """,
    )
    write_file(
      "drafts.csv",
      """
        cue,earliest,text
        A,,"Tom pockets an envelope[, unseen]."
        B,,Mara [slowly] turns.
        C,B,She finds only dust.
        D,,"He shrugs[, and looks at the floor]."
        """,
    )
    expected = """
      After B
        Wait for Song to end.
        SAY (from A): Tom pockets an envelope[, unseen].
        SAY: Mara [slowly] turns.
        SAY (from C): She finds only dust.
        Clear by C, in 6 s.

      After D
        SAY: He shrugs.
        Clear by E, in 1 s.

      Only one performance was timed, so nothing shows how its pauses vary.
      4 descriptions: 4 to say, 0 if quiet, 0 left out.

      """
    expect run_command("mon.csv -r 120 -d drafts.csv --script")
      == CommandResult { stdout: expected }
  })
}

test "the script moves an unsure description, or else has it said if quiet" with scenarios {
  with_tool(() => {
    write_file("mon.csv", "line,start,end\nA,0,2\nB,5,7\nC,8,10\nD,14,16\nE,19,20\nF,21,22\n")
    write_file("tue.csv", "line,start,end\nA,0,2\nx,4,4.5\nB,5,7\nC,8,10\nD,15,17\nF,21,22\n")
    write_file(
      "drafts.csv",
      """
        cue,text
        A,Edie bustles in.
        D,"She sets down a dish[, still steaming]."
        E,Tom lifts the lid.
        """,
    )
    expected = """
      After C
        SAY (from A): Edie bustles in.
        Clear by D, in 4 s.

      After D
        IF QUIET: She sets down a dish.
        Clear by E, in 3 s.

      LEFT OUT E, CUT 2 WORDS: Tom lifts the lid.

      2 of 6 pauses came in all 2 performances.
      3 descriptions: 1 to say, 1 if quiet, 1 left out.

      """
    expect run_command("mon.csv tue.csv -r 120 -d drafts.csv --script")
      == CommandResult { stdout: expected }
  })
}

test "the script moves nothing past a latest cue on any night" with scenarios {
  with_tool(() => {
    write_file("mon.csv", "line,start,end\nA,0,2\nB,3,4\nC,4,5\nD,10,11\nKnock,11,12\nE,12,13\n")
    write_file("tue.csv", "line,start,end\nA,0,2\nB,3,4\nKnock,4,5\nC,5,6\nD,11,12\nE,12,13\n")
    write_file("drafts.csv", "cue,latest,text\nA,Knock,Edie creeps to the door.\n")
    expected = """
      LEFT OUT A, CUT 3 WORDS: Edie creeps to the door.

      2 of 5 pauses came in all 2 performances.
      1 description: 0 to say, 0 if quiet, 1 left out.

      """
    expect run_command("mon.csv tue.csv -r 120 -d drafts.csv --script")
      == CommandResult { stdout: expected }
  })
}

test "--script doesn't change the pages" with scenarios {
  with_tool(() => {
    write_sample(drafts: "cue,text\na,She [very slowly] sits.\nb,He hides the [torn] letter again.")
    expect run_command("{sample_command} -o out").exit_code == 0
    charted = saved_pages()
    expect page(1).contains("She [very slowly] sits.") and page(1).contains(">CUT 1 WORD<")

    expect run_command("fri.csv -r 90 -o out").exit_code == 0
    expect run_command("{sample_command} --script -o out")
      == run_command("{sample_command} --script")
    expect saved_pages() == charted
  })
}

test "only the script refuses wrong brackets, and it leaves the chart whole" with scenarios {
  with_tool(() => {
    unpaired = "the description's square brackets nest, or don't pair"
    (text, message) = each(
      ("She [slowly stands.", unpaired),
      ("She slowly] stands.", unpaired),
      ("She [very [slowly]] stands.", unpaired),
      ("[She stands] [slowly].", "the description has no word outside its square brackets"),
    )
    write_sample(drafts: "cue,text\na,He [slowly] sits.\nb,{text}\n")
    expect run_command("{sample_command} -o out").stdout.contains("b: SAFE: {text}\n")
    earlier = saved_pages()

    expect run_command("fri.csv -r 90 -d drafts.csv --script -o out")
      == CommandResult { exit_code: 1, stderr: "room: drafts.csv:3: {message}\n" }
    expect saved_pages() == earlier
  })
}
