// The findings: verdicts, moves and the lines to wait for.
import server/scenarios { CommandResult, run_command, write_file }
import ../fixtures { timing_sheet }
import ../main { page, sample_command, sample_drafts, sample_friday, with_tool, write_sample }

test "the report gives each description's verdict" with scenarios {
  expected = """
    a: SAFE: She sits.
      Pause before b: shortest 1.5 s, typical 2 s, longest 3 s.
      2 words in 1 s. The shortest pause holds 3.

    b: CUT 3 WORDS: He hides the letter behind the clock.
      Pause before c: shortest 2 s, typical 2.5 s, longest 4 s.
      7 words in 3.5 s. The shortest pause holds 4.
      Move it later, to the pause after c, which holds 8 words.

    d: UNSURE: Dusk falls.
      Pause before e: shortest 3 s, typical 3.5 s, longest 4 s.
      In sat, oh came next, after 0.2 s.
      2 words in 1 s. The shortest pause holds 6, but it didn't always come.
      There's no move to suggest within 30 s.

    3 of 5 pauses came in all 3 performances.
    3 descriptions at 120 words a minute: 1 safe, 1 too long, 1 unsure.

    """
  with_tool(() => {
    write_sample()
    expect run_command(sample_command) == CommandResult { stdout: expected }
  })
}

test "without descriptions, the findings only count the pauses" with scenarios {
  with_tool(() => {
    write_file("mon.csv", timing_sheet("A 2 B 3 C 1 D"))
    write_file("tue.csv", timing_sheet("A 3 B 1 x 1 C 2 D"))
    expected = """
      2 of 4 pauses came in all 2 performances.
      0 descriptions at 160 words a minute: 0 safe, 0 too long, 0 unsure.

      """
    expect run_command("mon.csv tue.csv -r 160") == CommandResult { stdout: expected }
  })
}

test "a single performance comes with a warning" with scenarios {
  with_tool(() => {
    write_file("fri.csv", timing_sheet(sample_friday))
    expect run_command("fri.csv -r 120").stdout.starts_with("Only one performance")
  })
}

test "files with the same name are told apart by their folders" with scenarios {
  with_tool(() => {
    write_file("fri.csv", timing_sheet(sample_friday))
    write_file("drafts.csv", sample_drafts)
    write_file("may/fri.csv", timing_sheet("a 2 b 2 c"))
    expect run_command("fri.csv may/fri.csv -r 120 -d drafts.csv").stdout
      .contains("In may/fri, no pause was timed after d.")
  })
}

test "words that are joined by commas are each counted and drawn" with scenarios {
  with_tool(() => {
    write_file("mon.csv", "line,start,end\nA,0,2\nB,3,5\n")
    write_file("drafts.csv", "cue,text\nA,\"He turns,stops,smiles,waves\"\n")
    expected = """
      A: CUT 3 WORDS: He turns,stops,smiles,waves
        Pause before B: shortest 1 s, typical 1 s, longest 1 s.
        5 words in 2.5 s. The shortest pause holds 2.
        There's no move to suggest within 30 s.

      Only one performance was timed, so nothing shows how its pauses vary.
      1 description at 120 words a minute: 0 safe, 1 too long, 0 unsure.

      """
    expect run_command("mon.csv -r 120 -d drafts.csv -o out") == CommandResult { stdout: expected }

    // The legend has a cell of each kind too.
    expect page(1).count("class='fits'") == 1 + 2 and page(1).count("class='spills'") == 1 + 3
  })
}

test "--reach limits how far a description is moved" with scenarios {
  with_tool(() => {
    write_sample()
    expect run_command("{sample_command} --reach 5").stdout.contains("Move it later")
    expect run_command("{sample_command} --reach 4").stdout
      .contains("holds 4.\n  There's no move to suggest within 4 s")
  })
}

test "a description may move earlier, but only within the reach" with scenarios {
  with_tool(() => {
    write_file("mon.csv", timing_sheet("A 5 B 1 C 1 D 1 E 1 F 1 G 9 H"))
    write_file("tue.csv", timing_sheet("A 6 B 1.5 C 1 D 1 E 1 F 1 G 9 H"))
    write_file(
      "drafts.csv",
      "cue,earliest,text\nA,,Dusk falls.\nB,A,Tom lights the lamp.\nC,,She bolts the door.\n",
    )
    expected = """
      A: SAFE: Dusk falls.
        Pause before B: shortest 5 s, typical 5.5 s, longest 6 s.
        2 words in 1 s. The shortest pause holds 10.

      B: CUT 2 WORDS: Tom lights the lamp.
        Pause before C: shortest 1 s, typical 1.25 s, longest 1.5 s.
        4 words in 2 s. The shortest pause holds 2.
        Move it earlier, to the pause after A, which holds 10 words. Say it after what's there.

      C: CUT 2 WORDS: She bolts the door.
        Pause before D: shortest 1 s, typical 1 s, longest 1 s.
        4 words in 2 s. The shortest pause holds 2.
        There's no move to suggest within 7 s.

      7 of 7 pauses came in all 2 performances.
      3 descriptions at 120 words a minute: 1 safe, 2 too long, 0 unsure.

      """
    expect run_command("mon.csv tue.csv -r 120 -d drafts.csv --reach 7")
      == CommandResult { stdout: expected }
  })
}

test "the findings and the pages keep to a latest cue" with scenarios {
  with_tool(() => {
    write_file(
      "mon.csv",
      "line,start,end\nA,0,2\nB,3,5\nC,5.5,7\nD,12,14\nE,15,17\nF,17.5,19\nG,25,26\n",
    )
    write_file(
      "drafts.csv",
      "cue,latest,text\nA,B,Tom drips in the doorway.\nD,F,He[slowly]sits.\n",
    )
    expected = """
      A: CUT 3 WORDS: Tom drips in the doorway.
        Pause before B: shortest 1 s, typical 1 s, longest 1 s.
        5 words in 2.5 s. The shortest pause holds 2.
        There's no move to suggest within 30 s.

      D: CUT 1 WORD: He[slowly]sits.
        Pause before E: shortest 1 s, typical 1 s, longest 1 s.
        3 words in 1.5 s. The shortest pause holds 2.
        Move it later, to the pause after F, which holds 12 words.

      Only one performance was timed, so nothing shows how its pauses vary.
      2 descriptions at 120 words a minute: 0 safe, 2 too long, 0 unsure.

      """
    expect run_command("mon.csv -r 120 -d drafts.csv -o out") == CommandResult { stdout: expected }
    expect page(1).contains("from after D:") and not page(1).contains("from after A:")

    write_file("drafts.csv", "cue,latest,text\nA,B,He sits.\nB,A,She stands.\n")
    expect run_command("mon.csv -r 120 -d drafts.csv") == CommandResult {
      exit_code: 1,
      stderr: "room: drafts.csv:3: the cue \"B\" comes after the latest, \"A\"\n",
    }
  })
}

test "two descriptions whose cues changed sides get no move" with scenarios {
  with_tool(() => {
    write_file("mon.csv", timing_sheet("A 9 B 1 C 1 D 1 E 9 F"))
    write_file("tue.csv", timing_sheet("A 9 B 1 D 1 C 1 E 9 F"))
    write_file("wed.csv", timing_sheet("A 9 B 1 D 1 E 9 F"))
    write_file(
      "drafts.csv",
      "cue,earliest,text\nC,A,Tom draws a knife.\nD,A,He drops it quickly.\n",
    )
    expected = """
      C: CUT 2 WORDS: Tom draws a knife.
        Pause before D: shortest 1 s, typical 1 s, longest 1 s.
        In tue, E came next, after 1 s.
        In wed, no pause was timed after C.
        4 words in 2 s. The shortest pause holds 2.
        There's no move to suggest within 30 s.

      D: CUT 2 WORDS: He drops it quickly.
        Pause before E: shortest 1 s, typical 1 s, longest 1 s.
        In tue, C came next, after 1 s.
        4 words in 2 s. The shortest pause holds 2.
        There's no move to suggest within 30 s.

      2 of 5 pauses came in all 3 performances.
      2 descriptions at 120 words a minute: 0 safe, 2 too long, 0 unsure.

      """
    expect run_command("mon.csv tue.csv wed.csv -r 120 -d drafts.csv")
      == CommandResult { stdout: expected }
  })
}

test "she's told to wait for a speech that outlasts her cue" with scenarios {
  with_tool(() => {
    write_file("mon.csv", "line,start,end\nSpeech,0,10\nAside,2,3\nReply,20,22\n")
    write_file("drafts.csv", "cue,text\nSpeech,She sits down.\nAside,He rolls his eyes.\n")
    expected = """
      Speech: CUT 3 WORDS: She sits down.
        Pause before Aside: shortest 0 s, typical 0 s, longest 0 s.
        3 words in 1.5 s. The shortest pause holds 0.
        Move it later, to the pause after Aside, which holds 20 words. Say it before what's there. Wait for Speech to end.

      Aside: SAFE: He rolls his eyes.
        Pause before Reply: shortest 10 s, typical 10 s, longest 10 s.
        Wait for Speech to end.
        4 words in 2 s. The shortest pause holds 20.

      Only one performance was timed, so nothing shows how its pauses vary.
      2 descriptions at 120 words a minute: 1 safe, 1 too long, 0 unsure.

      """
    expect run_command("mon.csv -r 120 -d drafts.csv -o out") == CommandResult { stdout: expected }
    expect page(1).count("Wait for Speech to end.<") == 2
  })
}

test "each recording names the line that ends last, and another night doesn't" with scenarios {
  with_tool(() => {
    header = "line,start,end\n"
    write_file("mon.csv", "{header}Song,0,8\nBell,1,9\nKnock,2,6\nCry,3,4\nReply,12,13\n")
    write_file("tue.csv", "{header}Song,0,10\nBell,1,9\nKnock,2,6\nCry,3,4\nReply,14,15\n")
    write_file(
      "wed.csv",
      "{header}Song,0,8\nBell,1,7\nKnock,2,9\nCry,3,4\nCough,11,12\nReply,14,15\n",
    )
    write_file("drafts.csv", "cue,text\nCry,The lamp dims.\n")
    expected = """
      Cry: UNSURE: The lamp dims.
        Pause before Reply: shortest 3 s, typical 3.5 s, longest 4 s.
        Wait for Song, Bell to end.
        In wed, Cough came next, after 2 s.
        3 words in 1.5 s. The shortest pause holds 6, but it didn't always come.
        There's no move to suggest within 30 s.

      3 of 5 pauses came in all 3 performances.
      1 description at 120 words a minute: 0 safe, 0 too long, 1 unsure.

      """
    expect run_command("mon.csv tue.csv wed.csv -r 120 -d drafts.csv")
      == CommandResult { stdout: expected }
  })
}

test "of lines that end together, she waits for the later one" with scenarios {
  with_tool(() => {
    write_file("mon.csv", "line,start,end\nA,0,5\nB,1,5\nC,8,12\nD,9,12\nE,10,11\nF,14,15\n")
    write_file("drafts.csv", "cue,text\nB,They embrace.\nE,She steps back.\n")
    expected = """
      B: SAFE: They embrace.
        Pause before C: shortest 3 s, typical 3 s, longest 3 s.
        2 words in 1 s. The shortest pause holds 6.

      E: SAFE: She steps back.
        Pause before F: shortest 2 s, typical 2 s, longest 2 s.
        Wait for D to end.
        3 words in 1.5 s. The shortest pause holds 4.

      Only one performance was timed, so nothing shows how its pauses vary.
      2 descriptions at 120 words a minute: 2 safe, 0 too long, 0 unsure.

      """
    expect run_command("mon.csv -r 120 -d drafts.csv") == CommandResult { stdout: expected }
  })
}
