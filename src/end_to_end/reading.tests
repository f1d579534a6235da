// Sheets that are read, though they're awkward.
import server/scenarios { CommandResult, run_command, write_file }
import ../fixtures { timing_sheet }
import ../main { page, sample_friday, with_tool }

test "sheets are read as spreadsheets export them, with times in any form" with scenarios {
  with_tool(() => {
    write_file(
      "mon.csv",
      "\u{feff}End;Notes;LINE;Start\r\n1:00:06;;C;1:00:05\r\n;;;\r\n"
        + "1:00:00,2501;up, left;A;59:58\r\n3604;;B;1:00:02.9999\r\n",
    )
    write_file(
      "drafts.csv",
      "Text\tCue\nHe sits, then stands.\ta\nShe half-turns—smiles/waves.\ta\n她笑了。\tb\n",
    )
    expected = """
      A: SAFE: He sits, then stands.
        Pause before B: shortest 2.748 s, typical 2.748 s, longest 2.748 s.
        4 words in 2 s. The shortest pause holds 5.

      A: CUT 3 WORDS: She half-turns—smiles/waves.
        Pause before B: shortest 2.748 s, typical 2.748 s, longest 2.748 s.
        4 words in 2 s, with 4 ahead of it. The shortest pause holds 5.
        There's no move to suggest within 30 s.

      B: CUT 1 WORD: 她笑了。
        Pause before C: shortest 1 s, typical 1 s, longest 1 s.
        3 words in 1.5 s. The shortest pause holds 2.
        There's no move to suggest within 30 s.

      Only one performance was timed, so nothing shows how its pauses vary.
      3 descriptions at 120 words a minute: 1 safe, 2 too long, 0 unsure.

      """
    expect run_command("mon.csv -r 120 -d drafts.csv") == CommandResult { stdout: expected }
  })
}

test "verse, a paraphrase, a blank speaker and a quoted full form are all read" with scenarios {
  with_tool(() => {
    header = "line,speaker,text,start,end\n"
    verse = "\"Come, Tom, come home,\n1912, remember, love?\""
    write_file("mon.csv", "{header}A,MARA,{verse},0,4\nB,TOM,I do.,10,12\nC,,,16,17\n")
    write_file("tue.csv", "{header}A,Mara,Come home.,0,4\nB,,Yes.,9,12\nC,EDIE,,16,17\n")
    write_file("drafts.csv", "cue,text\nA,\"@H nods\nand sits.\"\nB,She turns.\n")
    write_file("names.csv", "short,full,notes\nH,\"the old, retired harbor master\",from act two\n")
    expected = """
      After A (MARA): Come, Tom, come home, 1912, remember, love?
        SAY: the old, retired harbor master nods and sits.
        Clear by B (TOM), in 5 s.

      After B (TOM): I do.
        SAY: She turns.
        Clear by C (EDIE), in 4 s.

      2 of 2 pauses came in all 2 performances.
      2 descriptions: 2 to say, 0 if quiet, 0 left out.

      """
    expect run_command("mon.csv tue.csv -r 120 -d drafts.csv --names names.csv --script")
      == CommandResult { stdout: expected }
  })
}

test "a sheet or its name can't send codes to the terminal" with scenarios {
  with_tool(() => {
    write_file("fri.csv", timing_sheet(sample_friday))
    write_file("mon\u{1b}.csv", timing_sheet("a 2 b\u{1b}[2J"))
    write_file("drafts.csv", "cue,text\na,She \u{1b}[8msits.")
    printed = run_command("fri.csv mon\u{1b}.csv -r 120 -d drafts.csv").stdout
    expect printed.contains("sits.") and printed.contains("In mon") and printed.contains("[2J came")
    expect not printed.contains("\u{1b}")
  })
}

test "a description keeps its direction marks, which aren't words or breaks" with scenarios {
  with_tool(() => {
    first = "תום יורה על Mara\u{200f} ואז בורח"
    second = "תום \u{200e} יו\u{200f}שב."
    write_file("mon.csv", "line,start,end\nL1,0,1\nL2,5,6\nL3,10,11\nL4,20,21\n")
    write_file("drafts.csv", "cue,text\nL1,{first}\nL2,{second}\n")
    expected = """
      L1: SAFE: {first}
        Pause before L2: shortest 4 s, typical 4 s, longest 4 s.
        6 words in 3 s. The shortest pause holds 8.

      L2: SAFE: {second}
        Pause before L3: shortest 4 s, typical 4 s, longest 4 s.
        2 words in 1 s. The shortest pause holds 8.

      Only one performance was timed, so nothing shows how its pauses vary.
      2 descriptions at 120 words a minute: 2 safe, 0 too long, 0 unsure.

      """
    expect run_command("mon.csv -r 120 -d drafts.csv -o out") == CommandResult { stdout: expected }
    script = run_command("mon.csv -r 120 -d drafts.csv --script").stdout
    for text in [first, second] {
      expect page(1).contains(">{text}<") and script.contains("  SAY: {text}\n")
    }
  })
}
