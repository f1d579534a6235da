// The running order, where the performances had different lines.
import server/scenarios { CommandResult, run_command, write_file }
import ../fixtures { timing_sheet }
import ../main { with_tool }

test "descriptions keep the order of the one night that had both of their cues" with scenarios {
  with_tool(() => {
    write_file("mon.csv", timing_sheet("L1 5 L2 15 L4 5 L5 5 L6"))
    write_file("tue.csv", timing_sheet("L1 15 L3 5 L4 5 L5 5 L6"))
    write_file("wed.csv", timing_sheet("L1 5 L2 5 L3 5 L4 15 L6"))
    write_file("drafts.csv", "cue,earliest,text\nL2,,Tom draws a knife.\nL3,L2,He drops it.\n")
    expected = """
      After L2
        IF QUIET: Tom draws a knife.
        Clear by L3, in 5 s.

      After L3
        IF QUIET: He drops it.
        Clear by L4, in 5 s.

      0 of 5 pauses came in all 3 performances.
      2 descriptions: 0 to say, 2 if quiet, 0 left out.

      """
    week = "mon.csv tue.csv wed.csv -r 120 -d drafts.csv"
    expect run_command("{week} --script") == CommandResult { stdout: expected }

    write_file("drafts.csv", "cue,earliest,text\nL2,L3,Tom draws a knife.\n")
    expect run_command(week) == CommandResult {
      exit_code: 1,
      stderr: "room: drafts.csv:2: the cue \"L2\" comes before the earliest, \"L3\"\n",
    }
  })
}

test "a chain of nights orders two cues, and where nights differ, the first does" with scenarios {
  with_tool(() => {
    write_file("mon.csv", timing_sheet("A 5 B 5 E 5 F 5 G 5 H"))
    write_file("tue.csv", timing_sheet("A 6 D 6 E 6 G 6 F 6 H"))
    write_file("wed.csv", timing_sheet("A 6 B 6 C"))
    write_file("thu.csv", timing_sheet("C 6 D 6 E"))
    write_file(
      "drafts.csv",
      "cue,text\nG,She bolts it.\nF,She shuts the door.\nD,He drops it.\nB,Tom draws a knife.\n",
    )
    expected = """
      After B
        IF QUIET: Tom draws a knife.
        Clear by E, in 5 s.

      After D
        IF QUIET: He drops it.
        Clear by E, in 6 s.

      After F
        IF QUIET: She shuts the door.
        Clear by G, in 5 s.

      After G
        IF QUIET: She bolts it.
        Clear by H, in 5 s.

      0 of 7 pauses came in all 4 performances.
      4 descriptions: 0 to say, 4 if quiet, 0 left out.

      """
    expect run_command("mon.csv tue.csv wed.csv thu.csv -r 120 -d drafts.csv --script")
      == CommandResult { stdout: expected }
  })
}
