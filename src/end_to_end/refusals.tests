// Sheets that are refused. Wrong brackets and wrong names are with their own subjects.
import server/scenarios { CommandResult, run_command, write_file }
import ../chart
import ../fixtures { plan_of, stray_quote, timing_sheet }
import ../main { sample_command, sample_drafts, sample_friday, with_tool, write_sample }
import ../performance
import ../report

// Changes one byte of a valid sheet, or truncates the sheet there.
fn damaged(text: Str, position: u16, new_byte: u8?) -> Text {
  var bytes = copy text.bytes
  index = Int(position) % bytes.size
  if new_byte is some(byte) { bytes[index] = byte } else { bytes.truncate(index) }
  bytes.utf8_lossy()
}

test "a mistake names its file and line" with scenarios {
  with_tool(() => {
    write_sample(drafts: "cue,text\nz,Dusk.")
    expect run_command(sample_command) == CommandResult {
      exit_code: 1,
      stderr: "room: drafts.csv:2: no performance has a line \"z\"\n",
    }

    write_file("sat.csv", "line,start,end\na,2,1")
    expect run_command(sample_command)
      == CommandResult { exit_code: 1, stderr: "room: sat.csv:2: \"a\" ends before it starts\n" }
  })
}

test "sheets that each numbered their own rows aren't compared" with scenarios {
  with_tool(() => {
    header = "line,start,end,speaker\n"
    write_file("mon.csv", "{header}1,0,2,MARA\n2,3,5,TOM\n3,9,11,MARA\n4,11.5,13,TOM\n")
    write_file("tue.csv", "{header}1,0,2,MARA\n2,2,3,MARA\n3,7,9,TOM\n4,9.5,11,MARA\n5,12,13,TOM\n")
    write_sample(drafts: "cue,text\n2,Tom drips in the doorway.\n")
    week = each("mon.csv tue.csv", "fri.csv mon.csv sat.csv tue.csv sun.csv")
    expect run_command("{week} -r 120 -d drafts.csv --script") == CommandResult {
      exit_code: 1,
      stderr: "room: tue.csv:3: \"2\" is spoken by \"MARA\" here, but by \"TOM\" in mon.csv. "
        + "Give a line the same label and speaker in every performance\n",
    }
  })
}

test "half a description isn't judged, with the rest taken for a note" with scenarios {
  with_tool(() => {
    (sheet_text, line, rest) = each(
      ("cue,text,notes\na,He sits, then draws a knife.\n", 2, "then draws a knife."),
      ("cue;notes;text\na;;She nods.\nb;He sits; she draws a knife.\n", 3, "she draws a knife."),
    )
    write_sample(drafts: sheet_text)
    expect run_command(sample_command) == CommandResult {
      exit_code: 1,
      stderr: "room: drafts.csv:{line}: the description may be split across two cells. "
        + "Put quotes around the text, or take out the space before \"{rest}\"\n",
    }
  })
}

test "half a name isn't scripted, with the rest taken for a note" with scenarios {
  with_tool(() => {
    write_sample(drafts: "cue,text\na,@H nods.\n")
    write_file("names.csv", "short,full,notes\nM,Mara,\nH,the old, retired harbor master\n")
    expect run_command("{sample_command} --names names.csv --script") == CommandResult {
      exit_code: 1,
      stderr: "room: names.csv:3: the full form may be split across two cells. "
        + "Put quotes around the text, or take out the space before \"retired harbor master\"\n",
    }
  })
}

test "stray quotes don't hide a timed line, a description or a name" with scenarios {
  with_tool(() => {
    write_file("mon.csv", "line,start,end\nL1,0,1\nL2,5,6\nL3,10,11\nL4,20,21\n")
    write_file("drafts.csv", "cue,text\nL1,She unfolds the letter.\n")
    write_file("names.csv", "short,full\nM,Mara\n")
    letter = """
      line,speaker,text,start,end
      L1,TOM,Read it.,0,1
      L2,MARA,"Dear Tom, come home.,2,5
      L3,MARA,I am dying.",6,8
      L4,TOM,Oh.,9,10
      """
    (file, sheet_text) = each(
      ("mon.csv", letter),
      ("drafts.csv", "cue,text\nL1,Tom knocks.\nL2,\"\nL3,\"\n"),
      ("names.csv", "short,full\nM,Mara\nMa,\"\nMar,\"\n"),
    )
    write_file(file, sheet_text)
    expect run_command("mon.csv -r 60 -d drafts.csv --names names.csv")
      == CommandResult { exit_code: 1, stderr: "room: {file}:3: {stray_quote}\n" }
  })
}

test "a stray quote in the header is refused at the header's own line" with scenarios {
  with_tool(() => {
    write_file("mon.csv", timing_sheet("A 4 B 3 C"))
    write_file("drafts.csv", "\ncue,text,\"notes\nA,Tom knocks.,loud\"\nB,Mara turns.,\n")
    expect run_command("mon.csv -r 120 -d drafts.csv")
      == CommandResult { exit_code: 1, stderr: "room: drafts.csv:2: {stray_quote}\n" }
  })
}

test "a damaged sheet is read or refused, with no panic" (position: u16, new_byte: u8?) {
  timings = timing_sheet(sample_friday)
  (timing_text, draft_text) = each(
    (damaged(timings, position, new_byte), sample_drafts),
    (timings, damaged(sample_drafts, position, new_byte)),
  )
  second = performance.read("sat", timing_text) catch _ { return }
  performances = [performance.read("fri", timings), second]
  worked_out = plan_of(performances, draft_text, rate: 120) catch _ { return }
  expect report.text(worked_out).ends_with("unsure.\n")
  pages = chart.pages(worked_out, chart.Options { title: "", shows_all: true })
  expect pages[0].ends_with("</svg>\n")
}
