// What the saved pages show.
import server/scenarios { run_command, write_file }
import ../fixtures { timing_sheet }
import ../main { page, sample_command, with_tool, write_sample }

test "the chart is saved beside the report" with scenarios {
  with_tool(() => {
    write_sample()
    expect run_command("{sample_command} -o out --title Hamlet") == run_command(sample_command)
    expect page(1).contains("<title>Hamlet. Page 1 of 1</title>")
    expect page(1).contains(">shortest 1.5 s, typical 2 s, longest 3 s<")
    expect page(1).contains(">Dependable for 3 words, 1 to spare<")
    expect page(1).contains(">Only in 2 of 3 performances<")
  })
}

test "--all also charts the breaths" with scenarios {
  with_tool(() => {
    write_file("quick.csv", timing_sheet("a 0.5 b 2 c"))
    expect run_command("quick.csv -r 120 -o out").exit_code == 0
    expect not page(1).contains(">shortest 0.5 s")
    expect run_command("quick.csv -r 120 -o out --all").exit_code == 0
    expect page(1).contains(">shortest 0.5 s")
  })
}

test "a Hebrew description reads from the right, though it has a Latin name" with scenarios {
  with_tool(() => {
    text = each("תום יורה על Mara ואז בורח", "@M נותנת מכתב אל @T")
    write_sample(drafts: "cue,text\nc,{text}\n")
    write_file("names.csv", "short,full\nM,Mara the lighthouse keeper\nT,Tom\n")
    expect run_command("{sample_command} --names names.csv -o out").exit_code == 0
    [drawn] =
      page(1).lines().filter(line => line.contains(">{text}<")) else panic("it's drawn once")
    expect drawn.contains(" direction='rtl'")
  })
}
