// The command: it reads the sheets that it's given, saves the chart, and prints the report or the
// booth script.
import cli
import io
import printf
import system
import ./booth
import ./chart
import ./draft
import ./fit
import ./folder
import ./performance { Performance }
import ./plan { Plan }
import ./report
import ./sheet
import ./shorthand { Names }
import ./show { Show }
import ./speakers

// Shows which of a play's pauses are dependable, and which audio descriptions fit in them.
// Each PERFORMANCE is a CSV file with the columns line, start and end, and maybe speaker and text.
data Options {
  performances: Files,
  rate: fit.Rate,  // how many words you speak in a minute
  // a CSV file with the columns cue and text, and maybe earliest and latest
  descriptions: cli.File?,
  // a CSV file with the columns short and full, to write out @M and the like
  names: cli.File?,
  reach: Seconds = 30,  // how far a description may be moved
  out: cli.File?,  // where to save the chart, as page-001.svg and so on
  title: Text = "Room Between the Lines",  // the chart's heading
  all: Bool,  // also chart the pauses that never reach a second
  script: Bool,  // print a script to read in the booth, instead of the findings
} where not script or descriptions is not none, "--script needs --descriptions"

type Files = List<cli.File> where it.size > 0
type Seconds = Int where 0 <= it <= 100_000_000_000

Options is cli.Cli {
  performances as "PERFORMANCE",
  rate as "-r --rate WORDS",
  descriptions as "-d --descriptions FILE",
  names as "--names FILE",
  reach as "--reach SECONDS",
  out as "-o --out FOLDER"
}

table Trouble | exit_code: u8 {
  mistake     | 1
  repeated    | 2
  unreadable  | 2
  unwritable  | 3
}

data Failure { trouble: Trouble, message: Text }

fn read_sheet(file: cli.File) -> Text {
  io.read_text(file.path()) catch e { fail Failure { trouble: :unreadable, message: "{e}" } }
}

fn mistake_in(file: cli.File, mistake: sheet.Mistake) -> Failure {
  Failure { trouble: :mistake, message: "{file.text()}:{mistake.file_line}: {mistake.message}" }
}

// A performance goes by its file's name, with its folder only if another file has that name too.
fn performance_name(file: cli.File, all: [cli.File]) -> Text {
  name = file_name(file.text())
  is_unique = all.count(other => file_name(other.text()) == name) == 1
  printf.replace_control_chars((if is_unique { name } else { file.text() }).trim_suffix(".csv"))
}

fn file_name(path: Str) -> Str { path.cut_last('/').1 else path }

// A file that's counted twice would skew the typical lengths, and seem to confirm its own pauses.
fn refuse_repeat(file: cli.File, earlier: [cli.File]) {
  for other in earlier {
    is_repeat = io.is_same_file(other.path(), file.path()) catch e {
      fail Failure { trouble: :unreadable, message: "{e}" }
    }

    if is_repeat {
      message = "{file.text()} is named twice. Name each performance once"
      fail Failure { trouble: :repeated, message }
    }
  }
}

fn refuse_other_speakers(performances: [Performance], files: [cli.File]) {
  clash = speakers.first_clash(performances) else return
  message = "\"{clash.label}\" is spoken by \"{clash.here.speaker}\" here, but by "
    + "\"{clash.earlier.speaker}\" in {files[clash.earlier.night].text()}. "
    + "Give a line the same label and speaker in every performance"
  fail mistake_in(files[clash.here.night], sheet.Mistake { file_line: clash.file_line, message })
}

fn read_names(named: cli.File?) -> Names? {
  file = try named
  text = read_sheet(file)
  shorthand.read(text) catch e { fail mistake_in(file, e) }
}

fn read_plan(options: Options) -> Plan {
  // No performance is left out, since any of them may have had the shortest pause.
  claim if succeeds { result.show.performances.size == options.performances.size }
  claim if succeeds {
    result.rate == options.rate and result.reach == options.reach * 1000
  }

  // No pause is compared across sheets that disagree on who speaks its lines.
  claim if succeeds { speakers.are_agreed(result.show.performances) }

  // Each description is judged with the same names that the script writes out.
  claim if succeeds { (result.names is none) == (options.names is none) }
  claim if succeeds {
    every found in result.findings { draft.is_counted(found.draft, result.names) }
  }

  var performances = List<Performance>()
  for at, file in options.performances {
    refuse_repeat(file, options.performances[..at])
    text = read_sheet(file)
    name = performance_name(file, options.performances)
    performances.push(performance.read(name, text) catch e { fail mistake_in(file, e) })
  }

  refuse_other_speakers(performances, options.performances)
  matched = Show.of(performances)
  names = read_names(options.names)
  var drafts = List<draft.Draft>()
  if options.descriptions is some(file) {
    text = read_sheet(file)
    drafts = draft.read(text, matched, names, is_for_booth: options.script) catch e {
      fail mistake_in(file, e)
    }
  }

  Plan.of(matched, drafts, options.rate, options.reach * 1000, names)
}

fn run(options: Options) {
  worked_out = read_plan(options)
  if options.out is some(out) {
    pages = chart.pages(worked_out, chart.Options { title: options.title, shows_all: options.all })
    folder.save_pages(out.path(), pages) catch e {
      message = match e {
        folder.NameTaken(taken) => "no page was saved, since {taken.name} is somebody else's file. "
          + "Move it, or choose another folder"
        io.Error(error) => "the chart is incomplete: {error}"
      }

      fail Failure { trouble: :unwritable, message }
    }
  }

  printed = if options.script { booth.text(worked_out) } else { report.text(worked_out) }
  io.with_stdout(add => add(printed)) catch e {
    fail Failure { trouble: :unwritable, message: "the report is incomplete: {e}" }
  }
}

fn main() -> u8 {
  options = cli.read<Options>("room") catch e { return cli.report(e) }
  run(options) catch failure {
    return io.report(failure.trouble.exit_code, "room: {system.unquoted_line(failure.message)}")
  }

  0
}
