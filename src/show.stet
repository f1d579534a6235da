// A show's pauses, matched across its performances by the lines on either side.
import ./pause { Gap, Pause }
import ./performance { Line, Performance }
import ./script { Script }

// The pauses are in running order, and there's one after each line that another ever followed.
pub data Show { performance_names: List<Text>, script: Script, pauses: List<Pause> }

pub fn Show.of(performances: [Performance]) -> Show {
  lines = Script.of(performances)
  no_gaps = List<Gap?>.filled(performances.size, none)
  var gaps = List.filled(lines.lines.size, no_gaps), keeps_order = List.filled(gaps.size, true)
  for night, played in performances {
    spoken = lines.spoken_order(played)
    for at, silence in performance.silences(played.timings) {
      gap = Gap { next: spoken[at + 1], start: silence.start, length: silence.length }
      gaps[spoken[at]][night] = gap
    }

    for at, kept_place in script.kept_places(spoken) {
      if not kept_place { keeps_order[spoken[at]] = false }
    }
  }

  var pauses = List<Pause>()
  for cue in 0..gaps.size {
    if Pause.after(cue, gaps[cue], keeps_order[cue]) is some(found) { pauses.push(found) }
  }

  Show { performance_names: performances.map(played => played.name), script: lines, pauses }
}

pub fn Show.line(self, position: Size) -> read Line { @script.lines[position] }

// Returns the position in `pauses` of the one that follows a line.
pub fn Show.pause_after(self, line: Size) -> Size? {
  at = @pauses.partition_point(pause => pause.cue < line)
  if @pauses.get(at)?.cue == line { at } else { none }
}
