// A show's pauses, matched across its performances by the lines on either side.
import ./pause { Gap, Pause }
import ./performance { Line, Performance }
import ./script { Script }

// The pauses are in running order, and there's one after each line that another ever followed.
// `spoken` has each performance's lines, in the order that it had them.
pub data Show {
  performance_names: List<Text>,
  script: Script,
  spoken: List<List<Size>>,
  pauses: List<Pause>,
}

pub fn Show.of(performances: [Performance]) -> Show {
  lines = Script.of(performances)
  spoken = performances.map(played => lines.spoken_order(played))
  no_gaps = List<Gap?>.filled(performances.size, none)
  var gaps = List.filled(lines.lines.size, no_gaps)
  for night, played in performances {
    order = spoken[night]
    for at, silence in performance.silences(played.timings) {
      gap = Gap { next: order[at + 1], start: silence.start, length: silence.length }
      gaps[order[at]][night] = gap
    }
  }

  var pauses = List<Pause>()
  for cue in 0..gaps.size {
    if Pause.after(cue, gaps[cue]) is some(found) { pauses.push(found) }
  }

  Show { performance_names: performances.map(played => played.name), script: lines, spoken, pauses }
}

pub fn Show.line(self, position: Size) -> read Line { @script.lines[position] }

// Returns the position in `pauses` of the one that follows a line.
pub fn Show.pause_after(self, line: Size) -> Size? {
  at = @pauses.partition_point(pause => pause.cue < line)
  if @pauses.get(at)?.cue == line { at } else { none }
}

// Says of each pause whether a description could be moved there and stay in order on every night.
// It has to be dependable, and to have kept its place among the other dependable pauses and the
// `named` ones. Any other line that wandered, such as an ad lib, makes no difference.
pub fn Show.steady_pauses(self, named: [Size]) -> List<Bool> {
  claim result.size == @pauses.size

  var matters = @pauses.map(pause => pause.is_dependable())
  for at in named { matters[at] = true }
  kept = @kept_places(matters)
  List.filled_by(@pauses.size, at => @pauses[at].is_dependable() and kept[at])
}

// Says of each pause whether it's one of the `drafted` ones, and kept its place among them. If two
// of them changed sides on some night, then moving a description out of either would reverse the
// two that night, and the running order may only be a guess at which way is right.
pub fn Show.settled_pauses(self, drafted: [Size]) -> List<Bool> {
  var matters = List.filled(@pauses.size, false)
  for at in drafted { matters[at] = true }
  @kept_places(matters)
}

// Says of each pause whether it's among those that matter, and never changed sides with another.
fn Show.kept_places(self, matters: [Bool]) -> List<Bool> {
  var cue_matters = List.filled(@script.lines.size, false)
  for at, pause in @pauses { cue_matters[pause.cue] = matters[at] }

  var wandered = Set<Size>()
  for order in @spoken {
    cues = order.filter(line => cue_matters[line])
    for at, kept_place in script.kept_places(cues) {
      if not kept_place { wandered.add(cues[at]) }
    }
  }

  List.filled_by(@pauses.size, at => matters[at] and not wandered.has(@pauses[at].cue))
}
