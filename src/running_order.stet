// The running order of the lines, pieced together from the performances.
import ./performance { Line, Performance }
import ./precedence
import ./sheet { match_key }

// Elsewhere, a line is known by its position in `lines`.
pub type RunningOrder { pub readonly lines: List<Line>, positions: Map<Text, Size> }
  claim every line in @lines { match_key(line.label) returns _ }  // So that specs can compare them.
  claim every key, at in @positions { at < @lines.size and match_key(@lines[at].label) == key }

// Keeps to the first guess, except where the performances show that a line must precede another.
pub fn RunningOrder.of(performances: [Performance]) -> RunningOrder {
  guess = RunningOrder.first_guess(performances)
  nights = performances.map(performance => guess.spoken_order(performance))
  lines = precedence.ordered(guess.lines.size, nights).map(at => guess.lines[at])
  RunningOrder { lines, positions: positions_of(lines) }
}

// Follows the first performance. A line that it lacks goes after the line that it followed in the
// first performance that has it. If that one opened with it, it goes in front of the first known
// line that came after it, since a recording may start in the middle of the play.
fn RunningOrder.first_guess(performances: [Performance]) -> RunningOrder {
  var guess = RunningOrder { lines: [], positions: Map() }
  for performance in performances { guess = guess.with_lines_of(performance) }
  guess
}

pub fn RunningOrder.find(self, label: Str) -> Size? {
  claim if result is some(at) {
    at < @lines.size and match_key(@lines[at].label) == match_key(label)
  }

  try @positions.get(match_key(label))
}

fn RunningOrder.with_lines_of(self, performance: Performance) -> RunningOrder {
  // New lines are collected under the known line that they go in front of, or else at the end.
  var additions = List.filled(@lines.size + 1, List<Line>())
  var opening = List<Line>(), first_known: Size? = none, last_known: Size? = none
  for timing in performance.timings {
    if @find(timing.line.label) is some(known) {
      first_known = first_known else known
      last_known = known
    } else if last_known is some(known) {
      additions[known + 1].push(timing.line)
    } else {
      opening.push(timing.line)
    }
  }

  additions[first_known else @lines.size].extend(opening)

  var lines = List<Line>()
  for position, line in @lines {
    lines.extend(additions[position])
    lines.push(line)
  }

  lines.extend(additions[@lines.size])

  positions = positions_of(lines)

  // It's enough for one of the sheets to have the words.
  for timing in performance.timings {
    edit line = lines[positions[match_key(timing.line.label)]]
    if line.speaker.is_empty() { line.speaker = timing.line.speaker }
    if line.text.is_empty() { line.text = timing.line.text }
  }

  RunningOrder { lines, positions }
}

fn positions_of(lines: [Line]) -> Map<Text, Size> {
  var positions = Map<Text, Size>()
  for position, line in lines { positions[match_key(line.label)] = position }
  positions
}

// Returns the positions of a performance's lines, in the order that they were spoken.
pub fn RunningOrder.spoken_order(self, performance: Performance) -> List<Size> {
  claim @is_order_of(result, performance)

  performance.timings.map(
    timing => @find(timing.line.label) else panic("the running order has every line")
  )
}

// Whether `order` has the position of each of a performance's lines, and none of them twice.
pub spec fn RunningOrder.is_order_of(self, order: [Size], performance: Performance) -> Bool {
  order.size == performance.timings.size
    and every at, line in order {
      line < @lines.size and @find(performance.timings[at].line.label) == line
    }
    and every j in 0..order.size {
      every i in 0..j { order[i] != order[j] }
    }
}
