// One pause between two lines, as each of the performances had it.
import ./clock { Millis }

// The silence after a line in one performance, and the line that broke it. It starts as the line
// `last` ends, which is the cue unless an earlier line outlasted it.
pub data Gap { last: Size, next: Size, start: Millis, length: Millis }

// `cue` and `next` are positions in the running order. There's an entry in `gaps` for each
// performance, which is none if it lacked the cue or ended on it. Only a gap that `next` broke is a
// recording of this pause.
pub type Pause {
  pub readonly cue: Size,
  pub readonly next: Size,
  pub readonly gaps: List<Gap?>,
  pub readonly shortest: Millis,
  pub readonly typical: Millis,
  pub readonly longest: Millis,
}
  claim @shortest <= @typical <= @longest
  claim every gap in @gaps {
    if gap is some(heard) and heard.next == @next { @shortest <= heard.length <= @longest }
  }
  claim any gap in @gaps {
    gap is some(heard) and heard.next == @next and heard.length == @shortest
  }
  claim any gap in @gaps {
    gap is some(heard) and heard.next == @next and heard.length == @longest
  }

// Returns the pause that follows a cue, or none if no line ever followed it.
pub fn Pause.after(cue: Size, gaps: [Gap?]) -> Pause? {
  claim (result is none) == gaps.all(gap => gap is none)
  claim if result is some(found) { found.cue == cue and found.gaps == gaps }

  next = try usual_next_line(gaps)
  lengths = lengths_before(next, gaps)
  shortest = lengths.min() else panic("that line came next at least once")
  longest = lengths.max() else panic("that line came next at least once")
  Pause { cue, next, gaps, shortest, typical: median(lengths), longest }
}

// Picks the line that came next most often, and in a tie, the one that left the least time.
fn usual_next_line(gaps: [Gap?]) -> Size? {
  heard = gaps.filter_map(gap => gap)
  usual = try heard.min_by(gap => (-heard.count(other => other.next == gap.next), gap.length))
  usual.next
}

fn lengths_before(next: Size, gaps: [Gap?]) -> List<Millis> {
  gaps.filter_map(gap => if gap is some(heard) and heard.next == next {
    heard.length
  } else {
    none
  })
}

fn median(lengths: [Millis]) -> Millis {
  require lengths.size > 0

  ordered = lengths.sorted()
  (ordered[(ordered.size - 1) / 2] + ordered[ordered.size / 2]) / 2
}

// Returns the pause's length in each performance that had it.
pub fn Pause.lengths(self) -> List<Millis> { lengths_before(@next, @gaps) }

// Returns the lines besides the cue that were the last to end in some recording, in running order.
pub fn Pause.awaited(self) -> List<Size> {
  claim every line: Size {
    result.has(line)
      == (line != @cue and any gap in @gaps {
        gap is some(heard) and heard.next == @next and heard.last == line
      })
  }

  claim every i in 1..result.size { result[i - 1] < result[i] }

  var lines = List<Size>()
  for gap in @gaps {
    invariant every j in 0..lines.size {
      every i in 0..j { lines[i] != lines[j] }
    }

    if gap is some(heard) and heard.next == @next and heard.last != @cue {
      lines.push_unique(heard.last)
    }
  }

  lines.sorted()
}

// A pause is dependable if its two lines were neighbors in every performance.
pub fn Pause.is_dependable(self) -> Bool {
  @gaps.all(gap => gap is some(heard) and heard.next == @next)
}
