// A show's pauses, matched across its performances by the lines on either side.
part sides

import ./pause { Gap, Pause }
import ./performance { Line, Performance, Timing }
import ./running_order { RunningOrder }

// `spoken` has each performance's lines, in the order that it had them. The performances themselves
// are only kept for the claims.
pub type Show {
  pub readonly performances: ProofOnly<List<Performance>>,
  pub readonly performance_names: List<Text>,
  pub readonly running_order: RunningOrder,
  pub readonly spoken: List<List<Size>>,
  pub readonly pauses: List<Pause>,
}
  claim @spoken.size == @performances.size
  claim every night, order in @spoken { @running_order.is_order_of(order, @performances[night]) }

  // The pauses are in running order, and there's one after each line that another ever followed.
  claim every j in 0..@pauses.size {
    every i in 0..j { @pauses[i].cue < @pauses[j].cue }
  }
  claim every order in @spoken {
    every at in 0..order.size - 1 {
      any pause in @pauses { pause.cue == order[at] }
    }
  }

  // A pause has what really followed its cue in each performance.
  claim every pause in @pauses {
    pause.cue < @running_order.lines.size and pause.gaps.size == @spoken.size
  }
  claim every pause in @pauses {
    every night, gap in pause.gaps {
      is_gap_after(pause.cue, gap, @spoken[night], @performances[night].timings)
    }
  }

pub spec fn is_gap_after(cue: Int, gap: Gap?, order: [Size], timings: [Timing]) -> Bool {
  heard = gap else return every at in 0..order.size - 1 { order[at] != cue }
  any at in 0..order.size - 1 {
    order[at] == cue
      and order[at + 1] == heard.next
      and performance.is_silence_after(timings, at, heard.start, heard.length)
      and any last in 0..at + 1 {
        order[last] == heard.last and performance.ends_last(timings, at, last)
      }
  }
}

pub fn Show.of(performances: [Performance]) -> Show {
  claim result.performances == performances

  running_order = RunningOrder.of(performances)
  spoken = performances.map(played => running_order.spoken_order(played))
  no_gaps = List<Gap?>.filled(performances.size, none)
  var gaps = List.filled(running_order.lines.size, no_gaps)
  for night, played in performances {
    invariant gaps.size == running_order.lines.size
      and every row in gaps { row.size == performances.size }
    invariant every cue, row in gaps {
      every n in 0..night {
        is_gap_after(cue, row[n], spoken[n], performances[n].timings)
      }
    }

    invariant every row in gaps {
      every n in night..row.size { row[n] is none }
    }

    order = spoken[night]
    spec before = gaps
    for at, silence in performance.silences(played.timings) {
      invariant every cue, row in gaps {
        every n in 0..row.size { n == night or row[n] == before[cue][n] }
      }

      invariant every i in 0..at { gaps[order[i]][night] is not none }
      invariant every cue, row in gaps {
        row[night] is none or is_gap_after(cue, row[night], order, played.timings)
      }

      gap = Gap {
        last: order[silence.last],
        next: order[at + 1],
        start: silence.start,
        length: silence.length,
      }

      gaps[order[at]][night] = gap
    }
  }

  var pauses = List<Pause>()
  for cue in 0..gaps.size {
    invariant every line in 0..cue {
      gaps[line].all(gap => gap is none) or any pause in pauses { pause.cue == line }
    }

    if Pause.after(cue, gaps[cue]) is some(found) { pauses.push(found) }
  }

  prove every night, order in spoken {
    every at in 0..order.size - 1 {
      any pause in pauses { pause.cue == order[at] }
    }
  } by {
    prove gaps[order[at]][night] is not none
  }

  Show {
    performances: proof_only(performances),
    performance_names: performances.map(played => played.name),
    running_order,
    spoken,
    pauses,
  }
}

pub fn Show.line(self, position: Size) -> read Line { @running_order.lines[position] }

// Returns the position in `pauses` of the one that follows a line.
pub fn Show.pause_after(self, line: Size) -> Size? {
  claim if result is some(at) { at < @pauses.size and @pauses[at].cue == line }
  claim (result is none) == @pauses.all(pause => pause.cue != line)

  at = @pauses.partition_point(pause => pause.cue < line)
  if @pauses.get(at)?.cue == line { at } else { none }
}
