// Who speaks each line. If two sheets disagree, their labels may not mean the same lines.
import ./performance { Line, Performance }
import ./sheet { match_key }

// A speaker, and the position of the performance that named them.
pub data Credit { night: Size, speaker: Text }

// A row that gives its label another speaker than an earlier performance does.
pub data Clash { file_line: Int, label: Text, here: Credit, earlier: Credit }

// Returns the first such row, in the first performance that has one.
pub fn first_clash(performances: [Performance]) -> Clash? {
  claim (result is none) == are_agreed(performances)

  // Each label's key has the first speaker that it was given.
  var credits = Map<Text, Credit>()
  for night, played in performances {
    invariant are_given(credits, performances)
    invariant every n in 0..night {
      every timing in performances[n].timings { is_credited(timing.line, credits) }
    }

    var first: Clash? = none
    for at, timing in played.timings {
      invariant are_given(credits, performances)
      invariant every n in 0..night {
        every each in performances[n].timings { is_credited(each.line, credits) }
      }

      invariant if first is none {
        every i in 0..at { is_credited(played.timings[i].line, credits) }
      } else {
        not are_agreed(performances)
      }

      line = timing.line
      if line.speaker.is_empty() { continue }
      here = Credit { night, speaker: line.speaker }
      earlier = credits.get_or_insert(match_key(line.label), here)
      if match_key(earlier.speaker) == match_key(line.speaker) { continue }

      // The timings are in the order that they start, which may not be the sheet's.
      if first is some(found) and found.file_line < timing.file_line { continue }
      first = Clash { file_line: timing.file_line, label: line.label, here, earlier }
    }

    if first is not none { return first }
  }

  none
}

// Whether no label has one speaker in one performance, and another in another.
pub spec fn are_agreed(performances: [Performance]) -> Bool {
  every first in performances {
    every second in performances {
      every one in first.timings {
        every other in second.timings { not disagree(one.line, other.line) }
      }
    }
  }
}

// A blank matches any speaker.
spec fn disagree(one: Line, other: Line) -> Bool {
  match_key(one.label) == match_key(other.label)
    and not one.speaker.is_empty()
    and not other.speaker.is_empty()
    and match_key(one.speaker) != match_key(other.speaker)
}

// Whether a line has no speaker, or the one that's credited with its label.
spec fn is_credited(line: Line, credits: Map<Text, Credit>) -> Bool {
  line.speaker.is_empty()
    or (credits.get(match_key(line.label)) is some(credit)
      and match_key(credit.speaker) == match_key(line.speaker))
}

// Whether each credit is for a line in its own performance.
spec fn are_given(credits: Map<Text, Credit>, performances: [Performance]) -> Bool {
  every key, credit in credits {
    not credit.speaker.is_empty()
      and credit.night < performances.size
      and any timing in performances[credit.night].timings {
        match_key(timing.line.label) == key and timing.line.speaker == credit.speaker
      }
  }
}
