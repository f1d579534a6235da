// Who speaks each line. If two sheets disagree, their labels may not mean the same lines.
import ./performance { Line, Performance, label_key }

// Whether no label has one speaker in one performance, and another in another.
pub spec fn are_agreed(performances: [Performance]) -> Bool {
  every night, played in performances {
    every earlier in 0..night {
      every one in performances[earlier].timings {
        every other in played.timings { not disagree(one.line, other.line) }
      }
    }
  }
}

// A blank matches any speaker.
spec fn disagree(one: Line, other: Line) -> Bool {
  label_key(one.label) == label_key(other.label)
    and not one.speaker.is_empty()
    and not other.speaker.is_empty()
    and label_key(one.speaker) != label_key(other.speaker)
}
