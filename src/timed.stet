// What a verdict promises, in terms of the timing sheets alone: their labels, starts and ends.
// Nothing here runs. The lemmas in its part show that judging by a Show's pauses keeps the promise.
part proofs/timed

import ./fit { Verdict, can_say }
import ./pause { Pause }
import ./performance { Line, Performance, Timing }
import ./sheet { match_key }
import ./show { Show }

// Whether `cue` is the line at that position, and `next` is the first to start after it.
pub spec fn are_neighbors(timings: [Timing], at: Int, cue: Str, next: Str) -> Bool {
  0 <= at < timings.size - 1
    and match_key(timings[at].line.label) == match_key(cue)
    and match_key(timings[at + 1].line.label) == match_key(next)
}

// Whether the words can be said after every line up to `at` has ended, and before any other starts.
pub spec fn has_time(timings: [Timing], at: Int, words: Int, rate: Int) -> Bool {
  0 <= at < timings.size and every i in 0..at + 1 {
    every j in at + 1..timings.size { can_say(words, timings[j].start - timings[i].end, rate) }
  }
}

// Whether a performance had two lines as neighbors.
pub spec fn came(played: Performance, cue: Line, next: Line) -> Bool {
  any at in 0..played.timings.size - 1 { are_neighbors(played.timings, at, cue.label, next.label) }
}

// Whether it left time for the words between them, if it did.
pub spec fn leaves_time(played: Performance, cue: Line, next: Line, words: Int, rate: Int) -> Bool {
  every at in 0..played.timings.size - 1 {
    if are_neighbors(played.timings, at, cue.label, next.label) {
      has_time(played.timings, at, words, rate)
    }
  }
}

pub spec fn fits_as_recorded(words: Int, show: Show, pause: Pause, rate: Int) -> Bool {
  cue = show.running_order.lines.get(pause.cue) else return false
  next = show.running_order.lines.get(pause.next) else return false
  every played in show.performances { leaves_time(played, cue, next, words, rate) }
}

pub spec fn fits_every_night(words: Int, show: Show, pause: Pause, rate: Int) -> Bool {
  cue = show.running_order.lines.get(pause.cue) else return false
  next = show.running_order.lines.get(pause.next) else return false
  every played in show.performances {
    came(played, cue, next) and leaves_time(played, cue, next, words, rate)
  }
}

// The description has `words` words, and waits for `ahead` others in the same pause.
pub spec fn is_right(
  verdict: Verdict,
  words: Int,
  ahead: Int,
  show: Show,
  pause: Pause,
  rate: Int,
) -> Bool {
  total = ahead + words
  match verdict {
    :safe => fits_every_night(total, show, pause, rate)

    :overrun(cut) => 1 <= cut <= words
      and not fits_as_recorded(total, show, pause, rate)
      and (cut == words or fits_as_recorded(total - cut, show, pause, rate))
      and not fits_as_recorded(total - cut + 1, show, pause, rate)

    :unsure =>
      fits_as_recorded(total, show, pause, rate) and not fits_every_night(total, show, pause, rate)
  }
}

// Whether the cue at `at` has ended by `now`, and none of the `named` lines is under way then.
spec fn has_waited(timings: [Timing], order: [Size], at: Int, named: [Size], now: Int) -> Bool {
  0 <= at < timings.size and timings[at].end <= now and every i, timing in timings {
    if order.get(i) is some(line) and named.has(line) { not (timing.start <= now < timing.end) }
  }
}

// Whether the words meet no line, if she starts as soon as she has waited for that.
pub spec fn is_heard_alone(
  words: Int,
  timings: [Timing],
  order: [Size],
  cue: Int,
  named: [Size],
  rate: Int,
) -> Bool {
  any at in 0..order.size {
    order[at] == cue and any now: Int {
      has_waited(timings, order, at, named, now)
        and every sooner in 0..now { not has_waited(timings, order, at, named, sooner) }
        and every line in timings { line.end <= now or can_say(words, line.start - now, rate) }
    }
  }
}
