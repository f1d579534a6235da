// Nearby pauses with room for the descriptions that aren't safe where they are.
//
// The describer may take any of the suggestions and leave the rest. So a description that has one
// counts as being in both pauses, and no suggestion relies on another.
import ./clock { Millis }
import ./fit { Rate }
import ./pause { Pause }
import ./review { Finding }

// The findings have to be in running order. Earlier descriptions choose first, from the pauses
// that are `steady`. A description may only leave a pause that's `settled`.
pub fn suggest(
  edit findings: List<Finding>,
  pauses: [Pause],
  steady: [Bool],
  settled: [Bool],
  rate: Rate,
  reach: Millis,
) {
  proved require every found in findings { found.move is none and found.draft.pause < pauses.size }
  proved require stay_in_order(findings)
  proved require steady.size == pauses.size and settled.size == pauses.size

  claim findings.size == (old findings).size
  claim every i, found in findings { found == Finding { ..(old findings)[i], move: found.move } }
  claim stay_in_order(findings)
  claim every found in findings { is_allowed(found, findings, pauses, rate, reach) }
  claim every found in findings {
    if found.move is some(target) {
      steady.get(target) == true and settled.get(found.draft.pause) == true
    }
  }

  // No move is missed, and each is the nearest.
  claim every at, found in findings {
    if found.verdict is not :safe and settled[found.draft.pause] {
      every target in 0..pauses.size {
        if steady[target] and is_open(target, at, findings, pauses, rate, reach) {
          is_as_near(found, target, pauses)
        }
      }
    }
  }

  var used = List<Int>.filled(pauses.size, 0)
  for at, found in findings {
    invariant every pause, words in used { words == most_words_in(findings[..at], pause) }

    used[found.draft.pause] += found.draft.words
  }

  for at in 0..findings.size {
    invariant every pause, words in used { words == most_words_in(findings, pause) }

    // Pauses only fill up, so one that's still open to an earlier description was open when it
    // chose.
    invariant every i in 0..at {
      if findings[i].verdict is not :safe and settled[findings[i].draft.pause] {
        every target in first_place(findings, i)..pauses.size {
          if steady[target]
              and target != findings[i].draft.pause
              and target <= (findings[i].draft.latest else target)
              and (i + 1 == findings.size or target <= findings[i + 1].draft.pause)
              and apart(pauses[findings[i].draft.pause], pauses[target]) <= reach
              and fit.fits_every_night(
                used[target] + findings[i].draft.words,
                pauses[target],
                rate,
              ) {
            is_as_near(findings[i], target, pauses)
          }
        }
      }
    }

    draft = findings[at].draft
    if findings[at].verdict is :safe or not settled[draft.pause] { continue }
    first = if at == 0 { draft.earliest } else { max(draft.earliest, last_place(findings[at - 1])) }
    next = if at + 1 == findings.size { pauses.size - 1 } else { findings[at + 1].draft.pause }
    last = min(draft.latest else next, next)

    var open = List<Size>()
    for target in first..last + 1 {
      invariant every each in open {
        first <= each <= last
          and each != draft.pause
          and fit.fits_every_night(used[each] + draft.words, pauses[each], rate)
      }

      invariant every each in first..target {
        if each != draft.pause
            and steady[each]
            and fit.fits_every_night(used[each] + draft.words, pauses[each], rate) {
          open.has(each)
        }
      }

      if target == draft.pause or not steady[target] { continue }
      if has_room(pauses[target], used[target] + draft.words, rate) { open.push(target) }
    }

    target = nearest(pauses, draft.pause, open, reach) else continue
    used[target] += draft.words
    findings[at].move = target
  }
}

// In a tie, this picks the earlier pause.
fn nearest(pauses: [Pause], from: Size, open: [Size], reach: Millis) -> Size? {
  claim if result is some(target) {
    open.has(target) and apart(pauses[from], pauses[target]) <= reach
  }

  claim every each in open {
    if apart(pauses[from], pauses[each]) <= reach {
      result is some(target)
        and apart(pauses[from], pauses[target]) <= apart(pauses[from], pauses[each])
    }
  }

  target = try open.min_by(each => distance(pauses[from], pauses[each]))
  if distance(pauses[from], pauses[target]) <= reach { target } else { none }
}

fn has_room(pause: Pause, words: Int, rate: Rate) -> Bool {
  claim result == fit.fits_every_night(words, pause, rate)

  pause.is_dependable() and words <= fit.words_within(pause.shortest, rate)
}

fn distance(from: Pause, to: Pause) -> Int {
  claim result == apart(from, to)

  var most = 0
  for night, gap in from.gaps {
    if gap is some(here) and to.gaps[night] is some(there) {
      most = max(most, (there.start - here.start).abs())
    }
  }

  most
}

fn last_place(found: Finding) -> Size { max(found.draft.pause, found.move else found.draft.pause) }

// Of any two descriptions, the first is no later than the second, whether neither, one or both
// move.
pub spec fn stay_in_order(findings: [Finding]) -> Bool {
  every j in 0..findings.size {
    every i in 0..j { never_passes(findings[i], findings[j]) }
  }
}

pub spec fn never_passes(first: Finding, second: Finding) -> Bool {
  first_moved = first.move else first.draft.pause
  second_moved = second.move else second.draft.pause
  first.draft.pause <= second.draft.pause
    and first_moved <= second.draft.pause
    and first.draft.pause <= second_moved
    and first_moved <= second_moved
}

// The most time that any performance put between the starts of two pauses.
pub spec fn apart(from: Pause, to: Pause) -> Int { apart_on_first(from.gaps.size, from, to) }

pub spec fn apart_on_first(nights: Int, from: Pause, to: Pause) -> Int {
  claim result >= 0
  claim every night in 0..nights {
    if from.gaps.get(night) is some(some(here)) and to.gaps.get(night) is some(some(there)) {
      -result <= there.start - here.start <= result
    }
  }

  if nights <= 0 { return 0 }
  before = apart_on_first(nights - 1, from, to)
  some(some(here)) = from.gaps.get(nights - 1) else return before
  some(some(there)) = to.gaps.get(nights - 1) else return before
  max(before, max(there.start - here.start, here.start - there.start))
}

// A move is for a description that isn't safe, and goes to another pause within reach that has
// room.
pub spec fn is_allowed(
  found: Finding,
  findings: [Finding],
  pauses: [Pause],
  rate: Int,
  reach: Int,
) -> Bool {
  target = found.move else return true
  found.verdict is not :safe
    and target != found.draft.pause
    and found.draft.pause < pauses.size
    and found.draft.earliest <= target < pauses.size
    and target <= (found.draft.latest else target)
    and apart(pauses[found.draft.pause], pauses[target]) <= reach
    and fit.fits_every_night(most_words_in(findings, target), pauses[target], rate)
}

// Whether a pause could be suggested for the description at `at`, leaving all the other suggestions
// as they are.
pub spec fn is_open(
  target: Size,
  at: Int,
  findings: [Finding],
  pauses: [Pause],
  rate: Int,
  reach: Int,
) -> Bool {
  found = findings.get(at) else return false
  own = pauses.get(found.draft.pause) else return false
  moved = Finding { ..found, move: target }
  target != found.draft.pause
    and found.draft.earliest <= target < pauses.size
    and target <= (found.draft.latest else target)
    and apart(own, pauses[target]) <= reach
    and fit.fits_every_night(
      most_words_in(findings, target) + found.draft.words,
      pauses[target],
      rate,
    )
    and every i in 0..at { never_passes(findings[i], moved) }
    and every j in at + 1..findings.size { never_passes(moved, findings[j]) }
}

// Whether a description has a move, and one that's no further away than `other`.
pub spec fn is_as_near(found: Finding, other: Int, pauses: [Pause]) -> Bool {
  found.move is some(target)
    and pauses.get(found.draft.pause) is some(own)
    and pauses.get(target) is some(chosen)
    and pauses.get(other) is some(rival)
    and apart(own, chosen) <= apart(own, rival)
}

spec fn first_place(findings: [Finding], at: Int) -> Int {
  earliest = findings.get(at)?.draft.earliest else 0
  before = findings.get(at - 1) else return earliest
  max(earliest, max(before.draft.pause, before.move else 0))
}

// The words in a pause if everything that's suggested for it comes, and nothing leaves.
pub spec fn most_words_in(findings: [Finding], pause: Int) -> Int {
  findings.sum(found => {
    if found.draft.pause == pause or found.move == pause { found.draft.words } else { 0 }
  })
}
