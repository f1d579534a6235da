// A Show's gaps leave time for just as many words as the timings that they came from.
part of timed

proof fn neighbors_are_the_pause(show: Show, pause: Pause, night: Int, at: Int) {
  require show.pauses.has(pause),
    0 <= night < show.spoken.size,
    0 <= at < show.spoken[night].size - 1
  claim pause.next < show.running_order.lines.size
  claim are_neighbors(
    show.performances[night].timings,
    at,
    show.running_order.lines[pause.cue].label,
    show.running_order.lines[pause.next].label,
  ) == (show.spoken[night][at] == pause.cue and show.spoken[night][at + 1] == pause.next)

  // Some night had each of the pause's lines, so its label finds that line and no other.
  prove show.running_order.find(show.running_order.lines[pause.cue].label) == pause.cue
  prove show.running_order.find(show.running_order.lines[pause.next].label) == pause.next
}

proof fn gap_is_the_time(words: Int, show: Show, pause: Pause, rate: Int, night: Int, at: Int) {
  require show.pauses.has(pause), words > 0, rate > 0
  require 0 <= night < show.spoken.size, 0 <= at < show.spoken[night].size - 1
  require show.spoken[night][at] == pause.cue
  claim pause.gaps[night] is some(heard)
    and heard.next == show.spoken[night][at + 1]
    and has_time(show.performances[night].timings, at, words, rate)
      == can_say(words, heard.length, rate)
}

spec fn night_agrees(words: Int, show: Show, pause: Pause, rate: Int, night: Int) -> Bool {
  played = show.performances.get(night) else return false
  cue = show.running_order.lines.get(pause.cue) else return false
  next = show.running_order.lines.get(pause.next) else return false
  if pause.gaps.get(night) is some(some(heard)) and heard.next == pause.next {
    came(played, cue, next)
      and leaves_time(played, cue, next, words, rate) == can_say(words, heard.length, rate)
  } else {
    not came(played, cue, next) and leaves_time(played, cue, next, words, rate)
  }
}

proof fn each_night_agrees(words: Int, show: Show, pause: Pause, rate: Int, night: Int) {
  require show.pauses.has(pause), words > 0, rate > 0, 0 <= night < show.spoken.size
  claim night_agrees(words, show, pause, rate, night)

  order = show.spoken[night]
  prove pause.next < show.running_order.lines.size
  prove every at in 0..order.size - 1 {
    are_neighbors(
      show.performances[night].timings,
      at,
      show.running_order.lines[pause.cue].label,
      show.running_order.lines[pause.next].label,
    ) == (order[at] == pause.cue and order[at + 1] == pause.next)
  } by {
    neighbors_are_the_pause(show, pause, night, at)
  }

  if order[..max(order.size - 1, 0)].find_where(line => line == pause.cue) is some(at) {
    gap_is_the_time(words, show, pause, rate, night, at)
  }
}

pub proof fn gaps_agree(words: Int, show: Show, pause: Pause, rate: Int) {
  require show.pauses.has(pause), words > 0, rate > 0
  claim fits_every_night(words, show, pause, rate) == fit.fits_every_night(words, pause, rate)
  claim fits_as_recorded(words, show, pause, rate) == fit.fits_as_recorded(words, pause, rate)

  prove every night in 0..pause.gaps.size { night_agrees(words, show, pause, rate, night) } by {
    each_night_agrees(words, show, pause, rate, night)
  }
}

pub proof fn verdicts_agree(
  verdict: Verdict,
  words: Int,
  ahead: Int,
  show: Show,
  pause: Pause,
  rate: Int,
) {
  require show.pauses.has(pause), words > 0, ahead >= 0, rate > 0
  require fit.is_right(verdict, words, ahead, pause, rate)
  claim is_right(verdict, words, ahead, show, pause, rate)

  gaps_agree(ahead + words, show, pause, rate)
  if verdict is :overrun(cut) {
    gaps_agree(ahead + words - cut + 1, show, pause, rate)
    if cut < words { gaps_agree(ahead + words - cut, show, pause, rate) }
  }
}

// A safe description, or one that's been moved, fits every night. So the wait that she's told of is
// neither too short nor too long for it.
pub proof fn waiting_is_enough(words: Int, show: Show, pause: Pause, rate: Int, night: Int) {
  require show.pauses.has(pause), words > 0, rate > 0, 0 <= night < show.spoken.size
  require fits_every_night(words, show, pause, rate)
  claim is_heard_alone(
    words,
    show.performances[night].timings,
    show.spoken[night],
    pause.cue,
    pause.awaited(),
    rate,
  )

  gaps_agree(words, show, pause, rate)
  timings = show.performances[night].timings
  order = show.spoken[night]
  if pause.gaps[night] is some(heard)
      and order[..max(order.size - 1, 0)].find_where(line => line == pause.cue) is some(at) {
    named = pause.awaited()

    // The line that ends last is the cue or a named one, and it's under way until the pause starts.
    last = order.find(heard.last) else 0
    prove last <= at and order[last] == heard.last and timings[last].end == heard.start
    prove last == at or named.has(order[last])
    prove timings[last].start <= timings[at].start <= timings[at].end

    // By then her wait is over, and the next line leaves her time.
    prove has_waited(timings, order, at, named, heard.start)
    prove can_say(words, timings[at + 1].start - heard.start, rate)
    prove every line in timings {
      line.end <= heard.start or can_say(words, line.start - heard.start, rate)
    }
  }
}
