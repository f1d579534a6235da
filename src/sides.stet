// Which pauses changed sides. Two lines, or the pauses after them, changed sides if some
// performance had them the other way round from the running order.
part of show

// Says of each pause whether a description could be moved there and stay in order on every night.
// It has to be dependable, and never to have changed sides with another dependable pause or a
// `named` one. Changing sides with any other line, such as an ad lib, makes no difference.
pub fn Show.steady_pauses(self, named: [Size]) -> List<Bool> {
  claim result.size == @pauses.size
  claim every at, is_steady in result { is_steady == @is_steady(at, named) }

  var matters = @pauses.map(pause => pause.is_dependable())
  for done, at in named {
    invariant every i, pause in @pauses {
      matters[i] == (pause.is_dependable() or named[..done].has(i))
    }

    matters[at] = true
  }

  unchanged = @never_changed_sides(matters)
  List.filled_by(@pauses.size, at => @pauses[at].is_dependable() and unchanged[at])
}

// Says of each pause whether it's one of the `drafted` ones, and never changed sides with another.
// If two of them did on some night, then moving a description out of either would reverse the two
// that night, and the running order may only be a guess at which way is right.
pub fn Show.settled_pauses(self, drafted: [Size]) -> List<Bool> {
  claim result.size == @pauses.size
  claim every at, is_settled in result { is_settled == @is_settled(at, drafted) }

  var matters = List.filled(@pauses.size, false)
  for done, at in drafted {
    invariant every i, does_matter in matters { does_matter == drafted[..done].has(i) }

    matters[at] = true
  }

  @never_changed_sides(matters)
}

// Says of each pause whether it's among those that matter, and never changed sides with another.
fn Show.never_changed_sides(self, matters: [Bool]) -> List<Bool> {
  require matters.size == @pauses.size
  claim result.size == @pauses.size
  claim every at, is_unchanged in result {
    is_unchanged
      == (matters[at] and every other, does_matter in matters {
        not does_matter or not @changed_sides(at, other)
      })
  }

  var cue_matters = List.filled(@running_order.lines.size, false)
  for at, pause in @pauses {
    invariant every i in 0..at { cue_matters[@pauses[i].cue] == matters[i] }
    invariant every line, does_matter in cue_matters {
      if does_matter {
        any i in 0..at { @pauses[i].cue == line }
      }
    }

    cue_matters[pause.cue] = matters[at]
  }

  var changed = Set<Size>()
  for night, order in @spoken {
    invariant every line: Size {
      changed.has(line) == any n in 0..night { line_changed_sides(@spoken[n], line, cue_matters) }
    }

    changed.extend(lines_that_changed_sides(order, cue_matters))
  }

  List.filled_by(@pauses.size, at => matters[at] and not changed.has(@pauses[at].cue))
}

// Whether the pause at `first` came before the one at `second` in some performance.
pub spec fn Show.ever_before(self, first: Int, second: Int) -> Bool {
  one = @pauses.get(first) else return false
  other = @pauses.get(second) else return false
  any order in @spoken { comes_before(order, one.cue, other.cue) }
}

pub spec fn Show.changed_sides(self, one: Int, other: Int) -> Bool {
  @ever_before(max(one, other), min(one, other))
}

pub spec fn Show.is_steady(self, at: Int, named: [Size]) -> Bool {
  @pauses.get(at) is some(own) and own.is_dependable() and every other, pause in @pauses {
    if pause.is_dependable() or named.has(other) { not @changed_sides(at, other) }
  }
}

pub spec fn Show.is_settled(self, at: Int, drafted: [Size]) -> Bool {
  any own in drafted { own == at } and every other in drafted { not @changed_sides(at, other) }
}

// Returns the lines that matter and that, in one performance, changed sides with another that does.
fn lines_that_changed_sides(order: [Size], matters: [Bool]) -> List<Size> {
  proved require every line in order { line < matters.size }
  proved require every j in 0..order.size {
    every i in 0..j { order[i] != order[j] }
  }

  claim every line: Size { result.has(line) == line_changed_sides(order, line, matters) }

  cues = order.filter(line => matters[line])
  var found = List<Size>()
  for at, has_changed in changed_sides_with_any(cues) {
    invariant every line: Size {
      found.has(line) == any i in 0..at {
        cues[i] == line and not (follows_earlier(cues, i) and precedes_later(cues, i))
      }
    }

    if has_changed { found.push(cues[at]) }
  }

  // Leaving out the lines that don't matter keeps the others in their order.
  prove every a: Size {
    every b: Size {
      comes_before(cues, a, b) == (comes_before(order, a, b) and matters[a] and matters[b])
    }
  }

  found
}

// Whether that's true of one line.
spec fn line_changed_sides(order: [Size], line: Int, matters: [Bool]) -> Bool {
  matters.get(line) == true and any other, does_matter in matters {
    does_matter and comes_before(order, max(line, other), min(line, other))
  }
}

// Whether a night had both of two lines, and in that order.
spec fn comes_before(order: [Size], first: Int, second: Int) -> Bool {
  any j in 0..order.size {
    order[j] == second and any i in 0..j { order[i] == first }
  }
}

// Says of each line that was spoken whether it changed sides with any of the others.
fn changed_sides_with_any(spoken: [Size]) -> List<Bool> {
  claim result.size == spoken.size
  claim every i in 0..spoken.size {
    result[i] == not (follows_earlier(spoken, i) and precedes_later(spoken, i))
  }

  var changed = List.filled(spoken.size, false), highest = -1, lowest = Int.max_value()
  for at, line in spoken {
    invariant every i in 0..at { spoken[i] <= highest }
    invariant highest == -1 or any i in 0..at { spoken[i] == highest }
    invariant every i, has_changed in changed {
      has_changed == (i < at and not follows_earlier(spoken, i))
    }

    if line <= highest { changed[at] = true }
    highest = max(highest, line)
  }

  for at, line in reverse spoken {
    invariant every i in at..spoken.size { lowest <= spoken[i] }
    invariant lowest == Int.max_value() or any i in at..spoken.size { spoken[i] == lowest }

    if line >= lowest { changed[at] = true }
    lowest = min(lowest, line)
  }

  changed
}

spec fn follows_earlier(spoken: [Size], i: Int) -> Bool {
  0 <= i < spoken.size and every j in 0..i { spoken[j] < spoken[i] }
}

spec fn precedes_later(spoken: [Size], i: Int) -> Bool {
  0 <= i < spoken.size and every j in i + 1..spoken.size { spoken[i] < spoken[j] }
}
