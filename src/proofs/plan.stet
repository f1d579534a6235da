// Moves from settled pauses to steady ones keep their order on every night.
part of plan

// Whether a finding's cues were among those given, and any move of it is from a settled pause to a
// steady one.
spec fn moves_steadily(found: Finding, show: Show, drafted: [Size], named: [Size]) -> Bool {
  own = found.draft.pause
  own < show.pauses.size
    and drafted.has(own)
    and named.has(own)
    and if found.move is some(target) {
      show.is_steady(target, named) and show.is_settled(own, drafted)
    } else {
      true
    }
}

proof fn never_reversed(
  first: Finding,
  second: Finding,
  show: Show,
  drafted: [Size],
  named: [Size],
) {
  require moves.never_passes(first, second)
  require moves_steadily(first, show, drafted, named), moves_steadily(second, show, drafted, named)
  claim are_never_reversed(first, second, show)
}
