// Leaving out the lines that don't matter keeps the others in their order.
part of script

proof fn filter_keeps_order(order: [Size], matters: [Bool], first: Size, second: Size) {
  require every line in order { line < matters.size }
  claim comes_before(order.filter(line => matters[line]), first, second)
    == (comes_before(order, first, second) and matters[first] and matters[second])

  if order.last() is some(last) {
    rest = order[..order.size - 1]
    kept = rest.filter(line => matters[line])
    filter_keeps_order(rest, matters, first, second)
    prove kept.has(first) == (rest.has(first) and matters[first])
    prove order == rest + [last]
    one_more(rest, last, first, second)
    one_more(kept, last, first, second)
    prove order.filter(line => matters[line]) == if matters[last] { kept + [last] } else { kept }
  }
}

proof fn one_more(order: [Size], last: Size, first: Size, second: Size) {
  claim comes_before(order + [last], first, second)
    == (comes_before(order, first, second) or (last == second and order.has(first)))
}
