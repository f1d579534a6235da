// Which lines must come before which, by what the performances had. One line leads to another if
// some night had it earlier, or through a chain of such steps. It must precede the other unless
// that one leads back.
import graph

// The lines are numbered from 0, and `nights` has those of each performance as they were spoken.
// Takes, each time, the lowest line that no remaining line must precede.
pub fn ordered(line_count: Size, nights: [List<Size>]) -> List<Size> {
  var followers = List.filled(line_count, List<Int>())
  for night in nights {
    for at in 1..night.size { followers[night[at - 1]].push(night[at]) }
  }

  // A knot is all the lines that lead to each other. Most have just one.
  knots = graph.Graph.of_lists(followers).strongly_connected_components()
  knot_of = knots.labels

  // A knot's lines are ready once every line in the knots that lead straight to it has been taken.
  var untaken = List.filled(knots.count, 0), waits = List.filled(knots.count, 0)
  var later_knots = List.filled(knots.count, List<u32>())
  for line, knot in knot_of {
    untaken[knot] += 1
    for follower in followers[line] {
      if knot_of[follower] != knot {
        later_knots[knot].push(knot_of[follower])
        waits[knot_of[follower]] += 1
      }
    }
  }

  var ready = Heap<Size>(), order = List<Size>()
  for line, knot in knot_of {
    if waits[knot] == 0 { ready.push(line, (a, b) => a < b) }
  }

  while ready.pop((a, b) => a < b) is some(line) {
    order.push(line)
    untaken[knot_of[line]] -= 1
    if untaken[knot_of[line]] > 0 { continue }
    for knot in later_knots[knot_of[line]] {
      waits[knot] -= 1
      if waits[knot] > 0 { continue }
      for member in knots.members(knot) { ready.push(member, (a, b) => a < b) }
    }
  }

  order
}
