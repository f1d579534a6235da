import random
import ./fixtures { nights }
import ./runs { Night, Played }

fn labels_in_order(outlines: [Str]) -> Text {
  RunningOrder.of(nights(outlines)).lines.map(line => line.label).join(" ")
}

test "the first performance sets the order" {
  expect labels_in_order(["a 1 b 1 c", "A 1 C 1 B"]) == "a b c"
}

test "a line that it lacks goes after the one that it followed" {
  expect labels_in_order(["a 1 d", "x 1 a 1 b 1 c 1 d 1 e"]) == "x a b c d e"
}

test "a recording that starts midway, on a line that's new, doesn't put it at the top of the play" {
  expect labels_in_order(["a 1 b 1 c 1 e 1 f", "d 1 e 1 f"]) == "a b c d e f"
  expect labels_in_order(["a 1 b 1 e", "c 1 d 1 e"]) == "a b c d e"
}

test "new lines that share a place each stay beside the line that they were played with" {
  guess = RunningOrder.first_guess(nights(["a 1 d", "c 1 d 1 a 1 b"]))
  expect guess.lines.map(line => line.label) == ["a", "b", "c", "d"]
}

test "lines that lead to each other keep their order, but all wait for what must precede them" {
  expect labels_in_order(["a 1 d", "c 1 d 1 a 1 b"]) == "c a d b"
}

test "a performance with no line in common comes last" {
  expect labels_in_order(["a 1 b", "c 1 d"]) == "a b c d"
}

// Makes up the lines of a few nights, which each leave out some of a play's. With `swaps`, a night
// may also have two lines change places.
fn patchy_nights(seed: Int, swaps: Bool) -> List<List<Text>> {
  var rng = random.new(u64(seed)), orders = List<List<Text>>()
  for _ in 0..rng.between(1, 6) {
    var order = List.filled_by(9, at => "L{at}")
    for _ in 0..rng.below(8) { _ = order.remove(rng.below(order.size)) }
    if swaps and rng.chance(0.3) { order.swap(rng.below(order.size), rng.below(order.size)) }
    orders.push(order)
  }

  orders
}

fn pieced_together(orders: [List<Text>]) -> List<Text> {
  outlines = orders.map(order => order.join(" 1 "))
  RunningOrder.of(nights(outlines.map(outline => outline[..]))).lines.map(line => line.label)
}

test "if some order agrees with every performance, the running order does" {
  for seed in 0..2000 {
    orders = patchy_nights(seed, swaps: false)
    whole = pieced_together(orders)
    for order in orders { expect whole.filter(label => order.has(label)) == order }
  }
}

test "even if none does, it's the slow model's, and agrees with the first performance" {
  for seed in 0..2000 {
    orders = patchy_nights(seed, swaps: true)
    played =
      orders.map(order => Night { lines: order.map(label => Played { label, start: 0, end: 0 }) })
    whole = pieced_together(orders)
    expect whole == runs.running_order(played)
    expect whole.filter(label => orders[0].has(label)) == orders[0]
  }
}

test "a line's words come from the first sheet that has them" {
  worded = performance.read("worded", "line,start,end,speaker,text\na,0,1,Ann,Hello\nb,2,3,,")
  reworded = performance.read("reworded", "line,start,end,text\na,0,1,Hi\nb,2,3,Bye")
  expect RunningOrder.of(nights(["a 1 b"]) + [worded, reworded]).lines
    == [Line { label: "a", speaker: "Ann", text: "Hello" }, Line { label: "b", text: "Bye" }]
}
