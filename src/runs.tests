// Made-up runs of performances, and a slow model of what happened on stage in them. The model
// follows README.md and NOTES.md, and calls none of the program's code.
import random
import ./fit { Verdict }
import ./fixtures { plan_of }
import ./performance
import ./plan { Plan }
import ./shorthand { Names }

const labels: List<Text> = ["a", "b", "c", "d", "e", "f", "g", "h"]

// A position in a night's lines or in the run's cues. It wraps around if there are fewer.
pub type Spot = Int where 0 <= it <= 9
pub type Few = Int where 1 <= it <= 6

pub type Slip =
  | dropped(Spot)
  | ad_lib(Spot)
  | swapped(Spot)
  | misplaced(Spot, Spot)  // Two lines in a row are played somewhere else.
  | starts_late(Few)       // The recording misses this many lines.
  | stops_early(Few)

// A line takes `length` half seconds, and the next starts `wait` of them after it ends. If that's
// negative, they overlap, or even start together.
pub data Beat { length: Length, wait: Wait }
pub type Length = Int where 0 <= it <= 6
pub type Wait = Int where -4 <= it <= 6

pub data Outline { beats: [Beat; 11], slips: [Slip?; 3] }
pub data Wish { cue: Spot, earliest: Spot, latest: Spot? = none, words: Few }

// Any of the performances may depart from the play as it was written, even the first.
pub data Run {
  first: Outline,
  others: [Outline?; 3],
  wishes: [Wish?; 4],
  is_fast: Bool,
  reaches_far: Bool,
}

// The times are in milliseconds.
pub data Played { label: Text, start: Int, end: Int }
pub data Night { lines: List<Played> }
pub data Description { cue: Text, earliest: Text, latest: Text?, words: Int }

// `cues` has the lines that another ever followed, in running order. The descriptions are in the
// order of their sheet.
pub data Stage {
  nights: List<Night>,
  cues: List<Text>,
  written: List<Description>,
  rate: Int,
  reach: Int,
}

fn Outline.order(self) -> List<Text> {
  var order = copy labels
  for slip in @slips.filter_map(slip => slip) {
    size = order.size
    match slip {
      :dropped(at) => if size > 2 { _ = order.remove(at % size) }
      :ad_lib(at) => {
        word = ["oh", "ah", "um"].first_where(word => not order.has(word)) else panic("three slips")
        order.insert(at % (size + 1), word)
      }
      :swapped(at) => order.swap(at % (size - 1), at % (size - 1) + 1)
      :misplaced(from, to) => {
        passage = [order.remove(from % (size - 1)), order.remove(from % (size - 1))]
        for label in passage.reversed() { order.insert(to % (size - 1), label) }
      }
      :starts_late(missed) => order.remove_range(0, min(missed, size - 2))
      :stops_early(missed) => order.truncate(max(size - missed, 2))
    }
  }

  order
}

fn Outline.played(self) -> Night {
  var lines = List<Played>(), now = 0
  for at, label in @order() {
    lines.push(Played { label, start: now, end: now + @beats[at].length * 500 })
    now += max(@beats[at].length + @beats[at].wait, 0) * 500
  }

  Night { lines }
}

fn first_order(nights: [Night]) -> List<Text> {
  var order = List<Text>()
  for night in nights {
    for at, line in night.lines {
      if order.has(line.label) { continue }
      place = if at > 0 {
        (order.find(night.lines[at - 1].label) else panic("it was just added")) + 1
      } else {
        night.lines.filter_map(later => order.find(later.label)).first() else order.size
      }

      order.insert(place, line.label)
    }
  }

  order
}

// Says of each two of the labels whether the first leads to the second.
fn leads_to(order: [Text], nights: [Night]) -> List<List<Bool>> {
  var leads = order.map(one => order.map(other => nights.any(night => {
    night.position(one) is some(i) and night.position(other) is some(j) and i < j
  })))

  for between in 0..order.size {
    for one in 0..order.size {
      for other in 0..order.size {
        if leads[one][between] and leads[between][other] { leads[one][other] = true }
      }
    }
  }

  leads
}

pub fn running_order(nights: [Night]) -> List<Text> {
  first = first_order(nights)
  leads = leads_to(first, nights)
  var remaining = List.filled_by(first.size, at => at), order = List<Text>()
  while not remaining.is_empty() {
    next = remaining.find_where(line => {
      not remaining.any(other => leads[other][line] and not leads[line][other])
    })

    order.push(first[remaining.remove(next else panic("some line can come next"))])
  }

  order
}

pub fn Run.stage(self) -> Stage {
  nights = [@first.played()] + @others.filter_map(outline => outline?.played())
  cues = running_order(nights).filter(cue => nights.any(night => night.lull(cue) is not none))
  written = @wishes.filter_map(wish => wish).map(wish => Description {
    cue: cues[wish.cue % cues.size],
    earliest: cues[min(wish.earliest, wish.cue % cues.size)],
    latest: wish.latest.map(spot => cues[max(spot % cues.size, wish.cue % cues.size)]),
    words: wish.words,
  })

  rate = if @is_fast { 170 } else { 100 }
  Stage { nights, cues, written, rate, reach: if @reaches_far { 9000 } else { 4000 } }
}

pub fn Night.position(self, label: Str) -> Size? { @lines.find_where(line => line.label == label) }

pub fn Night.has_line_inside_another(self) -> Bool {
  @lines.any(inner => @lines.any(outer => outer.start < inner.start and inner.end < outer.end))
}

// What followed a cue on one night. It starts as the line `last` ends.
pub data Lull { next: Text, last: Text, start: Int, length: Int }

pub fn Night.lull(self, cue: Str) -> Lull? {
  at = try @position(cue)
  next = try @lines.get(at + 1)
  start = try @lines[..at + 1].map(line => line.end).max()
  last = try @lines[..at + 1].last_where(line => line.end == start)
  Lull { next: next.label, last: last.label, start, length: max(next.start - start, 0) }
}

// Returns the lulls after a cue that the commonest line broke, or in a tie, the tightest.
pub fn Stage.recordings(self, cue: Str) -> List<Lull> {
  lulls = @nights.filter_map(night => night.lull(cue))
  ranked = lulls.sorted_by(lull => (-lulls.count(other => other.next == lull.next), lull.length))
  lulls.filter(lull => lull.next == ranked[0].next)
}

pub fn Stage.is_dependable(self, cue: Str) -> Bool { @recordings(cue).size == @nights.size }

// Returns what she should be told to wait for after a cue, in lower case.
pub fn Stage.wait(self, cue: Str) -> Text? {
  named = @cues.filter(line => line != cue and @recordings(cue).any(lull => lull.last == line))
  if named.is_empty() { none } else { "wait for {named.join(", ")} to end." }
}

// Returns the most words that fit in every recording of the pause after a cue.
pub fn Stage.room(self, cue: Str) -> Int {
  recordings = @recordings(cue)
  var words = 0
  while recordings.all(lull => (words + 1) * 60_000 <= lull.length * @rate) { words += 1 }
  words
}

// Returns a cue's place in the running order.
pub fn Stage.place(self, cue: Str) -> Size { @cues.find(cue) else panic("no line followed it") }

// Returns the descriptions in running order.
pub fn Stage.descriptions(self) -> List<Description> {
  @written.sorted_by(each => @place(each.cue))
}

// Has her go by what's printed. She waits out the cue, and any line that `told` names and that's
// under way, and then she speaks. Returns whether she ever had to wait.
pub fn Stage.check_in_the_booth(self, cue: Str, told: Str, words: Int) -> Bool {
  named = (told.cut_text("wait for ").1 else "").trim_suffix(" to end.").split_text(", ").list()
  var has_waited = false
  for night in @nights {
    var now = night.lines[night.position(cue) else panic("the cue wasn't spoken")].end
    for line in night.lines {
      if named.has(line.label) and line.start <= now < line.end {
        now = line.end
        has_waited = true
      }
    }

    for line in night.lines {
      expect line.end <= now or words * 60_000 <= (line.start - now) * @rate
    }
  }

  has_waited
}

pub fn Description.text(self) -> Text { "word ".repeat(@words).trim() }

pub fn printed(verdict: Verdict) -> Text {
  match verdict {
    :safe => "SAFE"
    :unsure => "UNSURE"
    :overrun(1) => "CUT 1 WORD"
    :overrun(cut) => "CUT {cut} WORDS"
  }
}

pub fn Stage.plan(self) -> Plan { @plan_with(@written.map(each => each.text())) }

// Writes the sheets, with a text for each of `written`, and has the program read them. Every other
// night's labels are in capitals.
pub fn Stage.plan_with(self, texts: [Text], names: Names? = none) -> Plan {
  var performances = List<performance.Performance>()
  for at, night in @nights {
    var text = "line,start,end\n"
    for line in night.lines {
      label = if at % 2 == 1 { line.label.upper_ascii() } else { line.label }
      text.add("{label},{F64(line.start) / 1000.0},{F64(line.end) / 1000.0}\n")
    }

    performances.push(performance.read("night{at + 1}", text))
  }

  var text = "cue,earliest,latest,text\n"
  for at, each in @written {
    text.add("{each.cue},{each.earliest},{each.latest else ""},{texts[at]}\n")
  }

  plan_of(performances, text, @rate, @reach, names)
}

fn random_slip(edit rng: random.Rng) -> Slip? {
  match rng.below(24) {
    0 | 1 => :dropped(rng.below(10))
    2 => :ad_lib(rng.below(10))
    3 => :swapped(rng.below(10))
    4 => :misplaced(rng.below(10), rng.below(10))
    5 => :starts_late(rng.between(1, 3))
    6 => :stops_early(rng.between(1, 3))
    else => none
  }
}

fn random_outline(edit rng: random.Rng) -> Outline {
  var outline = Outline { beats: [Beat { length: 0, wait: 0 }; 11], slips: [none; 3] }
  for edit beat in outline.beats {
    wait = if rng.below(6) == 0 { rng.between(-4, 1) } else { rng.between(2, 6) }
    beat = Beat { length: rng.between(0, 6), wait }
  }

  for edit slip in outline.slips { slip = random_slip(edit rng) }
  outline
}

// Generated runs have so many slips that few pauses are dependable, and little is ever moved. These
// have about one slip a night.
pub fn Run.likely(seed: u64) -> Run {
  var rng = random.new(seed)
  var run = Run {
    first: random_outline(edit rng),
    others: [none; 3],
    wishes: [none; 4],
    is_fast: rng.chance(0.5),
    reaches_far: rng.chance(0.8),
  }

  for at in 0..rng.between(1, 3) { run.others[at] = random_outline(edit rng) }
  for at in 0..rng.between(1, 4) {
    run.wishes[at] = Wish { cue: rng.below(10), earliest: rng.below(4), words: rng.between(1, 6) }
  }

  for edit wish in run.wishes {
    if edit wish is some(each) and rng.chance(0.3) { each.latest = rng.below(10) }
  }

  run
}
