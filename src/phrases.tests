import random

test "brackets have to pair, and not nest" {
  expect are_paired(each("He sits.", "[Now] he[ slowly][] sits[.]"))
  expect not are_paired(each("He [sits.", "He] sits.", "]He[", "[He [slowly]] sits", "[He] sits]"))
}

fn without_any(text: Str) -> Text { keep_first(text, 0) }

test "a dropped phrase and the spaces around it become one space" {
  text = each("He [slowly] sits.", "He[slowly]sits.", "He[ slowly] sits.", "He [so] [slowly] sits.")
  expect without_any(text) == "He sits."
}

test "no space is left at either end, or before a stop" {
  expect without_any("[After a moment,] Mara turns [away]") == "Mara turns"
  expect without_any("[So,] [at last,] Mara turns [away] [again]") == "Mara turns"
  stop = each(".", ",", ";", ":", "!", "?")
  expect without_any("Mara turns [away] [again] {stop} Tom") == "Mara turns{stop} Tom"
  expect without_any("Mara turns[ away]… Tom [too]—") == "Mara turns … Tom —"
}

test "phrases go from the last to the first, just until the rest fits" {
  text = "Tom [very slowly] sits[, shivering]."
  expect shortened(text, each(5, 6)) == text
  expect shortened(text, 4) == "Tom [very slowly] sits."
  expect shortened(text, each(-1, 1, 2, 3)) == "Tom sits."
}

test "a phrase with no words goes in its turn" {
  text = "Tom [] sits [down] [...]"
  expect shortened(text, 3) == text and shortened(text, 2) == "Tom [] sits"
}

test "words are counted as they're left, if a number closes up" {
  expect shortened("At 10[ or so]:30 [sharp]", 2) == "At 10:30"
}

// A slow model, which drops the last phrase. It and the spaces around it become one space, or none
// at either end or before a stop. Returns none if there's no phrase left.
fn without_last(text: Str) -> Text? {
  (before, some(phrase_on)) = text.cut_last('[') else return none
  left = before.trim_end()
  right = (try phrase_on.cut(']').1).trim_start()
  is_tight = left.is_empty() or right.is_empty() or ".,;:!?".has(right[0])
  if is_tight { "{left}{right}" } else { "{left} {right}" }
}

fn random_prose(edit rng: random.Rng) -> Text {
  pieces: List<Text> = ["she", "Zoë", "窗", "7", "7", " ", " ", " ", ".", ",", ":", "-", "—", "…"]
  var prose = ""
  for _ in 0..rng.below(4) { prose.add(pieces[rng.below(pieces.size)]) }
  prose
}

test "shortening is the same as dropping one phrase at a time, which never adds a word" {
  for seed in 0..3000 {
    var rng = random.new(u64(seed))
    var typed = random_prose(edit rng)
    for _ in 0..rng.below(5) {
      typed.add("[{random_prose(edit rng)}]{random_prose(edit rng)}")
    }

    // A sheet's cell is read with single spaces.
    text = typed.words().list().join(" ")
    expect are_paired(text)
    var expected = copy text
    for most in reverse 0..fit.count_words(text) + 1 {
      while fit.count_words(expected) > most {
        shorter = without_last(expected) else break
        expect fit.count_words(shorter) <= fit.count_words(expected)
        expected = shorter
      }

      expect (text, most, shortened(text, most)) == (text, most, expected)
    }
  }
}
