import random
import ./fixtures { nights }
import ./show { Show }

fn first_pause(outlines: [Str]) -> Pause { Show.of(nights(outlines)).pauses[0] }

test "words are counted as they're spoken" {
  expect count_words("Nora's red-haired son waves.") == 4
  expect count_words("She turns—then stops… and/or sits--slowly...down") == 9
  expect count_words(" Ann & Zoë - 2 chairs ! ") == 5
  expect count_words("Она\u{a0}уходит") == 2
  expect count_words("Mara走到窗前。") == 5
  expect count_words("… —") == 0
}

test "nothing that takes time to say is left out of the count" {
  expect count_words("in{each(" ", "\t", "—", "–", "…", "...", "--", "/")}out") == 2
  expect count_words("one {each("&", "%", "+", "=", "@", "7", "é")} two") == 3
  expect count_words("かれはドアへ") == 6
}

test "any kind of dash separates words, and no kind of hyphen does" {
  expect count_words("in{each("―", "‒", "⸺", "﹘", "〜", "‥", "⋯", "\u{ff0f}")}out") == 2
  expect count_words("red{each("-", "\u{2010}", "\u{2011}", "－", "־")}haired") == 1
}

test "any kind of number is a word" { expect count_words("Henry {each("Ⅷ", "½", "③")}") == 2 }

test "punctuation separates words, except inside a number" {
  expect count_words("He turns,stops,smiles,waves") == 5
  expect count_words("By 10:30, 1,000 lamps burn;3.5 hours pass.") == 8
  expect count_words("Dr.Lee?No!Mara's half-torn U.S. flag:gone") == 9
}

test "a square bracket separates words, even inside a number or with no partner" {
  expect count_words("Tom [slowly] sits[, shivering].") == 4
  expect count_words("He[slowly]sits.") == 3
  expect count_words("1[,]000 lamp]s [ ]") == 4
}

test "a sentence has as many words as it was made of, whatever is between them" {
  words: List<Text> = ["she", "U", "Zoë's", "half-torn", "Она", "½"]
  numbers: List<Text> = ["7", "10:30", "1,000,000", "3.5", "٣.٥", "1;2", "1!2?3"]
  marks: List<Text> = [".", ",", ";", ":", "!", "?"]
  breaks = marks + [" ", "—", "…", "/", "--", "[", "]"]
  for seed in 0..2000 {
    var rng = random.new(u64(seed))
    count = rng.below(7)
    var sentence = "", follows_number = false
    for at in 0..count {
      is_number = rng.chance(0.4)
      var between = ""
      for _ in 0..rng.between(min(at, 1), 3) { between.add(breaks[rng.below(breaks.size)]) }

      // One mark alone would make one number of two.
      if follows_number and is_number and marks.has(between) { between.add(" ") }
      choices = if is_number { numbers } else { words }
      sentence.add("{between}{choices[rng.below(choices.size)]}")
      follows_number = is_number
    }

    if rng.chance(0.5) { sentence.add(breaks[rng.below(breaks.size)]) }
    expect (sentence, count_words(sentence)) == (sentence, count)
  }
}

test "it's the shortest recording that decides" {
  pause = first_pause(["a 9 b", "a 2 b", "a 9 b"])
  expect judge(3, 0, pause, 150) == :safe
  expect judge(5, 0, pause, 150) == :safe
  expect judge(6, 0, pause, 150) == :overrun(1)
}

test "a millisecond too long costs a whole word" {
  expect judge(5, 0, first_pause(["a 1.999 b"]), 150) == :overrun(1)
  expect judge(1, 0, first_pause(["a 0.428 b"]), 140) == :overrun(1)
  expect judge(1, 0, first_pause(["a 0.429 b"]), 140) == :safe
  expect speaking_time(1, 140) == 429
}

test "descriptions in one pause share it" {
  pause = first_pause(["a 2 b"])
  expect judge(3, 3, pause, 150) == :overrun(1)
  expect judge(3, 9, pause, 150) == :overrun(3)
}

test "nothing is safe in a pause that didn't always come" {
  pause = first_pause(["a 2 b", "a 2 b", "a 60 c"])
  expect judge(5, 0, pause, 150) == :unsure
  expect judge(7, 0, pause, 150) == :overrun(2)
}

test "the longest pause at the fastest rate doesn't overflow" {
  expect words_within(100_000_000_000_000, 10_000) == 16_666_666_666_666
}
