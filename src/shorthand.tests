import random
import ./fixtures { mistake_in, stray_quote }

fn names(rows: Str) -> Names { read("short,full\n{rows}") }

test "the names sheet is read like the others" {
  known = read("notes; Full ;SHORT\n\nlead;Mara,  the elder ; M \n;  the harbor master;h2\n")
  expect known.full_form("m") == "Mara, the elder" and known.full_form("H2") == "the harbor master"
  expect known.full_form("H") is none
  expect read("short,name\nM,Mara") fails sheet.Mistake { file_line: 1, .. }
}

test "a short form's letters and digits may be of any language" {
  short = each("7", "Zoë", "Zoe\u{308}", "Ж٣", "美", "मीरा")
  expect names("{short},Mara").full_form(short) == "Mara"
}

test "a short form has nothing but letters and digits" {
  short = each("@T", "T.", "T 2", "T-2", "T_2", "T's", "T²", "\u{301}T")
  expect mistake_in(names, "M,Mara\n{short},Tom")
    == "3: the short form \"{short}\" may only have letters and digits"
}

test "a short form can't be there twice, however it's typed" {
  (first, second) = each(("M", "M"), ("M", "m"), ("É", "e\u{301}"))
  expect mistake_in(names, "{first},Mara\nT,Tom\n{second},Mara")
    == "4: \"{second}\" is on line 2 too. Give each name its own short form"
}

test "a name needs a short form, and a word in its full form" {
  expect mistake_in(names, " ,Mara") == `2: the "short" cell is blank`
  expect mistake_in(names, "M,") == `2: the "full" cell is blank`
  expect mistake_in(names, "M,{each("...", "—", "[ ]")}") == "2: the full form has no words"
}

test "a stray quote can't hide a name" {
  expect mistake_in(names, "M,\"Mara\nT,Tom\"") == "2: {stray_quote}"
}

const cast = "M,Mara\nMo,Maureen\nH,the harbor master\nE,Edie\nÉ,Émile\nS,@M\n7,the [old] cook["

test "a short form is all the letters and digits after an @, in any case" {
  expect written_out("@h takes @M's hand, and @MO's.", names(cast))
    == "the harbor master takes Mara's hand, and Maureen's."
  expect written_out("@M@E/@@M-@7", names(cast)) == "MaraEdie/@Mara-the [old] cook["
}

test "an accent belongs to its letter, however it's typed" {
  expect written_out("@{each("É", "é", "E\u{301}")} waves.", names(cast)) == "Émile waves."
}

test "an @ with no letter or digit after it is ordinary text" {
  text = each("@", "meet @ noon @", "@@", "@-M @[M] @_M @\u{301}M", "")
  expect names(cast).first_unknown(text) is none and written_out(text, names(cast)) == text
}

test "a full form isn't searched for more short forms" {
  expect written_out("@S and @M", names(cast)) == "@M and Mara"
  expect names("S,@nobody").first_unknown("@S") is none
}

test "without names, an @ is ordinary text" (text: Text) {
  expect written_out("@M {text}", none) == "@M {text}"
}

test "a short form is unknown even if a known one starts it" {
  expect names(cast).first_unknown("@M and @Ms, @T") == "Ms"
  expect names("").first_unknown("to tom@harbor.example") == "harbor"
}

test "the words that she says are those of the full forms" {
  expect spoken_words("@M lets @H's dog in.", names(cast)) == 7
  expect spoken_words("@M lets @H's dog in.", none) == 5
}

// Each text is made along with what it should become, so nothing here looks for a short form.
test "each short form becomes its own full form, and the text around it is untouched" {
  known = names(cast)
  forms: List<(Text, Text)> = [
    ("M", "Mara"),
    ("m", "Mara"),
    ("mO", "Maureen"),
    ("h", "the harbor master"),
    ("E", "Edie"),
    ("e\u{301}", "Émile"),
    ("S", "@M"),
    ("7", "the [old] cook["),
  ]
  breaks: List<Text> = [" ", "'s", ".", ",", "-", "—", "_", "[", "]", "²", "@ ", "@@.", "🙂"]
  words: List<Text> = ["", "", "M", "o", "Zoë", "7", "窗", "@"]
  for seed in 0..3000 {
    var rng = random.new(u64(seed)), typed = "", expected = ""
    for _ in 0..rng.below(6) {
      word = words[rng.below(words.size)]
      (short, full) = forms[rng.below(forms.size)]
      after = breaks[rng.below(breaks.size)]
      typed.add("{word}@{short}{after}")
      expected.add("{word}{full}{after}")
    }

    expect (typed, written_out(typed, known)) == (typed, expected)
    expect known.first_unknown(typed) is none and known.first_unknown("{typed}@Mx {typed}") == "Mx"
  }
}
