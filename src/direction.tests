test "it takes more than half of the letters to read from the right" {
  expect reads_from_right("Tom יושב") and not reads_from_right("יושב Mara")
  expect not reads_from_right(each("", "Tom sits.", "Она уходит"))
}

test "digits, vowel points and direction marks aren't letters" {
  expect reads_from_right("1912, 1913: תום") and not reads_from_right("١٩١٢ \u{200f}\u{61c}")
  expect not reads_from_right("שָׁב to")
}

test "any right-to-left alphabet counts" {
  expect reads_from_right(each("يجلس", "ﻻ", "\u{fb2a}", "ܫܠܡܐ", "ދިވެހި", "ߒߞߏ", "𐤀𐤁", "𞤀𞤣"))
}
