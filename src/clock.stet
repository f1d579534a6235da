// Times and lengths in whole milliseconds, as people type and read them.

// The limit is thousands of years. It only keeps a length times a speaking rate inside an Int.
pub type Millis = Int where 0 <= it <= 100_000_000_000_000

// Which way to take a time that's finer than a millisecond.
pub type Rounding = down | up

// Reads seconds, m:ss or h:mm:ss, with any fraction after a point or a comma.
pub fn parse(text: Str, rounding: Rounding) -> Millis? {
  with_point = text.replace(",", ".")
  (whole, fraction) = with_point.cut('.')
  parts = whole.split(':').list()
  if parts.size > 3 { return none }

  var seconds = 0
  for index, part in parts {
    number = try Millis.of(try part.parse_digits(10))
    if index > 0 and (part.size != 2 or number >= 60) { return none }
    seconds = try Millis.of(seconds * 60 + number)
  }

  millis = if fraction is some(digits) { try parse_fraction(digits, rounding) } else { 0 }
  Millis.of(seconds * 1000 + millis)
}

fn parse_fraction(digits: Str, rounding: Rounding) -> Millis? {
  if digits.is_empty() or not digits.bytes.all(byte => byte.is_digit()) { return none }
  kept = digits.first_bytes(3)
  millis = try Millis.of(try kept.pad_end(3, '0').parse_digits(10))
  is_finer = digits.bytes[kept.size..].any(byte => byte != '0')
  Millis.of(if is_finer and rounding == :up { millis + 1 } else { millis })
}

// Writes a length, such as "2.25 s". It isn't rounded, so that a description that overruns never
// looks as long as its pause.
pub fn seconds(millis: Int) -> Text {
  require millis >= 0

  var text = "{millis / 1000}.{(millis % 1000).zero_pad(3)}"
  while text.ends_with("0") { _ = text.pop() }
  "{text.trim_suffix(".")} s"
}

// Writes a time in the show, such as "4:05" or "1:04:05".
pub fn running_time(millis: Millis) -> Text {
  total = millis / 1000
  if total < 3600 { return "{total / 60}:{(total % 60).zero_pad(2)}" }
  "{total / 3600}:{(total / 60 % 60).zero_pad(2)}:{(total % 60).zero_pad(2)}"
}
