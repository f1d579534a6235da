// The page's style sheet, and what the code has to know about it.
import markup
import ./fit { Verdict }

pub const sheet: Html = embed "style.html"

// The kinds of text that have to fit a width. `size` is what they're measured and spaced at, in
// pixels, and is the size in style.html except for bold text. That's wider than typeset.stet
// estimates, so `strong` is drawn at 11 and measured at 12, and `title` at 22 and 24.
pub table Font | class: Str     | size: Int {
  plain        | ""             | 11
  small        | "small"        | 10
  advice       | "small advice" | 10
  spoken       | "spoken"       | 12
  strong       | "strong"       | 12
  small_strong | "small strong" | 12  // It's drawn at 10, but a name is cut as in `strong`.
  title        | "title"        | 24
}

pub fn verdict_class(verdict: Verdict) -> Str {
  match verdict {
    :safe => "safe"
    :overrun(_) => "overrun"
    :unsure => "unsure"
  }
}
