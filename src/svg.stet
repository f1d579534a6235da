// The few shapes that the chart is made of. Their looks are in style.html.
import markup

pub fn box(class: Str, x: Int, y: Int, width: Int, height: Int) -> Html {
  "<rect class='{class}' x='{x}' y='{y}' width='{width}' height='{height}'/>\n"
}

pub fn line(class: Str, x1: Int, y1: Int, x2: Int, y2: Int) -> Html {
  "<line class='{class}' x1='{x1}' y1='{y1}' x2='{x2}' y2='{y2}'/>\n"
}

pub fn dot(class: Str, x: Int, y: Int) -> Html {
  "<circle class='{class}' cx='{x}' cy='{y}' r='2.5'/>\n"
}

pub fn path(class: Str, steps: Str) -> Html { "<path class='{class}' d='{steps}'/>\n" }

pub fn text(class: Str, x: Int, y: Int, words: Str) -> Html {
  "<text class='{class}' x='{x}' y='{y}'>{words}</text>\n"
}

// The words start at `x`, and run to the left.
pub fn text_from_right(class: Str, x: Int, y: Int, words: Str) -> Html {
  "<text class='{class}' x='{x}' y='{y}' direction='rtl' unicode-bidi='embed'>{words}</text>\n"
}

pub fn group(class: Str, parts: Html) -> Html { "<g class='{class}'>\n{parts}</g>\n" }

pub fn shifted(x: Int, y: Int, parts: Html) -> Html {
  "<g transform='translate({x} {y})'>\n{parts}</g>\n"
}
