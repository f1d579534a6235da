// Writing text between two edges of a page. The program's own words read from the left. A
// description or a line's text reads whichever way most of its letters do.
import markup
import ./direction
import ./style { Font }
import ./svg
import ./typeset

pub data Column { left: Int, right: Int }

// Which part of a text is kept, if it's too wide for one row.
pub type Kept = start | end

// Writes one row from the left, at `y`.
pub fn Column.label(self, font: Font, text: Str, y: Int) -> Html {
  @row(font, @shortened(font, text, :start), y, is_from_right: false)
}

// Writes one row of a line's text at `y`. It reads the same way as the whole text.
pub fn Column.excerpt(self, font: Font, text: Str, kept: Kept, y: Int) -> Html {
  @row(font, @shortened(font, text, kept), y, direction.reads_from_right(text))
}

// Writes the program's own words below `y`, and moves `y` down past them.
pub fn Column.paragraph(self, font: Font, text: Str, edit y: Int) -> Html {
  @wrapped(font, text, edit y, is_from_right: false)
}

// Does the same for a description, which the program's own words may lead up to.
pub fn Column.quotation(self, font: Font, text: Str, edit y: Int, lead: Str = "") -> Html {
  is_from_right = direction.reads_from_right(text)
  if lead.is_empty() { return @wrapped(font, text, edit y, is_from_right) }
  if not is_from_right { return @paragraph(font, "{lead} {text}", edit y) }

  // A row only reads one way, so the description starts on its own.
  var drawing = @paragraph(font, lead, edit y)
  drawing.add(@wrapped(font, text, edit y, is_from_right))
  drawing
}

fn Column.shortened(self, font: Font, text: Str, kept: Kept) -> Text {
  match kept {
    :start => typeset.keep_start(text, font.size, @right - @left)
    :end => typeset.keep_end(text, font.size, @right - @left)
  }
}

fn Column.wrapped(self, font: Font, text: Str, edit y: Int, is_from_right: Bool) -> Html {
  var drawing: Html = ""
  for words in typeset.wrap(text, font.size, @right - @left) {
    y += font.size + 3
    drawing.add(@row(font, words, y, is_from_right))
  }

  drawing
}

fn Column.row(self, font: Font, words: Str, y: Int, is_from_right: Bool) -> Html {
  if is_from_right {
    svg.text_from_right(font.class, @right, y, words)
  } else {
    svg.text(font.class, @left, y, words)
  }
}
