// Where things go across a page, in pixels, and how much of that a length of time takes.

// From the left, a row has its time in the show, its two lines, and the plot of its lengths.
pub const margin = 36
pub const lines_left = margin + 44
pub const plot_left = 296
pub const plot_width = 464
pub const plot_right = plot_left + plot_width

// A pause's bars, below the top of its row.
pub const bar_top = 24
pub const bar_height = 22

// The plot is `span` milliseconds wide.
pub data Scale { span: Int } where span > 0

pub fn Scale.width(self, millis: Int) -> Int {
  millis.mul_div(plot_width, @span, :half_up) else panic("what's drawn fits in the plot")
}

pub fn Scale.x(self, millis: Int) -> Int { plot_left + @width(millis) }
