// A cell's size, and where each kind of line lies in it.
//
// Where a line crosses a cell depends on nothing but the cell and the kind of line. Every glyph
// gets its positions from here, which is why neighbors meet.

import ./bitmap { Span }

// A length in pixels. A terminal reports the size of its whole window in 16 bits.
pub type Pixels = Int where 1 <= it <= 65_535

pub type Line = light | heavy | double

// `light` and `heavy` are the thicknesses of those lines. A double line is two light strokes with
// room for a third between them.
pub type Cell {
  pub readonly width: Pixels,
  pub readonly height: Pixels,
  pub readonly light: Pixels,
  pub readonly heavy: Pixels,
} where light <= heavy <= min(3 * light, thickest_line(width, height))

// A line leaves a blank pixel on each side if it can, so that it never touches the cell beside it.
fn thickest_line(width: Pixels, height: Pixels) -> Pixels { max(1, min(width, height) - 2) }

// `stroke` is the thickness of a light line, such as the font's underline thickness. The default is
// a tenth of the shorter side. A line that's too thick for the cell is thinned until it fits.
pub fn Cell.new(width: Pixels, height: Pixels, stroke: Pixels? = none) -> Cell {
  spec shorter = min(width, height)
  claim never panics
  claim result.width == width and result.height == height
  claim if stroke is some(wanted) and wanted + 2 <= shorter { result.light == wanted }
  claim if stroke is some(wanted) and wanted + 2 > shorter { result.light == max(1, shorter - 2) }
  claim if stroke is none and shorter >= 5 { -5 < 10 * result.light - shorter <= 5 }
  claim if stroke is none and shorter < 5 { result.light == 1 }
  claim result.heavy == min(2 * result.light + result.light % 2, max(1, shorter - 2))

  // By default, the kinds of line look different in any cell that has room for it.
  claim if stroke is none { (result.heavy > result.light) == (shorter >= 4) }
  claim if stroke is none { result.separates_doubles() == (shorter >= 5) }

  thickest = thickest_line(width, height)
  light = min(stroke else max(1, (min(width, height) + 5) / 10), thickest)

  // A heavy line adds the same amount on both sides of a light one, so that they share a center.
  heavy = min(light + 2 * ((light + 1) / 2), thickest)
  Cell { width, height, light, heavy }
}

// Whether every line has a blank pixel on each side.
pub fn Cell.has_margins(self) -> Bool { min(@width, @height) >= 3 }

// Whether there's room for two strokes, the gap between them and a blank pixel on each side. One
// answer serves both directions, or a box could have a double top and single sides.
pub fn Cell.separates_doubles(self) -> Bool { 3 * @light + 2 <= min(@width, @height) }

// The kind of line that's really drawn when this one is asked for.
pub fn Cell.drawn_as(self, line: Line) -> Line {
  if line is :double and not @separates_doubles() { :light } else { line }
}

// How thick a line is drawn, including a double line's gap.
pub fn Cell.thickness(self, line: Line) -> Pixels {
  match @drawn_as(line) {
    :light => @light
    :heavy => @heavy
    :double => 3 * @light
  }
}

// Where a line lies across one of the cell's two lengths, including a double line's gap.
pub fn band(cell: Cell, line: Line, length: Pixels) -> Span {
  require length == cell.width or length == cell.height

  thickness = cell.thickness(line)
  start = (length - thickness) / 2
  Span { start, end: start + thickness }
}

// The inked parts of a line's band, from the top or the left. A single line's two are the same.
pub fn strokes(cell: Cell, line: Line, length: Pixels) -> (Span, Span) {
  require length == cell.width or length == cell.height

  whole = band(cell, line, length)
  if cell.drawn_as(line) is not :double { return (whole, whole) }
  (Span { ..whole, end: whole.start + cell.light }, Span { ..whole, start: whole.end - cell.light })
}
