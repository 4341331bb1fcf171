// Braille patterns, as square dots in the parts of an octant mosaic.

import ./bitmap { Bitmap, Span, blank, solid }
import ./cell { Cell }
import ./mosaics { Octants, columns, draw_parts, has_bit, is_in_parts, octant_rows }

// Bit n - 1 is set for dot n. Dots 1, 2, 3 and 7 run down the left, and 4, 5, 6 and 8 down the
// right.
pub type Dots = Int where 0 <= it <= 255

pub fn draw(cell: Cell, dots: Dots) -> Bitmap {
  spec spans = lay_out(cell)
  claim result.width == cell.width and result.height == cell.height
  claim every y in 0..cell.height {
    every x in 0..cell.width {
      result.at(x, y)
        == if is_in_parts(spans.0, spans.1, parts_with(dots), x, y) { solid } else { blank }
    }
  }

  (across, down) = lay_out(cell)
  draw_parts(cell, across, down, parts_with(dots))
}

// The columns and the rows that dots lie in.
pub fn lay_out(cell: Cell) -> ([Span; 2], [Span; 4]) {
  (across, down) = (columns(cell), octant_rows(cell))
  side = (min(shortest(across, cell.width), shortest(down, cell.height)) + 1) / 2
  (
    [dot_in(across[0], side), dot_in(across[1], side)],
    [dot_in(down[0], side), dot_in(down[1], side), dot_in(down[2], side), dot_in(down[3], side)],
  )
}

// The shortest of the parts of a whole length, among those that have pixels.
fn shortest(parts: [Span], whole: Size) -> Size {
  var least = whole
  for part in parts {
    if part.start < part.end { least = min(least, part.end - part.start) }
  }

  least
}

// Where a dot lies across a part. A part with no pixels has none.
fn dot_in(part: Span, side: Size) -> Span {
  if part.start >= part.end { return part }
  start = part.start + (part.end - part.start - side) / 2
  Span { start, end: start + side }
}

// The octant parts that these dots are in.
pub fn parts_with(dots: Dots) -> Octants {
  var parts = 0
  for bit, dot in [1, 4, 2, 5, 3, 6, 7, 8] {
    if has_bit(dots, dot - 1) { parts += 1 << bit }
  }

  parts
}
