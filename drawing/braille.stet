// Braille patterns, as square dots in the parts of an octant mosaic.

import arrays
import ./bitmap { Bitmap, Span }
import ./cell { Cell }
import ./mosaics { Octants, columns, draw_parts, has_bit, octant_rows }

// Bit n - 1 is set for dot n. Dots 1, 2, 3 and 7 run down the left, and 4, 5, 6 and 8 down the
// right.
pub type Dots = Int where 0 <= it <= 255

pub fn draw(cell: Cell, dots: Dots) -> Bitmap {
  (across, down) = (columns(cell), octant_rows(cell))
  side = (min(shortest(across, cell.width), shortest(down, cell.height)) + 1) / 2
  draw_parts(
    cell,
    arrays.map(across, part => dot_in(part, side)),
    arrays.map(down, part => dot_in(part, side)),
    parts_with(dots),
  )
}

// The shortest of the parts of a whole length, among those that have pixels.
fn shortest(parts: [Span], whole: Size) -> Size {
  var least = whole
  for part in parts {
    if part.start < part.end { least = min(least, part.end - part.start) }
  }

  least
}

// Where a dot lies across a part. A part with no pixels has none.
fn dot_in(part: Span, side: Size) -> Span {
  if part.start >= part.end { return part }
  start = part.start + (part.end - part.start - side) / 2
  Span { start, end: start + side }
}

// The octant parts that these dots are in.
fn parts_with(dots: Dots) -> Octants {
  var parts = 0
  for bit, dot in [1, 4, 2, 5, 3, 6, 7, 8] {
    if has_bit(dots, dot - 1) { parts += 1 << bit }
  }

  parts
}
