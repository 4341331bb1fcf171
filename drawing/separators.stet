// Powerline's separators, which end a prompt's segment.
//
// Only the upper half of one that points right is worked out. The rest are its mirror images.

import ./arcs { share_between }
import ./bitmap { Bitmap, coverage_of, of_pixels, solid }
import ./cell { Cell }
import ./diagonals { slope_of }

pub type Shape = arrow | cap
pub type Direction = left | right

// One that points right has its segment on the left. A thin one is just a light line inside the
// shape's outline, and is open toward the segment.
pub data Separator { shape: Shape, points: Direction, is_thin: Bool = false }

pub fn draw(cell: Cell, separator: Separator) -> Bitmap {
  claim result.width == cell.width and result.height == cell.height
  claim every y in 0..cell.height {
    every x in 0..cell.width { result.at(x, y) == coverage(cell, separator, x, y) }
  }

  of_pixels(cell.width, cell.height, (x, y) => coverage(cell, separator, x, y))
}

pub fn coverage(cell: Cell, separator: Separator, x: Size, y: Size) -> u8 {
  column = if separator.points is :right { x } else { cell.width - 1 - x }
  row = min(y, cell.height - 1 - y)

  // Grays here would show as a hairline beside the segment.
  if column == 0 and not separator.is_thin { return solid }
  coverage_of(match separator.shape {
    :arrow => arrow_share(cell, separator.is_thin, column, row)
    :cap => cap_share(cell, separator.is_thin, column, row)
  })
}

// Stretched to twice its height, an arrow's upper half is ◣, and each pixel becomes two. In the
// middle row of an odd cell, the second is the mirror image of the first.
fn arrow_share(cell: Cell, is_thin: Bool, x: Int, y: Int) -> F64 {
  first = stretched_share(cell, is_thin, x, 2 * y)
  second = stretched_share(cell, is_thin, x, min(2 * y + 1, cell.height - 1))
  (first + second) / 2.0
}

fn stretched_share(cell: Cell, is_thin: Bool, x: Int, y: Int) -> F64 {
  slope = slope_of(cell)
  depth = slope.depth(x, y)
  if not is_thin { return slope.share_below(depth) }

  // A light line's thickness before the stretch, on the scale of `depth`.
  thickness =
    2.0 * F64(cell.light) * (4.0 * slope.width * slope.width + slope.height * slope.height).sqrt()
  slope.share_below(depth) - slope.share_below(depth - thickness)
}

// The quarter circle's center is on the left edge. Below that, the outline runs straight down.
fn cap_share(cell: Cell, is_thin: Bool, x: Int, y: Int) -> F64 {
  radius = min(F64(cell.width), F64(cell.height) / 2.0)
  (dx, dy) = (F64(x) + 0.5, max(0.0, radius - (F64(y) + 0.5)))
  inner = if is_thin { radius - F64(cell.light) } else { 0.0 }
  share_between((dx * dx + dy * dy).sqrt(), inner, radius)
}
