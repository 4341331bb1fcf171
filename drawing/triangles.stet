// Triangles that fill half of the cell, corner to corner.

import ./bitmap { Bitmap, blank, coverage_of, of_pixels, solid }
import ./cell { Cell }
import ./diagonals { Slope, slope_of }

// The corner that's filled, as in ◤, ◥, ◣ and ◢.
pub type Triangle = upper_left | upper_right | lower_left | lower_right

// The triangle that fills the rest of the cell.
pub table Triangle.complement(self) -> Triangle {
  :upper_left  => :lower_right
  :upper_right => :lower_left
  :lower_left  => :upper_right
  :lower_right => :upper_left
}

pub fn draw(cell: Cell, triangle: Triangle) -> Bitmap {
  claim result.width == cell.width and result.height == cell.height
  claim every y in 0..cell.height {
    every x in 0..cell.width { result.at(x, y) == coverage(cell, triangle, x, y) }
  }

  of_pixels(cell.width, cell.height, (x, y) => coverage(cell, triangle, x, y))
}

// Only a lower triangle's share is rounded. An upper one has what's left, so the two always add up.
fn coverage(cell: Cell, triangle: Triangle, x: Size, y: Size) -> u8 {
  require x < cell.width, y < cell.height

  mirrored_x = cell.width - 1 - x
  match triangle {
    :lower_left => lower_left(cell, x, y)
    :lower_right => lower_left(cell, mirrored_x, y)
    :upper_right => solid - lower_left(cell, x, y)
    :upper_left => solid - lower_left(cell, mirrored_x, y)
  }
}

fn lower_left(cell: Cell, x: Size, y: Size) -> u8 {
  require x < cell.width, y < cell.height

  spec depth = cell.width * (2 * y + 1) - cell.height * (2 * x + 1)
  claim if depth >= cell.width + cell.height { result == solid }
  claim if depth <= -(cell.width + cell.height) { result == blank }

  slope = slope_of(cell)
  prove if depth >= cell.width + cell.height {
    slope.depth(x, y) >= slope.width + slope.height - 0.001
  }

  prove if depth <= -(cell.width + cell.height) {
    slope.depth(x, y) <= 0.001 - slope.width - slope.height
  }

  proof share_off_line(slope, slope.depth(x, y))
  coverage_of(slope.share_below(slope.depth(x, y)))
}

// The margins allow for rounding.
proof fn share_off_line(slope: Slope, depth: F64) {
  require 1.0 <= slope.width <= 65_535.0, 1.0 <= slope.height <= 65_535.0, depth.abs() <= 1e11

  spec is_below = depth >= slope.width + slope.height - 0.001
  spec is_above = depth <= 0.001 - slope.width - slope.height
  claim if is_below { coverage_of(slope.share_below(depth)) == solid }
  claim if is_above { coverage_of(slope.share_below(depth)) == blank }

  if is_below or is_above {
    spec corner = max(0.0, slope.width + slope.height - depth.abs())
    prove depth.abs() > (slope.width - slope.height).abs()
    prove 0.0 <= corner <= 0.01
  }
}
