// Triangles that fill half of the cell, corner to corner.

import ./bitmap { Bitmap, coverage_of, of_pixels, solid }
import ./cell { Cell }
import ./diagonals { slope_of }

// The corner that's filled, as in ◤, ◥, ◣ and ◢.
pub type Triangle = upper_left | upper_right | lower_left | lower_right

// The triangle that fills the rest of the cell.
pub table Triangle.complement(self) -> Triangle {
  :upper_left  => :lower_right
  :upper_right => :lower_left
  :lower_left  => :upper_right
  :lower_right => :upper_left
}

pub fn draw(cell: Cell, triangle: Triangle) -> Bitmap {
  claim result.width == cell.width and result.height == cell.height
  claim every y in 0..cell.height {
    every x in 0..cell.width { result.at(x, y) == coverage(cell, triangle, x, y) }
  }

  of_pixels(cell.width, cell.height, (x, y) => coverage(cell, triangle, x, y))
}

// Only a lower triangle's share is rounded. An upper one has what's left, so the two always add up.
fn coverage(cell: Cell, triangle: Triangle, x: Size, y: Size) -> u8 {
  mirrored_x = cell.width - 1 - x
  match triangle {
    :lower_left => lower_left(cell, x, y)
    :lower_right => lower_left(cell, mirrored_x, y)
    :upper_right => solid - lower_left(cell, x, y)
    :upper_left => solid - lower_left(cell, mirrored_x, y)
  }
}

fn lower_left(cell: Cell, x: Int, y: Int) -> u8 {
  slope = slope_of(cell)
  coverage_of(slope.share_below(slope.depth(x, y)))
}
