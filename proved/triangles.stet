// What each corner triangle covers, and that it fills a cell with its complement.

part of proved

pub proof fn opposite_triangles_fill_a_cell_once(cell: Cell, triangle: Triangle, x: Int, y: Int) {
  require 0 <= x < cell.width, 0 <= y < cell.height

  claim draw(cell, :triangle(triangle)).at(x, y)
      + draw(cell, :triangle(triangle.complement())).at(x, y)
    == 255
}

// How far a pixel's center is inside a triangle's slanted side. It's scaled so that the pixel's
// furthest corners are the cell's width plus its height either side of that.
spec fn depth_in(cell: Cell, triangle: Triangle, x: Int, y: Int) -> Int {
  (across, down) = (cell.height * (2 * x + 1), cell.width * (2 * y + 1))
  match triangle {
    :upper_left => 2 * cell.width * cell.height - across - down
    :upper_right => across - down
    :lower_left => down - across
    :lower_right => across + down - 2 * cell.width * cell.height
  }
}

// A blank cell and a full one would add up too, so this says what each triangle is.
pub proof fn a_triangle_fills_its_own_corner(cell: Cell, triangle: Triangle, x: Int, y: Int) {
  require 0 <= x < cell.width, 0 <= y < cell.height

  spec depth = depth_in(cell, triangle, x, y)
  claim if depth >= cell.width + cell.height { draw(cell, :triangle(triangle)).at(x, y) == 255 }
  claim if depth <= -(cell.width + cell.height) { draw(cell, :triangle(triangle)).at(x, y) == 0 }
}
