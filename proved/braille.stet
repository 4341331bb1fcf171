// Where braille has its dots.

part of proved

// Where each column and row of octant parts starts. The last is the cell's far edge.
spec fn column_edges(cell: Cell) -> [Int; 3] { [0, cell.width / 2, cell.width] }

spec fn row_edges(cell: Cell) -> [Int; 5] {
  quarter = if cell.height == 1 { 0 } else { max(1, (cell.height + 1) / 4) }
  [0, quarter, cell.height / 2, cell.height - quarter, cell.height]
}

// Half of the smallest width or height of a part that has pixels, rounded up.
spec fn dot_side(cell: Cell) -> Int {
  (across, down) = (column_edges(cell), row_edges(cell))
  var smallest = across[2] - across[1]
  for size in [across[1], down[1], down[2] - down[1], down[3] - down[2], down[4] - down[3]] {
    if size > 0 { smallest = min(smallest, size) }
  }

  (smallest + 1) / 2
}

// Whether a pixel is in a square at the middle of its own octant part, and that's one of the dots.
spec fn is_in_dot(cell: Cell, dots: Dots, x: Int, y: Int) -> Bool {
  (column, row) = (part_column(cell, x), octant_row(cell, y))
  has_dot(dots, column, row)
    and is_across_dot(cell, column_edges(cell)[column], column_edges(cell)[column + 1], x)
    and is_across_dot(cell, row_edges(cell)[row], row_edges(cell)[row + 1], y)
}

spec fn has_dot(dots: Dots, column: Int, row: Int) -> Bool {
  require 0 <= row < 4

  has_number(dots, if column == 0 { [1, 2, 3, 7][row] } else { [4, 5, 6, 8][row] })
}

spec fn is_across_dot(cell: Cell, start: Int, end: Int, at: Int) -> Bool {
  start <= at < end and is_in_middle(dot_side(cell), end - start, at - start)
}

pub proof fn braille_has_just_its_dots(cell: Cell, dots: Dots, x: Int, y: Int) {
  require 0 <= x < cell.width, 0 <= y < cell.height

  spec column = part_column(cell, x)
  spec row = octant_row(cell, y)
  claim column_edges(cell)[column] <= x < column_edges(cell)[column + 1]
  claim row_edges(cell)[row] <= y < row_edges(cell)[row + 1]
  claim draw(cell, :braille(dots)).at(x, y) == if is_in_dot(cell, dots, x, y) { 255 } else { 0 }

  dots_are_in_their_parts(dots, column, row)
  dots_are_centered(cell, x, y)
}

proof fn dots_are_in_their_parts(dots: Dots, column: Int, row: Int) {
  require 0 <= column < 2, 0 <= row < 4

  claim has_bit(braille.parts_with(dots), 2 * row + column) == has_dot(dots, column, row)
}

proof fn dots_are_centered(cell: Cell, x: Size, y: Size) {
  spec spans = braille.lay_out(cell)
  claim every i in 0..2 {
    spans.0[i].has(x) == is_across_dot(cell, column_edges(cell)[i], column_edges(cell)[i + 1], x)
  }

  claim every i in 0..4 {
    spans.1[i].has(y) == is_across_dot(cell, row_edges(cell)[i], row_edges(cell)[i + 1], y)
  }
}

// A part's last column and last row are blank, so they lie between any two dots, even across cells.
pub proof fn no_two_dots_touch(cell: Cell, dots: Dots, x: Int, y: Int) {
  require cell.width >= 4, cell.height >= 8, 0 <= x < cell.width, 0 <= y < cell.height

  spec ends_column = x == cell.width - 1 or part_column(cell, x + 1) != part_column(cell, x)
  spec ends_row = y == cell.height - 1 or octant_row(cell, y + 1) != octant_row(cell, y)
  claim if ends_column or ends_row { draw(cell, :braille(dots)).at(x, y) == 0 }

  braille_has_just_its_dots(cell, dots, x, y)
}
