// What changing one cell does to a grid and its picture, and which pixels have to be sent.

part of proved

spec fn is_right_size(picture: Bitmap, cell: Cell, grid: Grid) -> Bool {
  picture.width == grid.columns * cell.width and picture.height == grid.rows * cell.height
}

// The picture has either been painted from the grid, or is any picture of the wrong size. The
// result is a new painting of the changed grid.
pub fn a_change_matches_painting_again(
  edit picture: Bitmap,
  cell: Cell,
  edit grid: Grid,
  column: Int,
  row: Int,
  glyph: Glyph?,
  first_column: Int,
  first_row: Int,
) -> Bitmap {
  claim picture.width == result.width and picture.height == result.height
  claim every y in 0..picture.height, x in 0..picture.width { picture.at(x, y) == result.at(x, y) }

  if picture.width == grid.columns * cell.width and picture.height == grid.rows * cell.height {
    repaint(edit picture, cell, grid, first_column, first_row)
  }

  _ = change_cell(edit picture, cell, edit grid, column, row, glyph, first_column, first_row)
  paint(cell, grid, first_column, first_row)
}

// These hold for any picture, even one that's out of date.
pub fn a_change_reports_just_what_changed(
  edit picture: Bitmap,
  cell: Cell,
  edit grid: Grid,
  column: Int,
  row: Int,
  glyph: Glyph?,
  first_column: Int,
  first_row: Int,
) -> Rect? {
  spec before = old picture
  spec was_right_size = is_right_size(before, cell, old grid)

  // The grid takes the glyph, and keeps its others.
  claim grid.columns == old grid.columns and grid.rows == old grid.rows
  claim every y in 0..grid.rows, x in 0..grid.columns {
    grid.get(x, y) == if x == column and y == row { glyph } else { (old grid).get(x, y) }
  }

  // No pixel outside the rectangle changes.
  claim is_right_size(picture, cell, grid)
  claim if was_right_size {
    every y in 0..picture.height, x in 0..picture.width {
      (result is some(area) and area.has(x, y)) or picture.at(x, y) == before.at(x, y)
    }
  }

  // The rectangle is in the picture, and each of its four edges has a pixel that changed.
  claim if result is some(area) {
    area.x.start < area.x.end <= picture.width and area.y.start < area.y.end <= picture.height
  }

  claim if was_right_size and result is some(area) {
    (any y in 0..picture.height { picture.at(area.x.start, y) != before.at(area.x.start, y) })
      and (any y in 0..picture.height {
        picture.at(area.x.end - 1, y) != before.at(area.x.end - 1, y)
      })
      and (any x in 0..picture.width { picture.at(x, area.y.start) != before.at(x, area.y.start) })
      and (any x in 0..picture.width {
        picture.at(x, area.y.end - 1) != before.at(x, area.y.end - 1)
      })
  }

  // A picture of the wrong size is all sent.
  claim if not was_right_size {
    result is some(area) and every y in 0..picture.height, x in 0..picture.width { area.has(x, y) }
  }

  change_cell(edit picture, cell, edit grid, column, row, glyph, first_column, first_row)
}

// `number_of` is where a grid remembers a glyph that it hasn't seen.
pub fn changing_never_panics(
  edit picture: Bitmap,
  cell: Cell,
  edit grid: Grid,
  column: Int,
  row: Int,
  glyph: Glyph?,
  first_column: Int,
  first_row: Int,
) -> Rect? {
  proved require fits_in_a_bitmap(cell, grid), 0 <= column < grid.columns, 0 <= row < grid.rows
  claim never panics except [Grid.number_of]

  change_cell(edit picture, cell, edit grid, column, row, glyph, first_column, first_row)
}
