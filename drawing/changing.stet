// Paints single cells, for changes to a picture that's already painted.

part of painting

// Returns one cell of the picture that `paint` makes. It only looks at that cell and those around
// it.
fn paint_cell(
  cell: Cell,
  grid: Grid,
  first_column: Int,
  first_row: Int,
  column: Size,
  row: Size,
) -> Bitmap {
  require column < grid.columns, row < grid.rows

  var tile = if grid.get(column, row) is some(glyph) {
    glyphs.draw(
      cell,
      glyph,
      (first_column.floor_mod(2) + column) % 2,
      (first_row.floor_mod(2) + row) % 2,
    )
  } else {
    Bitmap.new(cell.width, cell.height)
  }

  join_corner(edit tile, cell, grid, column, row, 0, 0)
  join_corner(edit tile, cell, grid, column + 1, row, cell.width, 0)
  join_corner(edit tile, cell, grid, column, row + 1, 0, cell.height)
  join_corner(edit tile, cell, grid, column + 1, row + 1, cell.width, cell.height)
  tile
}

// Adds any joints at a cell's top left corner, which is at this position in the tile.
fn join_corner(
  edit tile: Bitmap,
  cell: Cell,
  grid: Grid,
  column: Int,
  row: Int,
  corner_x: Size,
  corner_y: Size,
) {
  if not (1 <= column < grid.columns and 1 <= row < grid.rows) { return }
  if is_falling(grid.get(column - 1, row - 1)) and is_falling(grid.get(column, row)) {
    add_clipped_joint(edit tile, joint(cell, :falling), corner_x, corner_y)
  }

  if is_rising(grid.get(column - 1, row)) and is_rising(grid.get(column, row - 1)) {
    add_clipped_joint(edit tile, joint(cell, :rising), corner_x, corner_y)
  }
}

fn is_falling(entry: Glyph?) -> Bool { entry is some(:diagonal(diagonal)) and diagonal.falls }

fn is_rising(entry: Glyph?) -> Bool { entry is some(:diagonal(diagonal)) and diagonal.rises }

// Adds as much of a joint as lies in the tile. `add_joint` doesn't clip, as that would slow
// `paint`.
fn add_clipped_joint(edit tile: Bitmap, piece: Bitmap, corner_x: Size, corner_y: Size) {
  (left, top) = (corner_x - piece.width / 2, corner_y - piece.height / 2)
  for y in max(top, 0)..min(top + piece.height, tile.height) {
    for x in max(left, 0)..min(left + piece.width, tile.width) {
      darken(edit tile, x, y, piece.at(x - left, y - top))
    }
  }
}
