// Changes one cell of a grid that's already painted, by painting just the cells that it can affect.

part of painting

pub fn change_cell(
  edit picture: Bitmap,
  cell: Cell,
  edit grid: Grid,
  first_column: Int,
  first_row: Int,
  column: Int,
  row: Int,
  glyph: Glyph?,
) -> Rect? {
  require 0 <= column < grid.columns, 0 <= row < grid.rows

  // A diagonal's joints come and go with it, and they lie partly in the cells around it.
  reach = if is_diagonal(grid.get(column, row)) or is_diagonal(glyph) { 1 } else { 0 }
  grid.set(column, row, glyph)

  if picture.width != grid.columns * cell.width or picture.height != grid.rows * cell.height {
    paint(edit picture, cell, grid, first_column, first_row)
    return Rect {
      x: Span { start: 0, end: picture.width },
      y: Span { start: 0, end: picture.height },
    }
  }

  cells = Rect { x: around(column, reach, grid.columns), y: around(row, reach, grid.rows) }
  repaint_cells(edit picture, cell, grid, first_column, first_row, cells)
}

// The columns or rows that are within reach of one, out of so many.
fn around(at: Size, reach: Size, count: Size) -> Span {
  Span { start: max(at - reach, 0), end: min(at + reach + 1, count) }
}

// Paints these columns and rows again, and returns the smallest rectangle around what changed.
fn repaint_cells(
  edit picture: Bitmap,
  cell: Cell,
  grid: Grid,
  first_column: Int,
  first_row: Int,
  cells: Rect,
) -> Rect? {
  var changed: Rect? = none
  for row in cells.y.start..cells.y.end {
    for column in cells.x.start..cells.x.end {
      tile = paint_cell(cell, grid, first_column, first_row, column, row)
      changed = enclose(changed, paste(edit picture, tile, column * cell.width, row * cell.height))
    }
  }

  changed
}

// Returns one cell of the picture that `paint` makes. It only looks at that cell and those around
// it.
fn paint_cell(
  cell: Cell,
  grid: Grid,
  first_column: Int,
  first_row: Int,
  column: Size,
  row: Size,
) -> Bitmap {
  require column < grid.columns, row < grid.rows

  var tile = if grid.get(column, row) is some(glyph) {
    glyphs.draw(
      cell,
      glyph,
      (first_column.floor_mod(2) + column) % 2,
      (first_row.floor_mod(2) + row) % 2,
    )
  } else {
    Bitmap.new(cell.width, cell.height)
  }

  join_corner(edit tile, cell, grid, column, row, 0, 0)
  join_corner(edit tile, cell, grid, column + 1, row, cell.width, 0)
  join_corner(edit tile, cell, grid, column, row + 1, 0, cell.height)
  join_corner(edit tile, cell, grid, column + 1, row + 1, cell.width, cell.height)
  tile
}

// Adds any joints at a cell's top left corner, which is at this position in the tile.
fn join_corner(
  edit tile: Bitmap,
  cell: Cell,
  grid: Grid,
  column: Int,
  row: Int,
  corner_x: Size,
  corner_y: Size,
) {
  if not (1 <= column < grid.columns and 1 <= row < grid.rows) { return }
  if is_falling(grid.get(column - 1, row - 1)) and is_falling(grid.get(column, row)) {
    add_clipped_joint(edit tile, joint(cell, :falling), corner_x, corner_y)
  }

  if is_rising(grid.get(column - 1, row)) and is_rising(grid.get(column, row - 1)) {
    add_clipped_joint(edit tile, joint(cell, :rising), corner_x, corner_y)
  }
}

fn is_diagonal(entry: Glyph?) -> Bool { entry is some(:diagonal(_)) }

fn is_falling(entry: Glyph?) -> Bool { entry is some(:diagonal(diagonal)) and diagonal.falls }

fn is_rising(entry: Glyph?) -> Bool { entry is some(:diagonal(diagonal)) and diagonal.rises }

// Adds as much of a joint as lies in the tile. `add_joint` doesn't clip, as that would slow
// `paint`.
fn add_clipped_joint(edit tile: Bitmap, piece: Bitmap, corner_x: Size, corner_y: Size) {
  (left, top) = (corner_x - piece.width / 2, corner_y - piece.height / 2)
  for y in max(top, 0)..min(top + piece.height, tile.height) {
    for x in max(left, 0)..min(left + piece.width, tile.width) {
      darken(edit tile, x, y, piece.at(x - left, y - top))
    }
  }
}
