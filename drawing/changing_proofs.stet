// The definitions that the claims in changing.stet use, and the steps that its loops need.

part of painting

// Whether a grid has this glyph in one cell, and is otherwise as it was.
spec fn is_set(now: Grid, before: Grid, column: Int, row: Int, glyph: Glyph?) -> Bool {
  now.columns == before.columns and now.rows == before.rows and every y in 0..now.rows {
    every x in 0..now.columns {
      now.get(x, y) == if x == column and y == row { glyph } else { before.get(x, y) }
    }
  }
}

spec fn is_tile_of(tile: Bitmap, scene: Scene, column: Int, row: Int) -> Bool {
  cell = scene.cell
  (left, top) = (column * cell.width, row * cell.height)
  tile.width == cell.width and tile.height == cell.height and every y in 0..cell.height {
    every x in 0..cell.width { tile.at(x, y) == painted_pixel(scene, left + x, top + y) }
  }
}

// Whether some cells have been painted as far as one, row by row, and nothing else has changed.
spec fn has_cells(
  now: Bitmap,
  before: Bitmap,
  scene: Scene,
  cells: Rect,
  next_column: Int,
  next_row: Int,
) -> Bool {
  now.width == before.width and now.height == before.height and every y in 0..now.height {
    every x in 0..now.width {
      (column, row) = (x / scene.cell.width, y / scene.cell.height)
      is_done =
        cells.has(column, row) and (row < next_row or (row == next_row and column < next_column))
      now.at(x, y) == if is_done { painted_pixel(scene, x, y) } else { before.at(x, y) }
    }
  }
}

proof fn cell_is_pasted(
  now: Bitmap,
  before: Bitmap,
  tile: Bitmap,
  scene: Scene,
  column: Size,
  row: Size,
) {
  spec left = column * scene.cell.width
  spec top = row * scene.cell.height

  require is_tile_of(tile, scene, column, row)
  require is_pasted(now, before, tile, left, top, left, top + tile.height)

  claim every y in 0..now.height, x in 0..now.width {
    is_in_cell = x / scene.cell.width == column and y / scene.cell.height == row
    now.at(x, y) == if is_in_cell { painted_pixel(scene, x, y) } else { before.at(x, y) }
  }
}

// A glyph only affects its own cell, unless it's a diagonal, which affects those around it too.
proof fn a_change_stays_near(
  scene: Scene,
  before: Grid,
  column: Size,
  row: Size,
  glyph: Glyph?,
  cells: Rect,
) {
  spec cell = scene.cell
  spec now = scene.grid

  require column < before.columns, row < before.rows, is_set(now, before, column, row, glyph)
  require cells.has(column, row)
  require if is_diagonal(before.get(column, row)) or is_diagonal(glyph) {
    cells.x == around(column, 1, now.columns) and cells.y == around(row, 1, now.rows)
  }

  claim every y in 0..now.rows * cell.height, x in 0..now.columns * cell.width {
    if not cells.has(x / cell.width, y / cell.height) {
      painted_pixel(scene, x, y) == painted_pixel(Scene { ..scene, grid: before }, x, y)
    }
  } by {
    spec i = x / cell.width
    spec j = y / cell.height
    if not cells.has(i, j) {
      glyph_stays(now, before, column, row, glyph, i, j)
      joints_stay(cell, now, before, column, row, glyph, i, j, x, y)
      joints_stay(cell, now, before, column, row, glyph, i + 1, j, x, y)
      joints_stay(cell, now, before, column, row, glyph, i, j + 1, x, y)
      joints_stay(cell, now, before, column, row, glyph, i + 1, j + 1, x, y)
    }
  }
}

// A joint can only come or go with a diagonal, at a corner of its cell.
proof fn joints_stay(
  cell: Cell,
  now: Grid,
  before: Grid,
  column: Size,
  row: Size,
  glyph: Glyph?,
  corner_column: Int,
  corner_row: Int,
  x: Int,
  y: Int,
) {
  require column < before.columns, row < before.rows, is_set(now, before, column, row, glyph)
  require if is_diagonal(before.get(column, row)) or is_diagonal(glyph) {
    not (column <= corner_column <= column + 1 and row <= corner_row <= row + 1)
  }

  claim joint_pixel(cell, now, corner_column, corner_row, x, y)
    == joint_pixel(cell, before, corner_column, corner_row, x, y)

  if 1 <= corner_column < now.columns and 1 <= corner_row < now.rows {
    glyph_stays(now, before, column, row, glyph, corner_column - 1, corner_row - 1)
    glyph_stays(now, before, column, row, glyph, corner_column, corner_row - 1)
    glyph_stays(now, before, column, row, glyph, corner_column - 1, corner_row)
    glyph_stays(now, before, column, row, glyph, corner_column, corner_row)
  }
}

proof fn glyph_stays(
  now: Grid,
  before: Grid,
  column: Size,
  row: Size,
  glyph: Glyph?,
  x: Int,
  y: Int,
) {
  require is_set(now, before, column, row, glyph), 0 <= x < now.columns, 0 <= y < now.rows

  claim now.get(x, y) == if x == column and y == row { glyph } else { before.get(x, y) }
}
