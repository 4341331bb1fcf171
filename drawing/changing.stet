// Changes one cell of a grid that's already painted, by painting just the cells that it can affect.

part of painting

// This and its wrapper are inline so that `changing_never_panics` can follow its limit on size
// here.
pub inline fn change_cell(
  edit picture: Bitmap,
  cell: Cell,
  edit grid: Grid,
  column: Int,
  row: Int,
  glyph: Glyph?,
  origin: Origin,
) -> Rect? {
  require 0 <= column < grid.columns, 0 <= row < grid.rows

  spec was_right_size = is_size_of(old picture, cell, old grid)
  spec was_up_to_date = is_painted(old picture, Scene { cell, grid: old grid, origin })
  claim is_set(grid, old grid, column, row, glyph)
  claim if was_up_to_date or not was_right_size {
    is_painted(picture, Scene { cell, grid, origin })
  }

  // However large the grid is, at most nine cells are painted.
  claim if was_right_size { paint never called }
  claim paint_cell.calls.size <= 9

  claim if was_right_size { bounds_changes(result, old picture, picture) }
  claim if not was_right_size {
    result is some(area)
      and area.x.start == 0
      and area.x.end == picture.width
      and area.y.start == 0
      and area.y.end == picture.height
  }

  // A diagonal's joints come and go with it, and they lie partly in the cells around it.
  reach = if is_diagonal(grid.get(column, row)) or is_diagonal(glyph) { 1 } else { 0 }
  grid.set(column, row, glyph)

  scene = Scene { cell, grid, origin }
  if not scene.fits(picture) {
    paint(edit picture, scene)
    return Rect {
      x: Span { start: 0, end: picture.width },
      y: Span { start: 0, end: picture.height },
    }
  }

  cells = Rect { x: around(column, reach, grid.columns), y: around(row, reach, grid.rows) }
  proof a_change_stays_near(scene, old grid, column, row, glyph, cells)
  repaint_cells(edit picture, scene, cells)
}

// The columns or rows that are within reach of one, out of so many.
fn around(at: Size, reach: Size, count: Size) -> Span {
  Span { start: max(at - reach, 0), end: min(at + reach + 1, count) }
}

// Paints these columns and rows again, and returns the smallest rectangle around what changed.
fn repaint_cells(edit picture: Bitmap, scene: Scene, cells: Rect) -> Rect? {
  proved require is_size_of(picture, scene.cell, scene.grid)
  proved require cells.x.end <= scene.grid.columns, cells.y.end <= scene.grid.rows
  proved require cells.x.end - cells.x.start <= 3, cells.y.end - cells.y.start <= 3
  claim never panics
  claim paint_cell.calls.size <= 9
  claim has_cells(picture, old picture, scene, cells, 0, cells.y.end)
  claim bounds_changes(result, old picture, picture)

  var changed: Rect? = none
  for row in cells.y.start..cells.y.end {
    invariant paint_cell.calls.size <= 3 * (row - cells.y.start)

    for column in cells.x.start..cells.x.end {
      invariant has_cells(picture, old picture, scene, cells, column, row)
      invariant bounds_changes(changed, old picture, picture)

      spec before = picture
      tile = paint_cell(scene, column, row)
      pasted = paste(edit picture, tile, column * scene.cell.width, row * scene.cell.height)
      proof cell_is_pasted(picture, before, tile, scene, column, row)
      proof changes_add_up(changed, pasted, old picture, before, picture)
      changed = enclose(changed, pasted)
    }
  }

  changed
}

// Returns one cell of the picture that `paint` makes. It only looks at that cell and those around
// it.
fn paint_cell(scene: Scene, column: Size, row: Size) -> Bitmap {
  require column < scene.grid.columns, row < scene.grid.rows

  claim never panics
  claim is_tile_of(result, scene, column, row)

  Scene { cell, grid, .. } = scene
  var tile = if grid.get(column, row) is some(glyph) {
    draw_in_phase(cell, glyph, scene.phase(column, row))
  } else {
    Bitmap.new(cell.width, cell.height)
  }

  spec own = tile
  prove own.width == cell.width and own.height == cell.height
  prove every y in 0..cell.height, x in 0..cell.width {
    own.at(x, y)
      == tile_pixel(cell, grid.get(column, row), phase_in(scene, column, row), y * cell.width + x)
  }

  join_corner(edit tile, scene, column, row, 0, 0)
  join_corner(edit tile, scene, column + 1, row, cell.width, 0)
  join_corner(edit tile, scene, column, row + 1, 0, cell.height)
  join_corner(edit tile, scene, column + 1, row + 1, cell.width, cell.height)
  prove every y in 0..cell.height, x in 0..cell.width {
    tile.at(x, y) == painted_pixel(scene, column * cell.width + x, row * cell.height + y)
  } by {
    index_splits(column, x, cell.width)
    index_splits(row, y, cell.height)
  }

  tile
}

// Adds any joints at a cell's top left corner, which is at this position in the tile. It's inline
// because most corners have none, and a call would cost more than finding that out.
inline fn join_corner(
  edit tile: Bitmap,
  scene: Scene,
  column: Int,
  row: Int,
  corner_x: Size,
  corner_y: Size,
) {
  spec left = column * scene.cell.width - corner_x
  spec top = row * scene.cell.height - corner_y
  claim never panics
  claim tile.width == old tile.width and tile.height == old tile.height
  claim every y in 0..tile.height {
    every x in 0..tile.width {
      ink = joint_pixel(scene.cell, scene.grid, column, row, left + x, top + y)
      tile.at(x, y) == max((old tile).at(x, y), ink)
    }
  }

  Scene { cell, grid, .. } = scene
  if not (1 <= column < grid.columns and 1 <= row < grid.rows) { return }
  joints = joints_between(
    slants_of(grid.get(column - 1, row - 1)),
    slants_of(grid.get(column, row - 1)),
    slants_of(grid.get(column - 1, row)),
    slants_of(grid.get(column, row)),
  )
  if joints.falls {
    add_clipped_joint(edit tile, joint(cell, :falling), corner_x, corner_y)
  }

  if joints.rises {
    add_clipped_joint(edit tile, joint(cell, :rising), corner_x, corner_y)
  }
}

// Adds as much of a joint as lies in the tile. `add_joint` in painting.stet is the same without the
// clipping, which would slow `paint`. A change to one belongs in both.
fn add_clipped_joint(edit tile: Bitmap, piece: Bitmap, corner_x: Size, corner_y: Size) {
  claim never panics
  claim tile.width == old tile.width and tile.height == old tile.height
  claim every y in 0..tile.height {
    every x in 0..tile.width {
      tile.at(x, y) == max((old tile).at(x, y), centered(piece, x - corner_x, y - corner_y))
    }
  }

  (left, top) = (corner_x - piece.width / 2, corner_y - piece.height / 2)
  for y in max(top, 0)..min(top + piece.height, tile.height) {
    for x in max(left, 0)..min(left + piece.width, tile.width) {
      invariant has_piece(tile, old tile, piece, corner_x, corner_y, x, y)

      darken(edit tile, x, y, piece.at(x - left, y - top))
    }
  }
}
