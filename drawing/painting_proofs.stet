// The definitions that the claims in painting.stet use, and the steps that its loops need.

part of painting

// A pixel of the picture that `paint` makes.
spec fn painted_pixel(scene: Scene, x: Int, y: Int) -> u8 {
  max(own_pixel(scene, x, y), joints_before(scene.cell, scene.grid, 0, scene.grid.rows, x, y))
}

spec fn is_painted(picture: Bitmap, scene: Scene) -> Bool {
  is_size_of(picture, scene.cell, scene.grid) and every y in 0..picture.height {
    every x in 0..picture.width { picture.at(x, y) == painted_pixel(scene, x, y) }
  }
}

// A byte of the bitmap that `draw` returns for a palette's entry.
pub spec fn tile_pixel(cell: Cell, entry: Glyph?, phase: Int, i: Int) -> u8 {
  opaque
  glyph = entry else return blank
  if not (0 <= phase < phases) { return blank }
  glyphs.draw(cell, glyph, phase % 2, phase / 2).pixels.get(i) else blank
}

spec fn has_tile(pixels: [u8], start: Int, cell: Cell, entry: Glyph?, phase: Int) -> Bool {
  start >= 0
    and start + cell.width * cell.height + longest_copy <= pixels.size
    and every i in start..start + cell.width * cell.height {
      pixels[i] == tile_pixel(cell, entry, phase, i - start)
    }
}

spec fn Tiles.is_valid(self, cell: Cell, grid: Grid) -> Bool {
  @starts.size == grid.palette.size * phases and every i in 0..@starts.size {
    if @starts[i] is some(start) {
      has_tile(@pixels, start, cell, grid.palette[i / phases], i % phases)
    }
  }
}

// Whether the first lines of pixels in a row of cells have been copied from their tiles.
spec fn has_lines(out: [u8], tiles: [u8], starts: [Size], cell: Cell, count: Int) -> Bool {
  every y in 0..count {
    every x in 0..starts.size * cell.width { is_copied(out, tiles, starts, cell, x, y) }
  }
}

spec fn is_copied(out: [u8], tiles: [u8], starts: [Size], cell: Cell, x: Int, y: Int) -> Bool {
  start = starts.get(x / cell.width) else return false
  out.get(y * (starts.size * cell.width) + x) == tiles.get(y * cell.width + start + x % cell.width)
}

spec fn is_size_of(picture: Bitmap, cell: Cell, grid: Grid) -> Bool {
  picture.width == grid.columns * cell.width and picture.height == grid.rows * cell.height
}

pub spec fn phase_of(column: Int, row: Int) -> Int {
  (if column % 2 == 0 { 0 } else { 1 }) + (if row % 2 == 0 { 0 } else { 2 })
}

// The phase of one of a grid's cells.
spec fn phase_in(scene: Scene, column: Int, row: Int) -> Int {
  phase_of(scene.origin.column + column, scene.origin.row + row)
}

// A pixel of the picture, before any joints are added.
pub spec fn own_pixel(scene: Scene, x: Int, y: Int) -> u8 {
  Scene { cell, grid, .. } = scene
  (column, row) = (x / cell.width, y / cell.height)
  if not (0 <= column < grid.columns and 0 <= row < grid.rows) { return blank }
  i = y % cell.height * cell.width + x % cell.width
  tile_pixel(cell, grid.get(column, row), phase_in(scene, column, row), i)
}

spec fn has_own_pixels(picture: Bitmap, scene: Scene, lines: Int) -> Bool {
  every y in 0..min(lines, picture.height) {
    every x in 0..picture.width { picture.at(x, y) == own_pixel(scene, x, y) }
  }
}

// A piece's coverage, this far from its center.
spec fn centered(piece: Bitmap, x: Int, y: Int) -> u8 {
  (i, j) = (x + piece.width / 2, y + piece.height / 2)
  if 0 <= i < piece.width and 0 <= j < piece.height { piece.at(i, j) } else { blank }
}

spec fn runs(entry: Glyph?, way: Diagonal) -> Bool {
  entry is some(:diagonal(diagonal)) and (diagonal == way or diagonal is :cross)
}

// The ink that joints at a cell's top left corner put on a pixel of the picture. There's a joint
// only where two diagonals meet end to end.
pub spec fn joint_pixel(cell: Cell, grid: Grid, column: Int, row: Int, x: Int, y: Int) -> u8 {
  if not (1 <= column < grid.columns and 1 <= row < grid.rows) { return blank }
  falls = runs(grid.get(column - 1, row - 1), :falling) and runs(grid.get(column, row), :falling)
  rises = runs(grid.get(column - 1, row), :rising) and runs(grid.get(column, row - 1), :rising)
  (i, j) = (x - column * cell.width, y - row * cell.height)
  max(
    if falls { centered(joint(cell, :falling), i, j) } else { blank },
    if rises { centered(joint(cell, :rising), i, j) } else { blank },
  )
}

// A pixel's ink from the corners that come before this one, row by row.
pub spec fn joints_before(cell: Cell, grid: Grid, column: Int, row: Int, x: Int, y: Int) -> u8 {
  (left, top) = (x / cell.width, y / cell.height)
  var ink = blank
  for (i, j) in [(left, top), (left + 1, top), (left, top + 1), (left + 1, top + 1)] {
    if j < row or (j == row and i < column) { ink = max(ink, joint_pixel(cell, grid, i, j, x, y)) }
  }

  ink
}

spec fn has_joints(
  now: Bitmap,
  before: Bitmap,
  cell: Cell,
  grid: Grid,
  column: Int,
  row: Int,
) -> Bool {
  now.width == before.width and now.height == before.height and every y in 0..now.height {
    every x in 0..now.width {
      now.at(x, y) == max(before.at(x, y), joints_before(cell, grid, column, row, x, y))
    }
  }
}

// Whether a piece has been added as far as a pixel, row by row, and nothing else has changed.
spec fn has_piece(
  now: Bitmap,
  before: Bitmap,
  piece: Bitmap,
  corner_x: Int,
  corner_y: Int,
  next_x: Int,
  next_y: Int,
) -> Bool {
  now.width == before.width and now.height == before.height and every y in 0..now.height {
    every x in 0..now.width {
      is_done = y < next_y or (y == next_y and x < next_x)
      now.at(x, y) == max(
        before.at(x, y),
        if is_done { centered(piece, x - corner_x, y - corner_y) } else { blank },
      )
    }
  }
}

proof fn row_is_copied(
  now: Bitmap,
  before: Bitmap,
  scene: Scene,
  row: Int,
  tiles: [u8],
  starts: [Size],
) {
  spec cell = scene.cell
  spec grid = scene.grid
  spec first = row * cell.height * now.width

  require is_size_of(now, cell, grid), is_size_of(before, cell, grid), 0 <= row < grid.rows
  require starts.size == grid.columns, 0 <= first <= now.pixels.size
  require has_own_pixels(before, scene, row * cell.height)
  require now.pixels[..first] == before.pixels[..first]
  require has_lines(now.pixels[first..], tiles, starts, cell, cell.height)
  require every i, start in starts {
    has_tile(tiles, start, cell, grid.get(i, row), phase_in(scene, i, row))
  }

  claim has_own_pixels(now, scene, (row + 1) * cell.height)

  prove (row + 1) * cell.height <= now.height

  prove every y in row * cell.height..(row + 1) * cell.height, x in 0..now.width {
    now.at(x, y) == own_pixel(scene, x, y)
  } by {
    spec line = y - row * cell.height
    spec column = x / cell.width
    spec i = line * cell.width + x % cell.width
    index_splits(row, line, cell.height)
    prove is_copied(now.pixels[first..], tiles, starts, cell, x, line)
    prove now.at(x, y) == tiles[starts[column] + i]
  }
}

proof fn corner_is_joined(
  now: Bitmap,
  before: Bitmap,
  unjoined: Bitmap,
  cell: Cell,
  grid: Grid,
  column: Int,
  row: Int,
) {
  require now.width == before.width, now.height == before.height
  require has_joints(before, unjoined, cell, grid, column, row)
  require every y in 0..now.height {
    every x in 0..now.width {
      now.at(x, y) == max(before.at(x, y), joint_pixel(cell, grid, column, row, x, y))
    }
  }

  claim has_joints(now, unjoined, cell, grid, column + 1, row)

  prove every y in 0..now.height, x in 0..now.width {
    joints_before(cell, grid, column + 1, row, x, y) == max(
      joints_before(cell, grid, column, row, x, y),
      joint_pixel(cell, grid, column, row, x, y),
    )
  } by {
    joint_stays_in_four_cells(cell, grid, column, row, x, y)
  }
}

proof fn joint_stays_in_four_cells(cell: Cell, grid: Grid, column: Int, row: Int, x: Int, y: Int) {
  require x >= 0, y >= 0
  claim joint_pixel(cell, grid, column, row, x, y) == blank
    or (column - 1 <= x / cell.width <= column and row - 1 <= y / cell.height <= row)
}
