// What a painted grid shows, and that painting doesn't crash.

part of proved

// A list holds at most 2^48 bytes, which is more memory than a machine has.
spec fn fits_in_a_bitmap(cell: Cell, grid: Grid) -> Bool {
  (width, height) = (grid.columns * cell.width, grid.rows * cell.height)
  width <= 1 << 48 and height <= 1 << 48 and width * height <= 1 << 48
}

pub fn painting_never_panics(
  edit picture: Bitmap,
  cell: Cell,
  grid: Grid,
  column: Int,
  row: Int,
) -> Bitmap {
  proved require fits_in_a_bitmap(cell, grid)
  claim never panics

  repaint(edit picture, cell, grid, column, row)
  paint(cell, grid, column, row)
}

// The darkest ink that a joint at one of a cell's four corners puts on a pixel of the picture.
spec fn joint_ink(cell: Cell, grid: Grid, column: Int, row: Int, x: Int, y: Int) -> u8 {
  max(
    max(joint_pixel(cell, grid, column, row, x, y), joint_pixel(cell, grid, column + 1, row, x, y)),
    max(
      joint_pixel(cell, grid, column, row + 1, x, y),
      joint_pixel(cell, grid, column + 1, row + 1, x, y),
    ),
  )
}

// A cell's own bitmap, at this column and row of the screen.
spec fn own_ink(cell: Cell, entry: Glyph?, column: Int, row: Int, x: Int, y: Int) -> u8 {
  require Int.min_value() <= column <= Int.max_value(), Int.min_value() <= row <= Int.max_value()
  require 0 <= x < cell.width, 0 <= y < cell.height

  if entry is some(glyph) { draw(cell, glyph, column, row).at(x, y) } else { 0 }
}

fn repainted(take picture: Bitmap, cell: Cell, grid: Grid, column: Int, row: Int) -> Bitmap {
  repaint(edit picture, cell, grid, column, row)
  picture
}

// Every pixel of a painted grid, whose first cell is at `first_column` and `first_row` on the
// screen. It's the same if the grid is painted over an earlier picture.
pub proof fn a_painted_cell_shows_its_own_bitmap(
  earlier: Bitmap,
  cell: Cell,
  grid: Grid,
  first_column: Int,
  first_row: Int,
  column: Int,
  row: Int,
  x: Int,
  y: Int,
) {
  require 0 <= column < grid.columns,
    0 <= row < grid.rows,
    0 <= x < cell.width,
    0 <= y < cell.height
  require Int.min_value() <= first_column, first_column + column <= Int.max_value()
  require Int.min_value() <= first_row, first_row + row <= Int.max_value()

  spec size = (grid.columns * cell.width, grid.rows * cell.height)
  spec picture_x = column * cell.width + x
  spec picture_y = row * cell.height + y
  spec own = own_ink(cell, grid.get(column, row), first_column + column, first_row + row, x, y)
  spec expected = max(own, joint_ink(cell, grid, column, row, picture_x, picture_y))
  claim if paint(cell, grid, first_column, first_row) returns picture {
    picture.width == size.0
      and picture.height == size.1
      and picture.at(picture_x, picture_y) == expected
  }

  claim if repainted(earlier, cell, grid, first_column, first_row) returns picture {
    picture.width == size.0
      and picture.height == size.1
      and picture.at(picture_x, picture_y) == expected
  }

  index_splits(column, x, cell.width)
  index_splits(row, y, cell.height)
  a_tile_is_the_own_bitmap(
    cell,
    grid.get(column, row),
    first_column + column,
    first_row + row,
    x,
    y,
  )
  spec origin = Origin { column: first_column, row: first_row }
  prove own == painting.own_pixel(Scene { cell, grid, origin }, picture_x, picture_y)
  prove joint_ink(cell, grid, column, row, picture_x, picture_y)
    == painting.joints_before(cell, grid, 0, grid.rows, picture_x, picture_y)
}

// A tile is drawn for column and row 0 or 1, which looks the same as anywhere else that's as odd.
proof fn a_tile_is_the_own_bitmap(
  cell: Cell,
  entry: Glyph?,
  column: Int,
  row: Int,
  x: Int,
  y: Int,
) {
  require Int.min_value() <= column <= Int.max_value(), Int.min_value() <= row <= Int.max_value()
  require 0 <= x < cell.width, 0 <= y < cell.height

  spec phase = painting.phase_of(column, row)
  claim painting.tile_pixel(cell, entry, phase, y * cell.width + x)
    == own_ink(cell, entry, column, row, x, y)

  if entry is some(glyph) {
    prove painting.tile_pixel(cell, entry, phase, y * cell.width + x)
      == draw(cell, glyph, phase % 2, phase / 2).at(x, y)
    if glyph is :shade(shade) {
      prove ((column * cell.width + x) % 2 == 0) == ((phase % 2 * cell.width + x) % 2 == 0)
      prove ((row * cell.height + y) % 2 == 0) == ((phase / 2 * cell.height + y) % 2 == 0)
      shades_have_no_seams(cell, shade, column, row, x, y)
      shades_have_no_seams(cell, shade, phase % 2, phase / 2, x, y)
    }
  }
}
