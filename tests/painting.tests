import random
import seamless { Bitmap, Cell, Diagonal, Glyph, Grid, Shade, draw, joint, paint, repaint }
import ./areas { cross_coverage, falling_line_coverage, is_rounded }
import ./inputs { Sizes, every_glyph, filled, large_cells }
import ./pictures { count_regions }

type Count = Int where 0 <= it <= 5
type Offset = Int where -3 <= it <= 3

// The plain version, which draws each cell by itself.
fn plain_paint(cell: Cell, grid: Grid, first_column: Int, first_row: Int) -> Bitmap {
  var picture = Bitmap(grid.columns * cell.width, grid.rows * cell.height)
  for row in 0..grid.rows {
    for column in 0..grid.columns {
      glyph = grid.get(column, row) else continue
      bitmap = draw(cell, glyph, first_column + column, first_row + row)
      for y in 0..cell.height {
        for x in 0..cell.width {
          at = (row * cell.height + y) * picture.width + column * cell.width + x
          picture.pixels[at] = bitmap.at(x, y)
        }
      }
    }
  }

  for row in 1..grid.rows {
    for column in 1..grid.columns {
      (x, y) = (column * cell.width, row * cell.height)
      if has(grid, column - 1, row - 1, :falling) and has(grid, column, row, :falling) {
        add_centered(edit picture, joint(cell, :falling), x, y)
      }

      if has(grid, column - 1, row, :rising) and has(grid, column, row - 1, :rising) {
        add_centered(edit picture, joint(cell, :rising), x, y)
      }
    }
  }

  picture
}

fn has(grid: Grid, column: Int, row: Int, wanted: Diagonal) -> Bool {
  grid.get(column, row) is some(:diagonal(found)) and (found == wanted or found is :cross)
}

fn add_centered(edit picture: Bitmap, piece: Bitmap, x: Int, y: Int) {
  for i, coverage in piece.pixels {
    at = (y - piece.height / 2 + i / piece.width) * picture.width
      + x
      - piece.width / 2
      + i % piece.width
    picture.pixels[at] = max(picture.pixels[at], coverage)
  }
}

test "painting matches the plain version" (
  sizes: Sizes,
  columns: Count,
  rows: Count,
  glyphs: List<Glyph?>,
  column: Offset,
  row: Offset,
) {
  grid = filled(columns, rows, glyphs)
  expect paint(sizes.cell(), grid, column, row) == plain_paint(sizes.cell(), grid, column, row)
}

test "painting matches the plain version at every width" {
  grid = Grid.of_text(each("╔░░╮\n█ ▒▒\n▓▓┼█", "█\n \n▒", "█ ▒"))
  for width in 1..=70 {
    cell = Cell(width, 3)
    expect paint(cell, grid) == plain_paint(cell, grid, 0, 0)
  }
}

test "a grid with every glyph shows each in its own cell" {
  glyphs = every_glyph()
  var grid = Grid(171, glyphs.size.ceil_div(171))
  for i, glyph in glyphs { grid.set(i % 171, i / 171, glyph) }

  cell = Cell(9, 9)
  is_same = paint(cell, grid) == plain_paint(cell, grid, 0, 0)
  expect is_same
}

test "repainting leaves nothing of the last picture" (
  sizes: Sizes,
  columns: Count,
  rows: Count,
  glyphs: List<Glyph?>,
  is_resized: Bool,
) {
  grid = filled(columns, rows, glyphs)
  expected = paint(sizes.cell(), grid)
  (width, height) = if is_resized {
    (expected.height, expected.width)
  } else {
    (expected.width, expected.height)
  }

  var picture = Bitmap { width, height, pixels: List.filled(width * height, u8(7)) }
  repaint(edit picture, sizes.cell(), grid)
  expect picture == expected
}

test "a grid with no cells makes a picture with no pixels" {
  expect paint(Cell(1, 2), Grid(0, 1)) == Bitmap(0, 2)
  expect paint(Cell(1, 2), Grid(3, 0)) == Bitmap(3, 0)
}

test "a shaded area looks like one large cell" (sizes: Sizes, shade: Shade) {
  grid = filled(3, 4, [Glyph.shade(shade)])
  expect paint(sizes.cell(), grid) == draw(Cell(3 * sizes.width, 4 * sizes.height), :shade(shade))
}

test "rows that are painted separately fit together" (sizes: Sizes) {
  cell = sizes.cell()
  line = Grid.of_text("░▒▓║")
  expect paint(cell, Grid.of_text("░▒▓║\n░▒▓║")).pixels
    == paint(cell, line).pixels + paint(cell, line, row: 1).pixels
}

test "diagonals in rows that are painted separately have no joint" {
  cell = Cell(8, 16)
  var whole = paint(cell, Grid.of_text("\u{2572} \n \u{2572}"))
  for (x, y, coverage) in [(8, 15, 79), (7, 16, 79), (8, 14, 1), (7, 17, 1)] {
    expect whole.at(x, y) == coverage
    whole.pixels[y * whole.width + x] = 0
  }

  upper = paint(cell, Grid.of_text("\u{2572} "))
  lower = paint(cell, Grid.of_text(" \u{2572}"), row: 1)
  expect upper.pixels + lower.pixels == whole.pixels
}

test "no background leaks through a table's borders" {
  // The second number is how many regions there are if double lines keep their channels.
  (text, rooms, with_channels) = each(
    ("┌─┬─┐\n│ │ │\n├─┼─┤\n│ │ │\n└─┴─┘", 4, 4),
    ("┏━┯━┓\n┃ │ ┃\n┡━╅─┨\n│ ┃ ┃\n╰─┺━┛", 4, 4),
    ("╔═╦═╗\n║ ║ ║\n╠═╬═╣\n║ ║ ║\n╚═╩═╝", 4, 5),
    ("╔═╤═╗\n║ │ ║\n╟─┼─╢\n║ │ ║\n╚═╧═╝", 4, 5),
  )

  for width in 3..=11 {
    for height in [3, 4, 5, 12] {
      cell = Cell(width, height)
      inside = if cell.separates_doubles() { with_channels } else { rooms }
      expect count_regions(paint(cell, Grid.of_text(text)), coverage => coverage < 128)
        == inside + 1
    }
  }
}

fn expect_one_line(cell: Cell) {
  var falling = Grid(3, 3), rising = Grid(3, 3)
  for i in 0..3 {
    falling.set(i, i, :diagonal(:falling))
    rising.set(2 - i, i, :diagonal(:rising))
  }

  (picture, mirrored) = (paint(cell, falling), paint(cell, rising))
  for y in 0..picture.height {
    for x in 0..picture.width {
      expect picture.at(x, y) == mirrored.at(picture.width - 1 - x, y)

      expect is_rounded(picture.at(x, y), falling_line_coverage(cell, x, y))
    }
  }
}

test "diagonals end to end make one line, as thick at the corners as anywhere" (sizes: Sizes) {
  expect_one_line(sizes.cell())
}

test "diagonals end to end make one line in large, flat and narrow cells" {
  expect_one_line(each(large_cells()))
}

test "a lattice of ╳ has the area that its lines cover, at every crossing" (sizes: Sizes) {
  cell = sizes.cell()
  picture = paint(cell, Grid.of_text("╳╳\n╳╳"))
  for y in 0..picture.height {
    for x in 0..picture.width {
      expect is_rounded(picture.at(x, y), cross_coverage(cell, x % cell.width, y % cell.height))
    }
  }
}

test "joints go only where both diagonals are" (sizes: Sizes) {
  kinds = [Glyph.diagonal(:rising), :diagonal(:falling), :diagonal(:cross), :shade(:light)]
  var rng = random.new(sizes.width * 100 + sizes.height)
  grid = filled(5, 5, List.filled_by(25, _ => some(kinds[rng.below(4)])))
  expect paint(sizes.cell(), grid) == plain_paint(sizes.cell(), grid, 0, 0)
}

test "Powerline's slanted lines are joined to diagonals" {
  cell = Cell(8, 16)
  expect paint(cell, Grid.of_text("\u{e0b9}\n \u{2572}"))
    == paint(cell, Grid.of_text("\u{2572}\n \u{2572}"))
  expect paint(cell, Grid.of_text(" \u{e0bb}\n\u{e0bd}"))
    == paint(cell, Grid.of_text(" \u{2571}\n\u{2571}"))
}
