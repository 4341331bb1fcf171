import seamless { Bitmap, Cell, Glyph, Grid, Shade, draw, paint, repaint }
import ./helpers { Sizes, count_regions }

type Count = Int where 0 <= it <= 5
type Offset = Int where -3 <= it <= 3

// The glyphs are repeated to fill the grid.
data Screen { columns: Count, rows: Count, glyphs: List<Glyph?> }

fn Screen.grid(self) -> Grid {
  var grid = Grid(@columns, @rows)
  if @glyphs.is_empty() { return grid }
  for i in 0..@columns * @rows {
    grid.set(i % @columns, i / @columns, @glyphs[i % @glyphs.size])
  }

  grid
}

// The plain version, which draws each cell by itself.
fn plain_paint(cell: Cell, grid: Grid, first_column: Int, first_row: Int) -> Bitmap {
  var picture = Bitmap(grid.columns * cell.width, grid.rows * cell.height)
  for row in 0..grid.rows {
    for column in 0..grid.columns {
      glyph = grid.get(column, row) else continue
      bitmap = draw(cell, glyph, first_column + column, first_row + row)
      for y in 0..cell.height {
        for x in 0..cell.width {
          at = (row * cell.height + y) * picture.width + column * cell.width + x
          picture.pixels[at] = bitmap.at(x, y)
        }
      }
    }
  }

  picture
}

test "painting matches the plain version" (
  sizes: Sizes,
  screen: Screen,
  column: Offset,
  row: Offset,
) {
  expect paint(sizes.cell(), screen.grid(), column, row)
    == plain_paint(sizes.cell(), screen.grid(), column, row)
}

test "painting matches the plain version at every width" {
  grid = Grid.of_text(each("╔░░╮\n█ ▒▒\n▓▓┼█", "█\n \n▒", "█ ▒"))
  for width in 1..=70 {
    cell = Cell(width, 3)
    expect paint(cell, grid) == plain_paint(cell, grid, 0, 0)
  }
}

test "repainting leaves nothing of the last picture" (
  sizes: Sizes,
  screen: Screen,
  is_resized: Bool,
) {
  expected = paint(sizes.cell(), screen.grid())
  (width, height) = if is_resized {
    (expected.height, expected.width)
  } else {
    (expected.width, expected.height)
  }

  var picture = Bitmap { width, height, pixels: List.filled(width * height, u8(7)) }
  repaint(edit picture, sizes.cell(), screen.grid())
  expect picture == expected
}

test "a shaded area looks like one large cell" (sizes: Sizes, shade: Shade) {
  grid = Screen { columns: 3, rows: 4, glyphs: [Glyph.shade(shade)] }.grid()
  expect paint(sizes.cell(), grid) == draw(Cell(3 * sizes.width, 4 * sizes.height), :shade(shade))
}

test "rows that are painted separately fit together" (sizes: Sizes) {
  cell = sizes.cell()
  line = Grid.of_text("░▒▓║")
  expect paint(cell, Grid.of_text("░▒▓║\n░▒▓║")).pixels
    == paint(cell, line).pixels + paint(cell, line, row: 1).pixels
}

test "no background leaks through a table's borders" {
  // The second number is how many regions there are if double lines keep their channels.
  (text, rooms, with_channels) = each(
    ("┌─┬─┐\n│ │ │\n├─┼─┤\n│ │ │\n└─┴─┘", 4, 4),
    ("┏━┯━┓\n┃ │ ┃\n┡━╅─┨\n│ ┃ ┃\n╰─┺━┛", 4, 4),
    ("╔═╦═╗\n║ ║ ║\n╠═╬═╣\n║ ║ ║\n╚═╩═╝", 4, 5),
    ("╔═╤═╗\n║ │ ║\n╟─┼─╢\n║ │ ║\n╚═╧═╝", 4, 5),
  )

  for width in 3..=11 {
    for height in [3, 4, 5, 12] {
      cell = Cell(width, height)
      inside = if cell.separates_doubles() { with_channels } else { rooms }
      expect count_regions(paint(cell, Grid.of_text(text)), coverage => coverage < 128)
        == inside + 1
    }
  }
}
