import random
import seamless { Bitmap, Cell, Glyph, Grid, Rect, change_cell, glyph_of, paint, repaint }
import sim
import tasks
import ./inputs { Sizes, filled }
import ./pictures { rect }

fn is_all(picture: Bitmap, area: Rect, coverage: u8) -> Bool {
  every y in area.y.start..area.y.end {
    every x in area.x.start..area.x.end { picture.at(x, y) == coverage }
  }
}

test "crossing a line changes one column of pixels, and so does changing it back" {
  cell = Cell(8, 16)
  var grid = Grid.of_text("───")
  var picture = paint(cell, grid)
  first = picture
  expect change_cell(edit picture, cell, edit grid, 1, 0, glyph_of('┼')) == rect(11, 11, 0, 15)
  expect is_all(picture, rect(11, 11, 0, 15), 255)
  expect grid.get(1, 0) == glyph_of('┼')

  expect change_cell(edit picture, cell, edit grid, 1, 0, glyph_of('─')) == rect(11, 11, 0, 15)
  expect picture == first
}

test "a block in a box is filled, halved and emptied" {
  cell = Cell(9, 18)
  var grid = Grid.of_text("┌─┐\n│ │\n└─┘")
  var picture = paint(cell, grid)
  first = picture
  expect change_cell(edit picture, cell, edit grid, 1, 1, glyph_of('█')) == rect(9, 17, 18, 35)
  expect change_cell(edit picture, cell, edit grid, 1, 1, glyph_of('▄')) == rect(9, 17, 18, 26)
  expect is_all(picture, rect(9, 17, 18, 26), 0)
  expect change_cell(edit picture, cell, edit grid, 1, 1, none) == rect(9, 17, 27, 35)
  expect picture == first
}

test "taking away a braille dot changes just that dot" {
  cell = Cell(9, 18)
  var grid = Grid.of_text("⣿⣿")
  var picture = paint(cell, grid)
  expect change_cell(edit picture, cell, edit grid, 1, 0, glyph_of('\u{287f}'))
    == rect(14, 15, 15, 16)
  expect is_all(picture, rect(14, 15, 15, 16), 0)
}

test "a glyph that looks the same gives no rectangle, but the grid takes it" {
  (text, character) = each(("───", '═'), ("───", '─'), ("─ ─", '\u{2800}'))
  cell = Cell(4, 4)
  var grid = Grid.of_text(text)
  var picture = paint(cell, grid)
  first = picture
  expect change_cell(edit picture, cell, edit grid, 1, 0, glyph_of(character)) is none
  expect picture == first
  expect grid.get(1, 0) == glyph_of(character)
}

test "a shade that's changed keeps to its neighbors' pattern" {
  cell = Cell(9, 17)
  var grid = Grid.of_text("▒▒▒\n▒▒▒")
  var picture = paint(cell, grid)
  expect change_cell(edit picture, cell, edit grid, 1, 0, glyph_of('▒')) is none
  expect change_cell(edit picture, cell, edit grid, 1, 0, glyph_of('░')) == rect(9, 17, 1, 15)
  expect (picture.at(10, 0), picture.at(9, 1)) == (255, 0)
}

test "leaving out the position that paint was given puts a seam in a shade" {
  cell = Cell(9, 17)
  var grid = Grid.of_text("▒▒▒")
  var picture = paint(cell, grid, column: 0, row: 1)
  shade = glyph_of('▒')
  expect picture.at(9, 0) == 255
  expect change_cell(edit picture, cell, edit grid, 1, 0, shade, first_column: 0, first_row: 1)
    is none
  expect change_cell(edit picture, cell, edit grid, 1, 0, shade) == rect(9, 17, 0, 16)
  expect picture.at(9, 0) == 0
}

test "a cell of one pixel changes" {
  cell = Cell(1, 1)
  var grid = Grid(2, 1)
  var picture = paint(cell, grid)
  expect change_cell(edit picture, cell, edit grid, 1, 0, glyph_of('█')) == rect(1, 1, 0, 0)
  expect picture.pixels == [0, 255]
}

test "after a zoom that changes its size, the picture is painted afresh" {
  var grid = Grid.of_text("───")
  var picture = paint(Cell(8, 16), grid)
  expect change_cell(edit picture, Cell(10, 20), edit grid, 1, 0, glyph_of('┼'))
    == rect(0, 29, 0, 19)
  expect (picture.width, picture.height) == (30, 20)
  expect picture == paint(Cell(10, 20), Grid.of_text("─┼─"))
}

test "after a zoom that keeps its size, only the cell is painted, so the caller repaints" {
  cell = Cell(8, 16)
  var picture = paint(Cell(10, 20), filled(80, 24, [glyph_of('─')]))
  var grid = filled(100, 30, [glyph_of('─')])
  stale = picture
  expect change_cell(edit picture, cell, edit grid, 1, 1, glyph_of('█')) == rect(8, 15, 16, 31)
  expect plain_difference(stale, picture) == rect(8, 15, 16, 31)

  repaint(edit picture, cell, grid)
  expect change_cell(edit picture, cell, edit grid, 1, 1, glyph_of('─')) == rect(8, 15, 16, 31)
  expect plain_difference(paint(cell, grid), picture) is none
}

test "two pictures that each have their own grid both lose a joint" {
  cell = Cell(10, 20)
  var first_grid = Grid.of_text("\u{2572} \n \u{2572}")
  var second_grid = copy first_grid
  var first = paint(cell, first_grid), second = paint(cell, second_grid)
  expect change_cell(edit first, cell, edit first_grid, 1, 1, none) == rect(9, 19, 18, 39)
  expect change_cell(edit second, cell, edit second_grid, 1, 1, none) == rect(9, 19, 18, 39)
  expect first == second
  expect (second.at(10, 19), second.at(9, 20)) == (0, 0)
}

test "a position outside the grid is refused, whatever the picture's size" {
  (column, row) = each((3, 0), (-1, 0), (0, 1), (0, -1))
  width = each(8, 10)
  sim.allow_panics(1)
  expect tasks.isolated(() => {
    var grid = Grid(3, 1)
    var picture = paint(Cell(8, 16), grid)
    change_cell(edit picture, Cell(width, 16), edit grid, column, row, glyph_of('█'))
  }) fails tasks.StopReport { reason: :panic, .. }
}

test "the last cell of a 4K screen changes" {
  cell = Cell(10, 20)
  var grid = filled(384, 108, [glyph_of('─')])
  var picture = paint(cell, grid)
  expect change_cell(edit picture, cell, edit grid, 383, 107, glyph_of('█'))
    == rect(3830, 3839, 2140, 2159)
}

// The plain version of the rectangle, which compares two whole pictures.
fn plain_difference(before: Bitmap, after: Bitmap) -> Rect? {
  var xs = List<Size>(), ys = List<Size>()
  for i, coverage in after.pixels {
    if coverage != before.pixels[i] {
      xs.push(i % after.width)
      ys.push(i / after.width)
    }
  }

  rect(try xs.min(), try xs.max(), try ys.min(), try ys.max())
}

type Index = Int where 0 <= it < 4
data Change { column: Index, row: Index, glyph: Glyph? }

// Makes each change, and compares the outcome with painting the whole grid again.
fn expect_same_as_painting(cell: Cell, origin: (Int, Int), changes: [Change]) {
  var grid = Grid(4, 4)
  var picture = paint(cell, grid, origin.0, origin.1)
  for Change { column, row, glyph } in changes {
    before = picture
    changed = change_cell(edit picture, cell, edit grid, column, row, glyph, origin.0, origin.1)
    expect grid.get(column, row) == glyph
    expect picture == paint(cell, grid, origin.0, origin.1)
    expect changed == plain_difference(before, picture)
  }
}

test "changing cells matches painting the whole grid" (
  sizes: Sizes,
  origin: (Int, Int),
  changes: List<Change>,
) {
  expect_same_as_painting(sizes.cell(), origin, changes)
}

// Generated glyphs seldom put two diagonals end to end. With the thick strokes here, the joints at
// a cell's corners overlap.
test "changing cells among diagonals and shades matches painting the whole grid" {
  cell = each(Cell(1, 1), Cell(2, 5), Cell(7, 13), Cell(9, 5, 3), Cell(21, 3), Cell(9, 9, 7))
  origin = each((0, 0), (-1, 2), (Int.max_value(), Int.min_value() + 1))
  glyphs = "\u{2571}\u{2572}\u{2573}\u{2573}░┼ ".char_list().map(character => glyph_of(character))
  var rng = random.new(cell.width)
  changes = List.filled_by(200, _ => {
    Change { column: rng.below(4), row: rng.below(4), glyph: glyphs[rng.below(glyphs.size)] }
  })

  expect_same_as_painting(cell, origin, changes)
}

test "a joint comes and goes with its diagonal, in the cells beside it too" {
  cell = Cell(8, 16)
  var grid = Grid.of_text("\u{2572} \n  ")
  var picture = paint(cell, grid)
  first = picture
  expect change_cell(edit picture, cell, edit grid, 1, 1, glyph_of('\u{2572}'))
    == rect(7, 15, 14, 31)
  expect picture.at(7, 16) > 0 and picture.at(8, 15) > 0

  expect change_cell(edit picture, cell, edit grid, 1, 1, none) == rect(7, 15, 14, 31)
  expect picture == first
}

test "a picture of the wrong shape is all sent, even if the glyph is the same" {
  (width, height) = each((0, 0), (15, 5), (5, 21), (21, 4), (7, 15), (15, 8))
  cell = Cell(5, 7)
  var grid = Grid.of_text("░▒─"), picture = Bitmap(width, height)
  expect change_cell(edit picture, cell, edit grid, 2, 0, glyph_of('─'), 1, 0) == rect(0, 14, 0, 6)
  expect picture == paint(cell, grid, 1, 0)
}

// No pixel of this picture is right, so it shows just which ones are painted.
test "a change paints only its own cell, or the nine around a diagonal, in a grid of any size" {
  size = each(5, 100)
  (character, painted) = each(('─', rect(8, 11, 16, 23)), ('\u{2571}', rect(4, 15, 8, 31)))
  stale = Bitmap { width: 4 * size, height: 8 * size, pixels: List.filled(32 * size * size, u8(1)) }
  var grid = filled(size, size, [glyph_of('█')]), picture = copy stale
  expect change_cell(edit picture, Cell(4, 8), edit grid, 2, 2, glyph_of(character)) == painted
  expect plain_difference(stale, picture) == painted
}

test "emptying a diagonal paints the cells around it, as far as the grid goes" {
  (column, row, painted) =
    each((2, 2, rect(4, 15, 8, 31)), (0, 0, rect(0, 7, 0, 15)), (4, 2, rect(12, 19, 8, 31)))

  stale = Bitmap { width: 20, height: 40, pixels: List.filled(800, u8(1)) }
  var grid = Grid(5, 5), picture = copy stale
  grid.set(column, row, glyph_of('\u{2571}'))
  expect change_cell(edit picture, Cell(4, 8), edit grid, column, row, none) == painted
  expect is_all(picture, painted, 0)
  expect plain_difference(stale, picture) == painted
}
