import seamless { Bitmap, Cell, Grid, Rect, Span, change_cell, glyph_of, paint }
import sim
import tasks

// A rectangle's first and last column, and its first and last row.
fn rect(left: Size, right: Size, top: Size, bottom: Size) -> Rect {
  Rect { x: Span { start: left, end: right + 1 }, y: Span { start: top, end: bottom + 1 } }
}

fn is_all(picture: Bitmap, area: Rect, coverage: u8) -> Bool {
  every y in area.y.start..area.y.end {
    every x in area.x.start..area.x.end { picture.at(x, y) == coverage }
  }
}

test "crossing a line changes one column of pixels, and so does changing it back" {
  cell = Cell(8, 16)
  var grid = Grid.of_text("───")
  var picture = paint(cell, grid)
  first = picture
  expect change_cell(edit picture, cell, edit grid, 1, 0, glyph_of('┼')) == rect(11, 11, 0, 15)
  expect is_all(picture, rect(11, 11, 0, 15), 255)
  expect grid.get(1, 0) == glyph_of('┼')

  expect change_cell(edit picture, cell, edit grid, 1, 0, glyph_of('─')) == rect(11, 11, 0, 15)
  expect picture == first
}

test "a block in a box is filled, halved and emptied" {
  cell = Cell(9, 18)
  var grid = Grid.of_text("┌─┐\n│ │\n└─┘")
  var picture = paint(cell, grid)
  first = picture
  expect change_cell(edit picture, cell, edit grid, 1, 1, glyph_of('█')) == rect(9, 17, 18, 35)
  expect change_cell(edit picture, cell, edit grid, 1, 1, glyph_of('▄')) == rect(9, 17, 18, 26)
  expect is_all(picture, rect(9, 17, 18, 26), 0)
  expect change_cell(edit picture, cell, edit grid, 1, 1, none) == rect(9, 17, 27, 35)
  expect picture == first
}

test "taking away a braille dot changes just that dot" {
  cell = Cell(9, 18)
  var grid = Grid.of_text("⣿⣿")
  var picture = paint(cell, grid)
  expect change_cell(edit picture, cell, edit grid, 1, 0, glyph_of('\u{287f}'))
    == rect(14, 15, 15, 16)
  expect is_all(picture, rect(14, 15, 15, 16), 0)
}

test "a glyph that looks the same gives no rectangle, but the grid takes it" {
  (text, character) = each(("───", '═'), ("───", '─'), ("─ ─", '\u{2800}'))
  cell = Cell(4, 4)
  var grid = Grid.of_text(text)
  var picture = paint(cell, grid)
  first = picture
  expect change_cell(edit picture, cell, edit grid, 1, 0, glyph_of(character)) is none
  expect picture == first
  expect grid.get(1, 0) == glyph_of(character)
}

test "a cell of one pixel changes" {
  cell = Cell(1, 1)
  var grid = Grid(2, 1)
  var picture = paint(cell, grid)
  expect change_cell(edit picture, cell, edit grid, 1, 0, glyph_of('█')) == rect(1, 1, 0, 0)
  expect picture.pixels == [0, 255]
}

test "after a zoom, the picture is painted afresh" {
  var grid = Grid.of_text("───")
  var picture = paint(Cell(8, 16), grid)
  expect change_cell(edit picture, Cell(10, 20), edit grid, 1, 0, glyph_of('┼'))
    == rect(0, 29, 0, 19)
  expect (picture.width, picture.height) == (30, 20)
  expect picture == paint(Cell(10, 20), Grid.of_text("─┼─"))
}

test "a position outside the grid is refused, whatever the picture's size" {
  (column, row) = each((3, 0), (-1, 0), (0, 1), (0, -1))
  width = each(8, 10)
  sim.allow_panics(1)
  expect tasks.isolated(() => {
    var grid = Grid(3, 1)
    var picture = paint(Cell(8, 16), grid)
    change_cell(edit picture, Cell(width, 16), edit grid, column, row, glyph_of('█'))
  }) fails tasks.StopReport { reason: :panic, .. }
}

test "the last cell of a 4K screen changes" {
  cell = Cell(10, 20)
  var grid = Grid.of_text(("─".repeat(384) + "\n").repeat(108))
  var picture = paint(cell, grid)
  expect change_cell(edit picture, cell, edit grid, 383, 107, glyph_of('█'))
    == rect(3830, 3839, 2140, 2159)
}
