// Draws every character in the widest and tallest cells, and paints and changes an 8K screen.
import seamless { Bitmap, Cell, Glyph, Grid, change_cell, draw, glyph_of, paint }

fn glyphs_of_characters() -> List<Glyph> {
  List.filled_by(0x20000, code => u32(code)).filter_map(code => glyph_of(try Char.of(code)))
}

fn has_ink(bitmap: Bitmap) -> Bool { bitmap.pixels.any(coverage => coverage > 0) }

// Changes each cell of a painted grid in turn, to a diagonal in half of them.
fn change_every_cell(cell: Cell, take grid: Grid, glyphs: [Glyph]) {
  var picture = paint(cell, grid)
  for i in 0..grid.columns * grid.rows {
    glyph = if i % 2 == 0 { Glyph.diagonal(:cross) } else { glyphs[i % glyphs.size] }
    _ = change_cell(edit picture, cell, edit grid, i % grid.columns, i / grid.columns, glyph)
  }

  if picture != paint(cell, grid) { panic("the changed picture isn't that of its grid") }
}

fn main() {
  glyphs = glyphs_of_characters()
  if glyphs.size != 743 { panic("some characters have no glyph") }
  for cell in [Cell(65_535, 8), Cell(8, 65_535)] {
    for i, glyph in glyphs {
      should_have_ink = glyph != :braille(0)
      if has_ink(draw(cell, glyph)) != should_have_ink { panic("character {i} has the wrong ink") }
    }

    change_every_cell(cell, Grid(3, 3), glyphs)
  }

  // No diagonal here meets another end to end, so each cell should be just its own bitmap.
  cell = Cell(9, 19)
  var grid = Grid(7680 / cell.width, 4320 / cell.height)
  for row in 0..grid.rows {
    for column in 0..grid.columns {
      grid.set(column, row, glyphs[(row * 7 + column) % glyphs.size])
    }
  }

  picture = paint(cell, grid)
  for row in 0..grid.rows {
    for column in 0..grid.columns {
      expected = draw(cell, glyphs[(row * 7 + column) % glyphs.size], column, row)
      for y in 0..cell.height {
        start = (row * cell.height + y) * picture.width + column * cell.width
        if picture.pixels[start..start + cell.width] != expected.pixels.chunk(y, cell.width) {
          panic("the cell at column {column} and row {row} is wrong")
        }
      }
    }
  }

  change_every_cell(cell, grid, glyphs)
}
