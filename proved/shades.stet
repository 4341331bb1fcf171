// That shades have no seams, and that each fills a cell with its complement.

part of proved

pub proof fn complementary_shades_fill_a_cell_once(
  cell: Cell,
  shade: Shade,
  column: Int,
  row: Int,
  x: Int,
  y: Int,
) {
  require 0 <= x < cell.width, 0 <= y < cell.height

  claim is_filled_once(
    draw(cell, :shade(shade), column, row).at(x, y),
    draw(cell, :shade(shade.complement()), column, row).at(x, y),
  )
}

// A shaded pixel depends only on where it is on the screen, so cell boundaries can't show.
pub proof fn shades_have_no_seams(cell: Cell, shade: Shade, column: Int, row: Int, x: Int, y: Int) {
  require 0 <= x < cell.width, 0 <= y < cell.height

  claim draw(cell, :shade(shade), column, row).at(x, y)
    == pattern(shade, column * cell.width + x, row * cell.height + y)
}

// So the rules on the other glyphs hold anywhere on the screen.
pub proof fn only_shades_depend_on_position(cell: Cell, glyph: Glyph, column: Int, row: Int) {
  require glyph is not :shade(_)

  claim draw(cell, glyph, column, row) == draw(cell, glyph)
}
