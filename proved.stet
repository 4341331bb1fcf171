// The package's rules, stated about the bitmaps that its users get. Users can't import this file.
import ./seamless { Block, Cell, Shade, draw }
import ./drawing/shades { pattern }

// Whether one coverage is solid and the other is blank.
spec fn is_filled_once(a: u8, b: u8) -> Bool { (a == 255 and b == 0) or (a == 0 and b == 255) }

pub proof fn complementary_blocks_fill_a_cell_once(cell: Cell, block: Block, x: Int, y: Int) {
  require 0 <= x < cell.width, 0 <= y < cell.height

  claim is_filled_once(
    draw(cell, :block(block)).at(x, y),
    draw(cell, :block(block.complement())).at(x, y),
  )
}

pub proof fn complementary_shades_fill_a_cell_once(
  cell: Cell,
  shade: Shade,
  column: Int,
  row: Int,
  x: Int,
  y: Int,
) {
  require 0 <= x < cell.width, 0 <= y < cell.height

  claim is_filled_once(
    draw(cell, :shade(shade), column, row).at(x, y),
    draw(cell, :shade(shade.complement()), column, row).at(x, y),
  )
}

// A shaded pixel depends only on where it is on the screen, so cell boundaries can't show.
pub proof fn shades_have_no_seams(cell: Cell, shade: Shade, column: Int, row: Int, x: Int, y: Int) {
  require 0 <= x < cell.width, 0 <= y < cell.height

  claim draw(cell, :shade(shade), column, row).at(x, y)
    == pattern(shade, column * cell.width + x, row * cell.height + y)
}
