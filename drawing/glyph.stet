// Everything that the package can draw in a cell.

import ./arcs { Corner }
import ./bitmap { Bitmap }
import ./blocks { Block }
import ./braille { Dots }
import ./cell { Cell, Line }
import ./diagonals { Diagonal }
import ./lines { Arms }
import ./mosaics { Mosaic }
import ./separators { Separator }
import ./shades { Shade }
import ./triangles { Triangle }

pub type Glyph =
  | lines(Arms)
  | arc(Corner, Line)
  | diagonal(Diagonal)
  | block(Block)
  | shade(Shade)
  | mosaic(Mosaic)
  | braille(Dots)
  | triangle(Triangle)
  | separator(Separator)

pub fn draw(cell: Cell, glyph: Glyph, column: Int, row: Int) -> Bitmap {
  match glyph {
    :lines(arms) => lines.draw(cell, arms)
    :arc(corner, line) => arcs.draw(cell, corner, line)
    :diagonal(diagonal) => diagonals.draw(cell, diagonal)
    :block(block) => blocks.draw(cell, block)
    :shade(shade) => shades.draw(cell, shade, column, row)
    :mosaic(mosaic) => mosaics.draw(cell, mosaic)
    :braille(dots) => braille.draw(cell, dots)
    :triangle(triangle) => triangles.draw(cell, triangle)
    :separator(separator) => separators.draw(cell, separator)
  }
}
