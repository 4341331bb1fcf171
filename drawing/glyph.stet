// Everything that the package can draw in a cell.

import ./bitmap { Bitmap }
import ./cell { Cell }
import ./lines { Arms }

pub type Glyph = lines(Arms)

pub fn draw(cell: Cell, glyph: Glyph) -> Bitmap {
  match glyph {
    :lines(arms) => lines.draw(cell, arms)
  }
}
