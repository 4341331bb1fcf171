// Draws a terminal's box borders, blocks, shades, arcs and diagonals for any cell size, so that
// neighboring characters connect without gaps.

pub module

import ./drawing/bitmap
import ./drawing/cell

pub type Bitmap = bitmap.Bitmap
pub type Pixels = cell.Pixels
pub type Cell = cell.Cell
pub type Line = cell.Line
