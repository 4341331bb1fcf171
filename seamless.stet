// Draws a terminal's box borders, blocks, shades, arcs, diagonals, mosaics, braille, corner
// triangles and Powerline separators for any cell size, so that neighboring characters connect
// without gaps.

pub module

import ./drawing/arcs
import ./drawing/bitmap
import ./drawing/blocks
import ./drawing/braille
import ./drawing/cell as cells
import ./drawing/characters
import ./drawing/dashes
import ./drawing/diagonals
import ./drawing/glyph as glyphs
import ./drawing/grid as grids
import ./drawing/lines
import ./drawing/mosaics
import ./drawing/painting
import ./drawing/scene { Origin, Scene }
import ./drawing/separators
import ./drawing/shades
import ./drawing/triangles

pub type Bitmap = bitmap.Bitmap
pub type Rect = bitmap.Rect
pub type Span = bitmap.Span
pub type Pixels = cells.Pixels
pub type Cell = cells.Cell
pub type Line = cells.Line
pub type Glyph = glyphs.Glyph
pub type Arm = lines.Arm
pub type DashCount = dashes.DashCount
pub type Arms = lines.Arms
pub type Corner = arcs.Corner
pub type Diagonal = diagonals.Diagonal
pub type Block = blocks.Block
pub type Eighths = blocks.Eighths
pub type Quadrants = blocks.Quadrants
pub type Shade = shades.Shade
pub type Mosaic = mosaics.Mosaic
pub type Sextants = mosaics.Sextants
pub type Octants = mosaics.Octants
pub type Dots = braille.Dots
pub type Triangle = triangles.Triangle
pub type Separator = separators.Separator
pub type SeparatorShape = separators.Shape
pub type Direction = separators.Direction
pub type Grid = grids.Grid

// Returns a character's glyph, or none if it's one that a font should draw.
pub fn glyph_of(character: Char) -> Glyph? { characters.glyph_of(character) }

// Returns a glyph's coverage, in a bitmap the size of the cell.
//
// `column` and `row` say which cell of the screen it's for. They only matter to a shade, and then
// only by whether they're odd, so a cache needs four bitmaps for a shade and one for anything else.
pub fn draw(cell: Cell, glyph: Glyph, column: Int = 0, row: Int = 0) -> Bitmap {
  claim never panics
  claim result.width == cell.width and result.height == cell.height

  glyphs.draw(cell, glyph, column, row)
}

// Returns the piece of line that joins two diagonals where they meet end to end, some of which lies
// in the two cells beside them. If you place bitmaps yourself, center it on that corner, and keep
// the larger coverage at each pixel. `paint` does this for you.
pub fn joint(cell: Cell, diagonal: Diagonal) -> Bitmap {
  claim never panics

  diagonals.joint(cell, diagonal)
}

// Returns the coverage of a whole grid.
//
// If the grid is only part of the screen, `column` and `row` say where its first cell is, so that
// its shades line up with those around it.
pub fn paint(cell: Cell, grid: Grid, column: Int = 0, row: Int = 0) -> Bitmap {
  var picture = Bitmap.new(0, 0)
  repaint(edit picture, cell, grid, column, row)
  picture
}

// Like `paint`, but replaces a picture, and reuses its memory if it's the right size.
pub fn repaint(edit picture: Bitmap, cell: Cell, grid: Grid, column: Int = 0, row: Int = 0) {
  painting.paint(edit picture, Scene { cell, grid, origin: Origin { column, row } })
}

// Puts a glyph in one cell of a grid, or empties it, and updates the picture that was painted from
// the grid. Returns the smallest rectangle that holds every pixel that changed, or none if none
// did.
//
// `column` and `row` are the cell's position in the grid. `first_column` and `first_row` are the
// position that `paint` was given.
//
// A picture doesn't say what it was painted from. One of the right size is taken to match this
// grid, cell size, stroke and position, just as they are before the change, and wrong pixels can
// stay if it doesn't. So `repaint` after every zoom, even one that keeps the picture's size, and
// keep a separate grid for each picture. To double buffer, copy the grid, paint a picture from each
// copy, and make every change to both pairs.
//
// A picture of the wrong size is painted afresh, and the rectangle is all of it.
pub inline fn change_cell(
  edit picture: Bitmap,
  cell: Cell,
  edit grid: Grid,
  column: Int,
  row: Int,
  glyph: Glyph?,
  first_column: Int = 0,
  first_row: Int = 0,
) -> Rect? {
  require 0 <= column < grid.columns, 0 <= row < grid.rows

  origin = Origin { column: first_column, row: first_row }
  painting.change_cell(edit picture, cell, edit grid, column, row, glyph, origin)
}
