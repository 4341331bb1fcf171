// What a picture is painted from, and the rules that painting and changing a cell both follow.

import ./bitmap { Bitmap }
import ./cell { Cell }
import ./glyph as glyphs { Glyph }
import ./grid { Grid }

// Where a grid's first cell is on the screen. It only matters to shades.
pub data Origin { column: Int, row: Int }

// A grid, with the size of its cells and its place on the screen.
pub data Scene { cell: Cell, grid: read Grid, origin: Origin }

// The width and height of the scene's picture.
pub fn Scene.size(self) -> (Size, Size) { (@grid.columns * @cell.width, @grid.rows * @cell.height) }

pub fn Scene.fits(self, picture: Bitmap) -> Bool { (picture.width, picture.height) == @size() }

// A shade looks different in odd and even columns of the screen, and in odd and even rows.
pub const phases = 4

// The phase of one of the grid's cells. The origin is reduced first, so that no sum overflows.
pub fn Scene.phase(self, column: Size, row: Size) -> Size {
  (@origin.column.floor_mod(2) + column) % 2 + (@origin.row.floor_mod(2) + row) % 2 * 2
}

pub fn draw_in_phase(cell: Cell, glyph: Glyph, phase: Size) -> Bitmap {
  glyphs.draw(cell, glyph, phase % 2, phase / 2)
}

// Whether there's a falling line and whether there's a rising one, in a cell or through a corner.
pub data Slants { falls: Bool, rises: Bool }

pub fn slants_of(entry: Glyph?) -> Slants {
  some(:diagonal(diagonal)) = entry else return Slants { falls: false, rises: false }
  Slants { falls: diagonal.falls, rises: diagonal.rises }
}

// The joints that a corner needs, given the four cells around it. There's one wherever a line runs
// on into the opposite cell.
pub fn joints_between(
  upper_left: Slants,
  upper_right: Slants,
  lower_left: Slants,
  lower_right: Slants,
) -> Slants {
  Slants {
    falls: upper_left.falls and lower_right.falls,
    rises: lower_left.rises and upper_right.rises,
  }
}

pub fn is_diagonal(entry: Glyph?) -> Bool { entry is some(:diagonal(_)) }
