// Light lines that run from one corner of the cell to the opposite one.

import ./bitmap { Bitmap, coverage_of, set }
import ./cell { Cell }

// A rising line is like a slash, and a falling one like a backslash. A cross has both.
pub table Diagonal | rises: Bool | falls: Bool {
  rising           | true        | false
  falling          | false       | true
  cross            | true        | true
}

// The endless falling line through the corners (0, 0) and (width, height). Distances from it are
// scaled by twice the cell's diagonal, which makes that of a pixel's center a whole number. So a
// pixel's coverage repeats exactly from one cell to the next along the line.
pub data Slope { width: F64, height: F64, half_thickness: F64 }

pub fn slope_of(cell: Cell) -> Slope {
  (width, height) = (F64(cell.width), F64(cell.height))
  Slope {
    width,
    height,
    half_thickness: F64(cell.light) * (width * width + height * height).sqrt(),
  }
}

// How far a pixel's center is below the line. It's negative above it.
pub fn Slope.depth(self, x: Int, y: Int) -> F64 {
  @width * F64(2 * y + 1) - @height * F64(2 * x + 1)
}

// The exact share of a pixel that the line covers. The pixel needn't be in the cell.
fn Slope.coverage(self, x: Int, y: Int) -> u8 {
  distance = @depth(x, y).abs()
  coverage_of(@share_below(@half_thickness - distance) - @share_below(-@half_thickness - distance))
}

// The share of a pixel on the near side of a parallel line, at this distance beyond its center. As
// that line sweeps across, it cuts off a triangle, then a trapezoid, and then all but a triangle.
pub fn Slope.share_below(self, distance: F64) -> F64 {
  longer = max(@width, @height)
  if distance.abs() <= (@width - @height).abs() { return 0.5 + distance / (2.0 * longer) }
  from_corner = max(0.0, @width + @height - distance.abs())
  triangle = from_corner * from_corner / (8.0 * @width * @height)
  if distance < 0.0 { triangle } else { 1.0 - triangle }
}

// The same line, in a cell that's this many times as wide and as high. Distances are scaled so that
// they grow with the cell's area.
fn Slope.stretched(self, across: F64, down: F64) -> Slope {
  Slope {
    width: @width * across,
    height: @height * down,
    half_thickness: @half_thickness * across * down,
  }
}

// The line misses every pixel whose center is this far from it.
fn Slope.reach(self) -> F64 { @half_thickness + @width + @height }

// The first and last of a cell's columns that the line may touch in a row.
fn Slope.columns_near(self, cell: Cell, y: Int) -> (Int, Int) {
  margin = @reach() / (2.0 * @height)
  center = (F64(y) + 0.5) * @width / @height
  first = (center - margin).to_int_clamped(0, cell.width - 1)
  last = (center + margin).to_int_clamped(0, cell.width - 1)
  (first, last)
}

// Only the falling line's upper half is measured, since the rest is its mirror images. For a cross,
// the left half of that is enough.
pub fn draw(cell: Cell, diagonal: Diagonal) -> Bitmap {
  var bitmap = Bitmap.new(cell.width, cell.height)
  slope = slope_of(cell)
  is_cross = diagonal is :cross
  last_column = if is_cross { (cell.width - 1) / 2 } else { cell.width - 1 }
  for y in 0..=(cell.height - 1) / 2 {
    (first, last) = slope.columns_near(cell, y)
    for x in first..=min(last, last_column) {
      coverage = if is_cross { slope.cross_coverage(cell, x, y) } else { slope.coverage(x, y) }
      set_images(edit bitmap, diagonal, x, y, coverage)
    }
  }

  bitmap
}

// The share that a cross's two lines cover together, of a pixel in the cell's upper left quarter.
//
// In that quarter, the falling line covers all that the rising one does, so it's the only one to
// measure. But a pixel in the middle column of an odd cell has just its left half there. Its right
// half is the mirror image, so the whole pixel has the same share as that half.
//
// `coverage` only measures whole pixels. So the cell is stretched to twice its width, which changes
// no share, and makes that half into the whole pixel in column 2x. The middle row works likewise.
fn Slope.cross_coverage(self, cell: Cell, x: Int, y: Int) -> u8 {
  across = if 2 * x + 1 == cell.width { 2 } else { 1 }
  down = if 2 * y + 1 == cell.height { 2 } else { 1 }
  if across == 1 and down == 1 { return @coverage(x, y) }
  @stretched(F64(across), F64(down)).coverage(across * x, down * y)
}

// The piece of line around a corner where two diagonals meet end to end. Cut off at their cells'
// edges, they'd narrow to a point there, since the rest of the line's width is in the other two
// cells.
//
// The corner is at the bitmap's center, and it reaches no further than the four cells.
pub fn joint(cell: Cell, diagonal: Diagonal) -> Bitmap {
  claim result.width % 2 == 0 and 2 <= result.width <= 2 * cell.width
  claim result.height % 2 == 0 and 2 <= result.height <= 2 * cell.height

  slope = slope_of(cell)
  half_width = (slope.half_thickness / (2.0 * slope.height)).ceil().to_int_clamped(1, cell.width)
  half_height = (slope.half_thickness / (2.0 * slope.width)).ceil().to_int_clamped(1, cell.height)
  var bitmap = Bitmap.new(2 * half_width, 2 * half_height)

  // As in `draw`, a cross's upper left quarter is just the falling line. Here the lines cross
  // between pixels, so no pixel is in two quarters, and none needs `cross_coverage`.
  columns = if diagonal is :cross { half_width } else { bitmap.width }
  for y in 0..half_height {
    for x in 0..columns {
      set_images(edit bitmap, diagonal, x, y, slope.coverage(x - half_width, y - half_height))
    }
  }

  bitmap
}

// Sets a pixel of the falling line wherever a diagonal has it. A line is the same after a half
// turn, and a rising one is the falling one's mirror image.
fn set_images(edit bitmap: Bitmap, diagonal: Diagonal, x: Int, y: Int, coverage: u8) {
  (mirrored_x, mirrored_y) = (bitmap.width - 1 - x, bitmap.height - 1 - y)
  if diagonal.falls {
    set(edit bitmap, x, y, coverage)
    set(edit bitmap, mirrored_x, mirrored_y, coverage)
  }

  if diagonal.rises {
    set(edit bitmap, mirrored_x, y, coverage)
    set(edit bitmap, x, mirrored_y, coverage)
  }
}
