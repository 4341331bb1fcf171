// Light lines that run from one corner of the cell to the opposite one.

import ./bitmap { Bitmap, coverage_of, darken }
import ./cell { Cell }

// A rising line is like a slash, and a falling one like a backslash. A cross has both.
pub table Diagonal | rises: Bool | falls: Bool {
  rising           | true        | false
  falling          | false       | true
  cross            | true        | true
}

// The endless falling line through the corners (0, 0) and (width, height). Distances from it are
// scaled by twice the cell's diagonal, which makes that of a pixel's center a whole number. So a
// pixel's coverage repeats exactly from one cell to the next along the line.
pub data Slope { width: F64, height: F64, half_thickness: F64 }

pub fn slope_of(cell: Cell) -> Slope {
  (width, height) = (F64(cell.width), F64(cell.height))
  Slope {
    width,
    height,
    half_thickness: F64(cell.light) * (width * width + height * height).sqrt(),
  }
}

// How far a pixel's center is below the line. It's negative above it.
pub fn Slope.depth(self, x: Int, y: Int) -> F64 {
  @width * F64(2 * y + 1) - @height * F64(2 * x + 1)
}

// The exact share of a pixel that the line covers. The pixel needn't be in the cell.
fn Slope.coverage(self, x: Int, y: Int) -> u8 {
  distance = @depth(x, y).abs()
  coverage_of(@share_below(@half_thickness - distance) - @share_below(-@half_thickness - distance))
}

// The share of a pixel on the near side of a parallel line, at this distance beyond its center. As
// that line sweeps across, it cuts off a triangle, then a trapezoid, and then all but a triangle.
pub fn Slope.share_below(self, distance: F64) -> F64 {
  longer = max(@width, @height)
  if distance.abs() <= (@width - @height).abs() { return 0.5 + distance / (2.0 * longer) }
  depth = max(0.0, @width + @height - distance.abs())
  triangle = depth * depth / (8.0 * @width * @height)
  if distance < 0.0 { triangle } else { 1.0 - triangle }
}

// The line misses every pixel whose center is this far from it.
fn Slope.reach(self) -> F64 { @half_thickness + @width + @height }

// The first and last of a cell's columns that the line may touch in a row.
fn Slope.columns_near(self, cell: Cell, y: Int) -> (Int, Int) {
  margin = @reach() / (2.0 * @height)
  center = (F64(y) + 0.5) * @width / @height
  first = (center - margin).to_int_clamped(0, cell.width - 1)
  last = (center + margin).to_int_clamped(0, cell.width - 1)
  (first, last)
}

pub fn draw(cell: Cell, diagonal: Diagonal) -> Bitmap {
  if diagonal is :cross { return draw_cross(cell) }
  var bitmap = Bitmap.new(cell.width, cell.height)
  slope = slope_of(cell)
  for y in 0..cell.height {
    (first, last) = slope.columns_near(cell, y)
    for x in first..=last { add_pixel(edit bitmap, diagonal, x, y, slope.coverage(x, y)) }
  }

  bitmap
}

// In the cell's upper left quarter, the falling line covers all that the rising one does. So that
// quarter of a cross is just the falling line, and the other three are its mirror images.
fn draw_cross(cell: Cell) -> Bitmap {
  var bitmap = Bitmap.new(cell.width, cell.height)
  slope = slope_of(cell)
  for y in 0..=(cell.height - 1) / 2 {
    (first, last) = slope.columns_near(cell, y)
    for x in first..=min(last, (cell.width - 1) / 2) {
      coverage = slope.coverage_in_quarter(cell, x, y)
      add_pixel(edit bitmap, :cross, x, y, coverage)
      add_pixel(edit bitmap, :cross, x, cell.height - 1 - y, coverage)
    }
  }

  bitmap
}

// The share that the line covers of a pixel's part in the cell's upper left quarter. In the middle
// column or row of an odd cell, the cell is stretched until that part is a whole pixel. On the
// scale of `depth`, doubling one of the cell's lengths is the same as halving the other.
fn Slope.coverage_in_quarter(self, cell: Cell, x: Int, y: Int) -> u8 {
  (column, height) = if 2 * x + 1 == cell.width { (2 * x, @height / 2.0) } else { (x, @height) }
  (row, width) = if 2 * y + 1 == cell.height { (2 * y, @width / 2.0) } else { (y, @width) }
  Slope { ..self, width, height }.coverage(column, row)
}

// The piece of line around a corner where two diagonals meet end to end. Cut off at their cells'
// edges, they'd narrow to a point there, since the rest of the line's width is in the other two
// cells.
//
// The corner is at the bitmap's center, and it reaches no further than the four cells.
pub fn joint(cell: Cell, diagonal: Diagonal) -> Bitmap {
  claim result.width % 2 == 0 and 2 <= result.width <= 2 * cell.width
  claim result.height % 2 == 0 and 2 <= result.height <= 2 * cell.height

  slope = slope_of(cell)
  half_width = (slope.half_thickness / (2.0 * slope.height)).ceil().to_int_clamped(1, cell.width)
  half_height = (slope.half_thickness / (2.0 * slope.width)).ceil().to_int_clamped(1, cell.height)
  var bitmap = Bitmap.new(2 * half_width, 2 * half_height)
  for y in 0..bitmap.height {
    for x in 0..bitmap.width {
      add_pixel(edit bitmap, diagonal, x, y, slope.coverage(x - half_width, y - half_height))
    }
  }

  bitmap
}

// Adds a pixel of the falling line, or its mirror image, or both.
fn add_pixel(edit bitmap: Bitmap, diagonal: Diagonal, x: Int, y: Int, coverage: u8) {
  if diagonal.falls { darken(edit bitmap, x, y, coverage) }
  if diagonal.rises { darken(edit bitmap, bitmap.width - 1 - x, y, coverage) }
}
