// Rounded corners: a quarter circle with a straight tail at each end.
//
// The curve stops at least a pixel short of the cell's edges. So an edge has only the tail, which
// is the same whole pixels as any other arm.

part arcs_proofs

import ./bitmap { Bitmap, Rect, Span, blank, coverage_of, fill, set, solid }
import ./cell { Cell, Line, Pixels, band, strokes }
import ./lines { Arms, Side, is_level_with_arm, is_on_edge, solid_arm }

// The corners of a box, which are ╭, ╮, ╰ and ╯.
pub table Corner | goes_right: Bool | goes_down: Bool {
  top_left       | true             | true
  top_right      | false            | true
  bottom_left    | true             | false
  bottom_right   | false            | false
}

// The arms of the square corner that an arc stands in for.
pub fn arms_of(corner: Corner, line: Line) -> Arms {
  arm = solid_arm(line)
  Arms {
    left: if corner.goes_right { :absent } else { arm },
    right: if corner.goes_right { arm } else { :absent },
    up: if corner.goes_down { :absent } else { arm },
    down: if corner.goes_down { arm } else { :absent },
  }
}

// A distance within a cell.
pub type Distance = Int where 0 <= it <= 65_535

// How an arc is laid out along one axis. The circle's center is where the curve meets the tail.
data Bend { curve: Span, tail: Span, center: Distance }

// How many whole pixels lie between a pixel and the center.
fn Bend.steps_to(self, at: Distance) -> Distance {
  if at >= @center { at - @center } else { @center - 1 - at }
}

fn bend(span: Span, length: Pixels, inner_radius: Size, goes_forward: Bool) -> Bend {
  if goes_forward {
    center = span.end + inner_radius
    Bend { curve: Span { ..span, end: center }, tail: Span { start: center, end: length }, center }
  } else {
    center = span.start - inner_radius
    Bend { curve: Span { ..span, start: center }, tail: Span { start: 0, end: center }, center }
  }
}

// All four corners get the same radius, which is the largest that leaves each of them its tails.
fn lay_out(cell: Cell, corner: Corner, line: Line) -> (Bend, Bend, Rings) {
  require cell.has_margins()

  columns = band(cell, line, cell.width)
  rows = band(cell, line, cell.height)
  inner = min(columns.start, rows.start) - 1
  (stroke, _) = strokes(cell, line, cell.height)
  (
    bend(columns, cell.width, inner, corner.goes_right),
    bend(rows, cell.height, inner, corner.goes_down),
    Rings { inner, thickness: cell.thickness(line), stroke: stroke.end - stroke.start },
  )
}

pub fn draw(cell: Cell, corner: Corner, line: Line) -> Bitmap {
  claim result.width == cell.width and result.height == cell.height
  claim every y in 0..cell.height {
    every x in 0..cell.width { result.at(x, y) == coverage(cell, corner, line, x, y) }
  }

  // The edges have the ends of the square corner's arms, and nothing else.
  claim if cell.has_margins() {
    every side: Side, x: Int, y: Int {
      if is_on_edge(cell, side, x, y) {
        result.at(x, y)
          == if is_level_with_arm(cell, arms_of(corner, line), side, x, y) { solid } else { blank }
      }
    }
  }

  if not cell.has_margins() { return lines.draw(cell, arms_of(corner, line)) }

  (across, down, rings) = lay_out(cell, corner, line)
  var bitmap = Bitmap.new(cell.width, cell.height)
  (upper, lower) = strokes(cell, line, cell.height)
  fill(edit bitmap, Rect { x: across.tail, y: upper }, solid)
  fill(edit bitmap, Rect { x: across.tail, y: lower }, solid)
  (left, right) = strokes(cell, line, cell.width)
  fill(edit bitmap, Rect { x: left, y: down.tail }, solid)
  fill(edit bitmap, Rect { x: right, y: down.tail }, solid)

  draw_curve(edit bitmap, across, down, rings)
  bitmap
}

// Ink lies in a ring of this thickness, apart from what's further than `stroke` from both of its
// sides, which is a double line's gap.
pub data Rings { inner: Distance, thickness: Pixels, stroke: Pixels }

// The faintest that a one-pixel stroke may be where it borders its channel.
const faintest_wall: u8 = 64

// The coverage of the pixel whose nearest corner is this far from the circles' center.
//
// Antialiasing alone would run a double line's thin strokes together, as a gap that falls between
// two pixels leaves both half inked. So a channel of whole pixels is kept blank. That takes some of
// a one-pixel stroke too, which then goes around it.
pub fn Rings.coverage(self, x: Distance, y: Distance) -> u8 {
  if @stroke == @thickness { return @antialiased(x, y) }
  if @is_near_middle(x, y, 0) { return blank }
  is_wall = @stroke == 1 and @is_near_middle(x, y, 1)
  max(@antialiased(x, y), if is_wall { faintest_wall } else { blank })
}

// Whether the circle down the middle of the ring touches a pixel, or a margin around it.
fn Rings.is_near_middle(self, x: Distance, y: Distance, margin: Distance) -> Bool {
  nearest = squared_length(max(x - margin, 0), max(y - margin, 0))
  furthest = squared_length(x + 1 + margin, y + 1 + margin)
  diameter = 2 * @inner + @thickness
  4 * nearest <= diameter * diameter <= 4 * furthest
}

fn squared_length(x: Int, y: Int) -> Int { x * x + y * y }

fn Rings.antialiased(self, x: Distance, y: Distance) -> u8 {
  radius = radius_at(x, y)
  (inner, outer, stroke) = (F64(@inner), F64(@inner + @thickness), F64(@stroke))
  gap = share_between(radius, inner + stroke, outer - stroke)
  coverage_of(share_between(radius, inner, outer) - gap)
}

// How far a pixel's center is from the circles'.
fn radius_at(x: Distance, y: Distance) -> F64 {
  (dx, dy) = (F64(x) + 0.5, F64(y) + 0.5)
  (dx * dx + dy * dy).sqrt()
}

fn draw_curve(edit bitmap: Bitmap, x: Bend, y: Bend, rings: Rings) {
  require x.curve.end <= bitmap.width <= 65_535, y.curve.end <= bitmap.height <= 65_535

  claim is_drawn_up_to(bitmap, old bitmap, x, y, rings, 0, y.curve.end)

  for row in y.curve.start..y.curve.end {
    for column in x.curve.start..x.curve.end {
      invariant is_drawn_up_to(bitmap, old bitmap, x, y, rings, column, row)

      set(edit bitmap, column, row, rings.coverage(x.steps_to(column), y.steps_to(row)))
    }
  }
}

// Roughly how much of a pixel at this radius lies between two circles. It takes the pixel to be one
// unit deep, whichever way the circles cross it.
pub fn share_between(radius: F64, low: F64, high: F64) -> F64 {
  max(0.0, min(radius + 0.5, high) - max(radius - 0.5, low))
}
