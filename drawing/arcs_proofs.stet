// The definitions that the claims in arcs.stet use, and why a curve's ink follows its circles.

part of arcs

pub spec fn coverage(cell: Cell, corner: Corner, line: Line, x: Int, y: Int) -> u8 {
  if not cell.has_margins() { return lines.coverage(cell, arms_of(corner, line), x, y) }
  (across, down, rings) = lay_out(cell, corner, line)
  if across.curve.has(x) and down.curve.has(y) {
    return rings.coverage(across.steps_to(x), down.steps_to(y))
  }

  (upper, lower) = strokes(cell, line, cell.height)
  (left, right) = strokes(cell, line, cell.width)
  is_on_tail = (across.tail.has(x) and (upper.has(y) or lower.has(y)))
    or (down.tail.has(y) and (left.has(x) or right.has(x)))
  if is_on_tail { solid } else { blank }
}

// Whether the curve has been drawn as far as a pixel, row by row, and nothing else has changed.
spec fn is_drawn_up_to(
  now: Bitmap,
  before: Bitmap,
  across: Bend,
  down: Bend,
  rings: Rings,
  column: Int,
  row: Int,
) -> Bool {
  now.width == before.width <= 65_535
    and now.height == before.height <= 65_535
    and every y in 0..now.height {
      every x in 0..now.width {
        is_drawn =
          across.curve.has(x) and down.curve.has(y) and (y < row or (y == row and x < column))
        now.at(x, y)
          == if is_drawn {
            rings.coverage(across.steps_to(x), down.steps_to(y))
          } else {
            before.at(x, y)
          }
      }
    }
}

// Whether a pixel's center is at least, or at most, this far from the circles' center. Lengths are
// doubled, to keep them whole.
pub spec fn is_beyond(radius: Int, x: Int, y: Int) -> Bool {
  (2 * x + 1) * (2 * x + 1) + (2 * y + 1) * (2 * y + 1) >= 4 * radius * radius
}

pub spec fn is_within(radius: Int, x: Int, y: Int) -> Bool {
  radius >= 0 and (2 * x + 1) * (2 * x + 1) + (2 * y + 1) * (2 * y + 1) <= 4 * radius * radius
}

// Whether a circle touches a pixel.
pub spec fn is_touched(diameter: Int, x: Int, y: Int) -> Bool {
  4 * (x * x + y * y) <= diameter * diameter <= 4 * ((x + 1) * (x + 1) + (y + 1) * (y + 1))
}

pub proof fn ring_coverage(rings: Rings, x: Distance, y: Distance) {
  require rings.thickness == rings.stroke or rings.thickness == 3 * rings.stroke

  spec inner = rings.inner
  spec outer = rings.inner + rings.thickness
  spec is_double = rings.thickness != rings.stroke
  spec is_channel = is_double and is_touched(inner + outer, x, y)
  spec is_on_stroke = (is_beyond(inner, x, y) and is_within(inner + rings.stroke, x, y))
    or (is_beyond(outer - rings.stroke, x, y) and is_within(outer, x, y))
  spec is_off_ring = is_within(inner - 1, x, y) or is_beyond(outer + 1, x, y)
  spec is_in_gap = is_double
    and is_beyond(inner + rings.stroke + 1, x, y)
    and is_within(outer - rings.stroke - 1, x, y)
  claim if is_channel or is_in_gap { rings.coverage(x, y) == 0 }
  claim if is_on_stroke and not is_channel { rings.coverage(x, y) >= 127 }
  claim if is_off_ring {
    rings.coverage(x, y) <= if is_double and rings.stroke == 1 { 64 } else { 0 }
  }

  prove rings.is_near_middle(x, y, 0) == is_touched(inner + outer, x, y)

  spec radius = radius_at(x, y)
  prove 0.0 <= radius <= 200_000.0
  prove rings.antialiased(x, y) == coverage_of(ink_share(rings, radius))
  rounded_share(ink_share(rings, radius))
  prove if is_on_stroke { ink_share(rings, radius) >= 0.499 } by {
    radius_is_accurate(inner, x, y)
    radius_is_accurate(inner + rings.stroke, x, y)
    radius_is_accurate(outer - rings.stroke, x, y)
    radius_is_accurate(outer, x, y)
    share_on_stroke(rings, radius)
  }

  prove if is_off_ring { ink_share(rings, radius) <= 0.001 } by {
    if inner >= 1 { radius_is_accurate(inner - 1, x, y) }
    radius_is_accurate(outer + 1, x, y)
    share_off_ring(rings, radius)
  }

  prove if is_in_gap { ink_share(rings, radius) <= 0.001 } by {
    radius_is_accurate(inner + rings.stroke + 1, x, y)
    radius_is_accurate(outer - rings.stroke - 1, x, y)
    share_in_gap(rings, radius)
  }
}

spec fn ink_share(rings: Rings, radius: F64) -> F64 {
  (inner, outer, stroke) = (F64(rings.inner), F64(rings.inner + rings.thickness), F64(rings.stroke))
  share_between(radius, inner, outer) - share_between(radius, inner + stroke, outer - stroke)
}

// These allow for rounding.
spec fn is_at_least(radius: F64, bound: Int) -> Bool { radius >= F64(bound) - 0.0001 }
spec fn is_at_most(radius: F64, bound: Int) -> Bool { radius <= F64(bound) + 0.0001 }

proof fn radius_is_accurate(bound: Int, x: Distance, y: Distance) {
  require 0 <= bound <= 200_000

  claim if is_beyond(bound, x, y) { is_at_least(radius_at(x, y), bound) }
  claim if is_within(bound, x, y) { is_at_most(radius_at(x, y), bound) }
}

proof fn share_on_stroke(rings: Rings, radius: F64) {
  spec outer = rings.inner + rings.thickness

  require 0.0 <= radius <= 200_000.0, rings.stroke <= rings.thickness
  require (is_at_least(radius, rings.inner) and is_at_most(radius, rings.inner + rings.stroke))
    or (is_at_least(radius, outer - rings.stroke) and is_at_most(radius, outer))

  claim ink_share(rings, radius) >= 0.499
}

proof fn share_off_ring(rings: Rings, radius: F64) {
  require 0.0 <= radius <= 200_000.0
  require is_at_most(radius, rings.inner - 1)
    or is_at_least(radius, rings.inner + rings.thickness + 1)

  claim ink_share(rings, radius) <= 0.001
}

proof fn share_in_gap(rings: Rings, radius: F64) {
  require 0.0 <= radius <= 200_000.0
  require is_at_least(radius, rings.inner + rings.stroke + 1)
  require is_at_most(radius, rings.inner + rings.thickness - rings.stroke - 1)

  claim ink_share(rings, radius) <= 0.001
}

proof fn rounded_share(share: F64) {
  require -1_000_000.0 <= share <= 1_000_000.0

  claim if share >= 0.499 { coverage_of(share) >= 127 }
  claim if share <= 0.001 { coverage_of(share) == 0 }
}
