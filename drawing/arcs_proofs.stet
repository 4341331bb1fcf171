// The definitions that the claims in arcs.stet use.

part of arcs

pub spec fn coverage(cell: Cell, corner: Corner, line: Line, x: Int, y: Int) -> u8 {
  if not cell.has_margins() { return lines.coverage(cell, arms_of(corner, line), x, y) }
  (across, down, rings) = lay_out(cell, corner, line)
  if across.curve.has(x) and down.curve.has(y) {
    return rings.coverage(x - across.center, y - down.center)
  }

  (upper, lower) = strokes(cell, line, cell.height)
  (left, right) = strokes(cell, line, cell.width)
  is_on_tail = (across.tail.has(x) and (upper.has(y) or lower.has(y)))
    or (down.tail.has(y) and (left.has(x) or right.has(x)))
  if is_on_tail { solid } else { blank }
}

// Whether the curve has been drawn as far as a pixel, row by row, and nothing else has changed.
spec fn is_drawn_up_to(
  now: Bitmap,
  before: Bitmap,
  across: Bend,
  down: Bend,
  rings: Rings,
  column: Int,
  row: Int,
) -> Bool {
  now.width == before.width <= 65_535
    and now.height == before.height <= 65_535
    and every y in 0..now.height {
      every x in 0..now.width {
        is_drawn =
          across.curve.has(x) and down.curve.has(y) and (y < row or (y == row and x < column))
        now.at(x, y)
          == if is_drawn {
            rings.coverage(x - across.center, y - down.center)
          } else {
            before.at(x, y)
          }
      }
    }
}
