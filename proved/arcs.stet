// What's inside a rounded corner. Cells under three pixels have square corners instead.

part of proved

// Whether all four arcs would keep a straight pixel at their edges, with this radius on the inside.
spec fn radius_fits(cell: Cell, thickness: Int, radius: Int) -> Bool {
  every length in [cell.width, cell.height] {
    (length - thickness) / 2 - radius >= 1 and (length + thickness) / 2 + radius <= length - 1
  }
}

spec fn largest_radius(cell: Cell, thickness: Int) -> Int {
  claim radius_fits(cell, thickness, result) and not radius_fits(cell, thickness, result + 1)

  (min(cell.width, cell.height) - thickness) / 2 - 1
}

// How many whole pixels lie between an arc's center and a pixel, toward the corner that it rounds.
// It's negative on the other side of the center.
spec fn steps_across(cell: Cell, corner: Corner, line: Line, x: Int) -> Int {
  thickness = thickness_of(cell, line)
  largest_radius(cell, thickness)
    + if corner is :top_left | :bottom_left {
      (cell.width + thickness) / 2 - 1 - x
    } else {
      x - (cell.width - thickness) / 2
    }
}

spec fn steps_down(cell: Cell, corner: Corner, line: Line, y: Int) -> Int {
  thickness = thickness_of(cell, line)
  largest_radius(cell, thickness)
    + if corner is :top_left | :top_right {
      (cell.height + thickness) / 2 - 1 - y
    } else {
      y - (cell.height - thickness) / 2
    }
}

// Past its center, an arc is the arms of a square corner.
pub proof fn an_arc_has_straight_tails(cell: Cell, corner: Corner, line: Line, x: Int, y: Int) {
  require cell.width >= 3, cell.height >= 3, 0 <= x < cell.width, 0 <= y < cell.height

  spec across = steps_across(cell, corner, line, x)
  spec down = steps_down(cell, corner, line, y)
  spec is_on_tail = (across < 0 and is_on_line(cell, line, cell.height, y))
    or (down < 0 and is_on_line(cell, line, cell.width, x))
  claim if across < 0 or down < 0 {
    draw(cell, :arc(corner, line)).at(x, y) == if is_on_tail { 255 } else { 0 }
  }
}

// On the corner's side of its center, an arc follows the largest ring that fits.
pub proof fn an_arc_has_the_largest_radius(cell: Cell, corner: Corner, line: Line, x: Int, y: Int) {
  require cell.width >= 3, cell.height >= 3, 0 <= x < cell.width, 0 <= y < cell.height
  require steps_across(cell, corner, line, x) >= 0, steps_down(cell, corner, line, y) >= 0

  spec across = steps_across(cell, corner, line, x)
  spec down = steps_down(cell, corner, line, y)
  spec thickness = thickness_of(cell, line)
  spec inner = largest_radius(cell, thickness)
  spec outer = inner + thickness
  spec is_double = line is :double and has_room_for_doubles(cell)
  spec stroke = if is_double { cell.light } else { thickness }

  // The circle down the middle of a double arc touches only blank pixels. It runs from one tail's
  // channel to the other's, so the strokes can't meet, even at a pixel's corner.
  spec is_channel = is_double and is_touched(inner + outer, across, down)
  claim if is_channel { draw(cell, :arc(corner, line)).at(x, y) == 0 }

  // Any other pixel whose center is on a stroke is at least half inked.
  spec is_on_stroke = (is_beyond(inner, across, down) and is_within(inner + stroke, across, down))
    or (is_beyond(outer - stroke, across, down) and is_within(outer, across, down))
  claim if is_on_stroke and not is_channel { draw(cell, :arc(corner, line)).at(x, y) >= 127 }

  // A pixel away from the ring there's no ink, unless a faint stroke has to go around a channel.
  claim if is_within(inner - 1, across, down) or is_beyond(outer + 1, across, down) {
    draw(cell, :arc(corner, line)).at(x, y) <= if is_double and stroke == 1 { 64 } else { 0 }
  }

  // Nor is there any between a double arc's strokes, a pixel away from both.
  spec is_in_gap = is_double
    and is_beyond(inner + stroke + 1, across, down)
    and is_within(outer - stroke - 1, across, down)
  claim if is_in_gap { draw(cell, :arc(corner, line)).at(x, y) == 0 }

  if across < outer and down < outer {
    spec rings = Rings { inner, thickness, stroke }
    prove arcs.coverage(cell, corner, line, x, y) == rings.coverage(across, down)
    arcs.ring_coverage(rings, across, down)
  } else {
    prove arcs.coverage(cell, corner, line, x, y) == 0
    prove not is_within(outer, across, down) and not is_within(inner + stroke, across, down)
  }
}
