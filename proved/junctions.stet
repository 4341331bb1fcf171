// What's inside a square border. Nothing here uses the code's rules for where a stroke stops.

part of proved

spec fn arm_on(arms: Arms, side: Side) -> Arm {
  match side {
    :left => arms.left
    :right => arms.right
    :up => arms.up
    :down => arms.down
  }
}

spec fn is_drawn_double(cell: Cell, arm: Arm) -> Bool {
  line_of(arm) is some(:double) and has_room_for_doubles(cell)
}

// The junction is the rectangle in the middle of the cell where the arms cross.
spec fn junction_width(cell: Cell, arms: Arms) -> Int {
  max(cell.light, max(thickness_of(cell, line_of(arms.up)), thickness_of(cell, line_of(arms.down))))
}

spec fn junction_height(cell: Cell, arms: Arms) -> Int {
  max(
    cell.light,
    max(thickness_of(cell, line_of(arms.left)), thickness_of(cell, line_of(arms.right))),
  )
}

// Whether a pixel is on a bar that runs from one side to the far side of a rectangle in the middle.
spec fn is_on_bar(
  cell: Cell,
  side: Side,
  thickness: Int,
  middle_width: Int,
  middle_height: Int,
  x: Int,
  y: Int,
) -> Bool {
  match side {
    :left => is_in_middle(thickness, cell.height, y) and x < (cell.width + middle_width) / 2
    :right => is_in_middle(thickness, cell.height, y) and x >= (cell.width - middle_width) / 2
    :up => is_in_middle(thickness, cell.width, x) and y < (cell.height + middle_height) / 2
    :down => is_in_middle(thickness, cell.width, x) and y >= (cell.height - middle_height) / 2
  }
}

// An arm's outline runs at its full thickness from its edge right across the junction, so any two
// overlap.
spec fn is_in_outline(cell: Cell, arms: Arms, side: Side, x: Int, y: Int) -> Bool {
  thickness = thickness_of(cell, line_of(arm_on(arms, side)))
  is_on_bar(cell, side, thickness, junction_width(cell, arms), junction_height(cell, arms), x, y)
}

// Each double arm's channel runs from its edge to the square in the very middle, which they share.
spec fn is_in_channel(cell: Cell, arms: Arms, x: Int, y: Int) -> Bool {
  any side: Side {
    is_drawn_double(cell, arm_on(arms, side))
      and is_on_bar(cell, side, cell.light, cell.light, cell.light, x, y)
  }
}

spec fn is_drawn_single(cell: Cell, arm: Arm) -> Bool {
  arm is not :absent and not is_drawn_double(cell, arm)
}

// A single arm may close the end of a lone double arm, as in ╡, and a single line may cross a
// straight double one, as in ╫. Any other channel stays open.
spec fn may_close_channel(cell: Cell, arms: Arms) -> Bool {
  doubles = [arms.left, arms.right, arms.up, arms.down].count(arm => is_drawn_double(cell, arm))
  doubles <= 1
    or (is_drawn_single(cell, arms.left) and is_drawn_single(cell, arms.right))
    or (is_drawn_single(cell, arms.up) and is_drawn_single(cell, arms.down))
}

spec fn is_on_single_arm(cell: Cell, arms: Arms, x: Int, y: Int) -> Bool {
  any side: Side {
    is_drawn_single(cell, arm_on(arms, side)) and is_in_outline(cell, arms, side, x, y)
  }
}

spec fn has_dashes(arms: Arms) -> Bool {
  any side: Side { arm_on(arms, side) is :dashed(_, _) }
}

// Apart from the channels, the arms' outlines are solid, and there's no ink outside them.
spec fn is_border_inked(cell: Cell, arms: Arms, x: Int, y: Int) -> Bool {
  if is_in_channel(cell, arms, x, y) {
    may_close_channel(cell, arms) and is_on_single_arm(cell, arms, x, y)
  } else {
    any side: Side { is_in_outline(cell, arms, side, x, y) }
  }
}

// Every pixel of a border that has no dashes.
pub proof fn a_junction_has_no_holes(cell: Cell, arms: Arms, x: Int, y: Int) {
  require not has_dashes(arms), 0 <= x < cell.width, 0 <= y < cell.height

  spec expected = if is_border_inked(cell, arms, x, y) { 255 } else { 0 }
  claim draw(cell, :lines(arms)).at(x, y) == expected

  // Nothing is cut, so the ink is just the arms' strokes.
  prove every side: Side { not lines.is_cut_by(cell, arms, side, x, y) }
  strokes_fill_the_outlines(cell, arms, x, y)
}

proof fn strokes_fill_the_outlines(cell: Cell, arms: Arms, x: Int, y: Int) {
  require not has_dashes(arms), 0 <= x < cell.width, 0 <= y < cell.height

  spec is_drawn = lines.is_drawn_by(cell, arms, :left, x, y)
    or lines.is_drawn_by(cell, arms, :right, x, y)
    or lines.is_drawn_by(cell, arms, :up, x, y)
    or lines.is_drawn_by(cell, arms, :down, x, y)
  claim is_drawn == is_border_inked(cell, arms, x, y) by {
    cases arms.left
    cases arms.right
    cases arms.up
    cases arms.down
  }
}

// The harm would be a break in a stroke, where the background runs into the channel. Only a double
// arm that's alone in its cell has an open end.
pub proof fn a_channel_has_unbroken_walls(cell: Cell, arms: Arms, x: Int, y: Int, i: Int, j: Int) {
  require not has_dashes(arms), 0 <= x < cell.width, 0 <= y < cell.height
  require [arms.left, arms.right, arms.up, arms.down].count(arm => arm is not :absent) >= 2
  require 0 <= i < cell.width, 0 <= j < cell.height, x - 1 <= i <= x + 1, y - 1 <= j <= y + 1
  require is_in_channel(cell, arms, x, y), not is_in_channel(cell, arms, i, j)

  claim draw(cell, :lines(arms)).at(i, j) == 255
    or (may_close_channel(cell, arms) and draw(cell, :lines(arms)).at(x, y) == 255)

  a_junction_has_no_holes(cell, arms, x, y)
  a_junction_has_no_holes(cell, arms, i, j)
}

spec fn undashed(arm: Arm) -> Arm {
  match arm {
    :dashed(:light, _) => :light
    :dashed(:heavy, _) => :heavy
    :dashed(:double, _) => :double
    else => arm
  }
}

// A straight dashed line has no junction, so it may have a gap in the middle. Two different arms
// have one where they meet.
spec fn is_straight_dashed_line(cell: Cell, arms: Arms) -> Bool {
  match (arms.left, arms.right, arms.up, arms.down) {
    (first, second, :absent, :absent) | (:absent, :absent, first, second) =>
      first is :dashed(_, _) and look_alike(cell, first, second)
    else => false
  }
}

spec fn look_alike(cell: Cell, a: Arm, b: Arm) -> Bool {
  a == b or (not has_room_for_doubles(cell) and (is_made_light(a, b) or is_made_light(b, a)))
}

spec fn without_dashes(arms: Arms) -> Arms {
  Arms {
    left: undashed(arms.left),
    right: undashed(arms.right),
    up: undashed(arms.up),
    down: undashed(arms.down),
  }
}

spec fn may_be_gap(cell: Cell, arms: Arms, side: Side, x: Int, y: Int) -> Bool {
  is_in_junction = is_in_middle(junction_width(cell, arms), cell.width, x)
    and is_in_middle(junction_height(cell, arms), cell.height, y)
  arm_on(arms, side) is :dashed(_, _)
    and if is_straight_dashed_line(cell, arms) {
      is_in_middle(
        thickness_of(cell, line_of(arm_on(arms, side))),
        edge_size(cell, side),
        if side is :left | :right { y } else { x },
      )
    } else {
      is_in_outline(cell, arms, side, x, y) and not is_in_junction
    }
}

// Dashes only take ink from their own arms, outside the junction. So the rules above cover the
// rest.
pub proof fn dashes_leave_the_junction_whole(cell: Cell, arms: Arms, x: Int, y: Int) {
  require 0 <= x < cell.width, 0 <= y < cell.height

  spec solid = without_dashes(arms)
  claim draw(cell, :lines(arms)).at(x, y) == draw(cell, :lines(solid)).at(x, y)
    or (draw(cell, :lines(arms)).at(x, y) == 0
      and any side: Side { may_be_gap(cell, arms, side, x, y) })

  prove every side: Side {
    lines.is_drawn_by(cell, arms, side, x, y) == lines.is_drawn_by(cell, solid, side, x, y)
  } by {
    dashes_move_no_stroke(cell, arms, side, x, y)
  }

  prove every side: Side { not lines.is_cut_by(cell, solid, side, x, y) }
  prove every side: Side {
    if lines.is_cut_by(cell, arms, side, x, y) { may_be_gap(cell, arms, side, x, y) }
  } by {
    gaps_are_on_their_own_arm(cell, arms, side, x, y)
  }
}

proof fn dashes_move_no_stroke(cell: Cell, arms: Arms, side: Side, x: Int, y: Int) {
  claim lines.is_drawn_by(cell, arms, side, x, y)
      == lines.is_drawn_by(cell, without_dashes(arms), side, x, y) by {
    cases side
  }
}

proof fn gaps_are_on_their_own_arm(cell: Cell, arms: Arms, side: Side, x: Int, y: Int) {
  claim if lines.is_cut_by(cell, arms, side, x, y) { may_be_gap(cell, arms, side, x, y) } by {
    cases side
  }
}
