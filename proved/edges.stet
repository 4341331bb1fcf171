// What a border has on each of its edges, and so that matching arms meet.

part of proved

// The kind of line that a border has on one side. A dashed arm matches a solid one of its kind.
spec fn line_on(glyph: Glyph, side: Side) -> Line? {
  match (glyph, side) {
    (:lines(arms), :left) => line_of(arms.left)
    (:lines(arms), :right) => line_of(arms.right)
    (:lines(arms), :up) => line_of(arms.up)
    (:lines(arms), :down) => line_of(arms.down)
    (:arc(:top_right | :bottom_right, line), :left) => line
    (:arc(:top_left | :bottom_left, line), :right) => line
    (:arc(:bottom_left | :bottom_right, line), :up) => line
    (:arc(:top_left | :top_right, line), :down) => line
    else => none
  }
}

// This isn't `Arm.line`, so that a slip there can't change the rule too.
spec fn line_of(arm: Arm) -> Line? {
  match arm {
    :absent => none
    :light | :dashed(:light, _) => :light
    :heavy | :dashed(:heavy, _) => :heavy
    :double | :dashed(:double, _) => :double
  }
}

spec fn is_border(glyph: Glyph) -> Bool { glyph is :lines(_) | :arc(_, _) }

spec fn edge_size(cell: Cell, side: Side) -> Int {
  if side is :left | :right { cell.height } else { cell.width }
}

// The position of a pixel on one of a cell's edges.
spec fn edge_x(cell: Cell, side: Side, at: Int) -> Int {
  match side {
    :left => 0
    :right => cell.width - 1
    :up | :down => at
  }
}

spec fn edge_y(cell: Cell, side: Side, at: Int) -> Int {
  match side {
    :up => 0
    :down => cell.height - 1
    :left | :right => at
  }
}

// An edge has all of its own arm. It has nothing else, unless the cell is under three pixels.
pub proof fn an_edge_shows_its_own_arm(cell: Cell, glyph: Glyph, side: Side, at: Int) {
  require is_border(glyph), 0 <= at < edge_size(cell, side)

  spec x = edge_x(cell, side, at)
  spec y = edge_y(cell, side, at)
  spec is_inked = is_on_line(cell, line_on(glyph, side), edge_size(cell, side), at)
  claim if is_inked { draw(cell, glyph).at(x, y) == 255 }
  claim if not is_inked and cell.width >= 3 and cell.height >= 3 { draw(cell, glyph).at(x, y) == 0 }

  spec arms = match glyph {
    :lines(own) => own
    :arc(corner, line) => arcs.arms_of(corner, line)
    else => Arms {}
  }

  lines.edge_coverage(cell, arms, side, x, y)
  prove is_inked == lines.is_level_with_arm(cell, arms, side, x, y)
}

pub proof fn matching_arms_meet_side_by_side(cell: Cell, left: Glyph, right: Glyph, y: Int) {
  require is_border(left), is_border(right), line_on(left, :right) == line_on(right, :left)
  require cell.width >= 3, cell.height >= 3, 0 <= y < cell.height

  claim draw(cell, left).at(cell.width - 1, y) == draw(cell, right).at(0, y)

  an_edge_shows_its_own_arm(cell, left, :right, y)
  an_edge_shows_its_own_arm(cell, right, :left, y)
}

pub proof fn matching_arms_meet_one_above_the_other(
  cell: Cell,
  upper: Glyph,
  lower: Glyph,
  x: Int,
) {
  require is_border(upper), is_border(lower), line_on(upper, :down) == line_on(lower, :up)
  require cell.width >= 3, cell.height >= 3, 0 <= x < cell.width

  claim draw(cell, upper).at(x, cell.height - 1) == draw(cell, lower).at(x, 0)

  an_edge_shows_its_own_arm(cell, upper, :down, x)
  an_edge_shows_its_own_arm(cell, lower, :up, x)
}

// The harm would be a line that vanishes at some size, since two blank edges match too.
pub proof fn no_line_vanishes(cell: Cell, line: Line, side: Side) {
  spec size = edge_size(cell, side)
  claim any at in 0..size { is_on_line(cell, line, size, at) }

  spec first = (size - cell.thickness(line)) / 2
  prove 0 <= first < size and is_on_line(cell, line, size, first)
}
