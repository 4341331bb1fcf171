// The definitions that the claims in lines.stet use, and why an edge shows only its own arm.

part of lines

pub spec fn coverage(cell: Cell, wanted: Arms, x: Int, y: Int) -> u8 {
  coverage_after(cell, fitted(cell, wanted), 4, 4, x, y)
}

// A pixel's coverage once so many sides have been drawn, and so many have had their gaps cut.
spec fn coverage_after(cell: Cell, arms: Arms, drawn: Int, cut: Int, x: Int, y: Int) -> u8 {
  is_drawn = any side: Side {
    Int(side) < drawn and is_on_arm(cell, approach_from(side, arms), x, y)
  }

  is_cut = any side: Side {
    Int(side) < cut and is_in_gap(cell, approach_from(side, arms), x, y)
  }

  if is_drawn and not is_cut { solid } else { blank }
}

spec fn is_on_arm(cell: Cell, approach: Approach, x: Int, y: Int) -> Bool {
  arm_rects(cell, approach) is some((first, second)) and (first.has(x, y) or second.has(x, y))
}

spec fn is_in_gap(cell: Cell, approach: Approach, x: Int, y: Int) -> Bool {
  any index in 0..most_dashes {
    gap_rect(cell, approach, index) is some(rect) and rect.has(x, y)
  }
}

// Whether `draw` inks a pixel for the arm on this side, and whether it then cuts a gap there.
pub spec fn is_drawn_by(cell: Cell, wanted: Arms, side: Side, x: Int, y: Int) -> Bool {
  is_on_arm(cell, approach_from(side, fitted(cell, wanted)), x, y)
}

pub spec fn is_cut_by(cell: Cell, wanted: Arms, side: Side, x: Int, y: Int) -> Bool {
  is_in_gap(cell, approach_from(side, fitted(cell, wanted)), x, y)
}

// Whether a pixel is in the cell's outermost row or column on this side.
pub spec fn is_on_edge(cell: Cell, side: Side, x: Int, y: Int) -> Bool {
  0 <= x < cell.width and 0 <= y < cell.height and match side {
    :left => x == 0
    :right => x == cell.width - 1
    :up => y == 0
    :down => y == cell.height - 1
  }
}

// Whether a pixel is level with one of the strokes of the arm on this side.
pub spec fn is_level_with_arm(cell: Cell, arms: Arms, side: Side, x: Int, y: Int) -> Bool {
  line = approach_from(side, arms).own.line() else return false
  (first, second) = strokes(cell, line, side.breadth(cell))
  at = if side.is_horizontal { y } else { x }
  first.has(at) or second.has(at)
}

pub proof fn edge_coverage(cell: Cell, wanted: Arms, side: Side, x: Int, y: Int) {
  require is_on_edge(cell, side, x, y)

  claim if is_level_with_arm(cell, wanted, side, x, y) { coverage(cell, wanted, x, y) == solid }
  claim if cell.has_margins() and not is_level_with_arm(cell, wanted, side, x, y) {
    coverage(cell, wanted, x, y) == blank
  }

  spec arms = fitted(cell, wanted)
  prove is_level_with_arm(cell, arms, side, x, y) == is_level_with_arm(cell, wanted, side, x, y)

  // The side's own arm gets to the edge, and no other arm does.
  arm_reaches_its_edge(cell, arms, side, x, y)
  prove every other: Side {
    if other != side and cell.has_margins() {
      not is_on_arm(cell, approach_from(other, arms), x, y)
    }
  } by {
    arm_avoids_other_edges(cell, approach_from(other, arms), side, x, y)
  }

  // No arm's gaps take any of that ink away.
  prove every other: Side {
    if is_level_with_arm(cell, arms, side, x, y) {
      not is_in_gap(cell, approach_from(other, arms), x, y)
    }
  }
}

proof fn arm_reaches_its_edge(cell: Cell, arms: Arms, side: Side, x: Int, y: Int) {
  require is_on_edge(cell, side, x, y)

  claim is_on_arm(cell, approach_from(side, arms), x, y)
    == is_level_with_arm(cell, arms, side, x, y)
}

proof fn arm_avoids_other_edges(cell: Cell, approach: Approach, side: Side, x: Int, y: Int) {
  require is_on_edge(cell, side, x, y)

  claim if approach.side != side and cell.has_margins() { not is_on_arm(cell, approach, x, y) }
}
