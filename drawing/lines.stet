// Box borders: up to four arms that run from the middle of each edge to a junction.
//
// Each stroke of an arm is one rectangle. Its place across the arm comes from the cell alone, and
// the other arms only decide where it stops.

part lines_proofs

import ./bitmap { Bitmap, Rect, Span, blank, fill, solid }
import ./cell { Cell, Line, Pixels, band, strokes }
import ./dashes { DashCount, gap, gap_count, most_dashes }

pub type Arm = absent | light | heavy | double | dashed(Line, DashCount)

// The kind of line that an arm is, whether or not it's dashed.
pub fn Arm.line(self) -> Line? {
  match self {
    :absent => none
    :light => :light
    :heavy => :heavy
    :double => :double
    :dashed(line, _) => line
  }
}

pub table solid_arm(line: Line) -> Arm {
  :light  => :light
  :heavy  => :heavy
  :double => :double
}

pub data Arms { left: Arm = :absent, right: Arm = :absent, up: Arm = :absent, down: Arm = :absent }

// Replaces double arms if the cell is too small for them. That's done first, so that the junction's
// rules only see what's really drawn.
fn fitted(cell: Cell, arms: Arms) -> Arms {
  Arms {
    left: fitted_arm(cell, arms.left),
    right: fitted_arm(cell, arms.right),
    up: fitted_arm(cell, arms.up),
    down: fitted_arm(cell, arms.down),
  }
}

fn fitted_arm(cell: Cell, arm: Arm) -> Arm {
  match arm {
    :absent | :light | :heavy => arm
    :double => solid_arm(cell.drawn_as(:double))
    :dashed(line, dashes) => :dashed(cell.drawn_as(line), dashes)
  }
}

// `is_first` marks the sides at which x or y is 0.
pub table Side | is_horizontal: Bool | is_first: Bool {
  left         | true                | true
  right        | true                | false
  up           | false               | true
  down         | false               | false
}

// The junction as one arm sees it, so that the same rules serve all four sides. `before` and
// `after` are the arms that cross it: up and down for a horizontal arm, and left and right
// otherwise.
data Approach { side: Side, own: Arm, opposite: Arm, before: Arm, after: Arm }

fn approach_from(side: Side, arms: Arms) -> Approach {
  Arms { left, right, up, down } = arms
  match side {
    :left => Approach { side, own: left, opposite: right, before: up, after: down }
    :right => Approach { side, own: right, opposite: left, before: up, after: down }
    :up => Approach { side, own: up, opposite: down, before: left, after: right }
    :down => Approach { side, own: down, opposite: up, before: left, after: right }
  }
}

pub fn draw(cell: Cell, wanted: Arms) -> Bitmap {
  claim result.width == cell.width and result.height == cell.height
  claim every y in 0..cell.height {
    every x in 0..cell.width { result.at(x, y) == coverage(cell, wanted, x, y) }
  }

  arms = fitted(cell, wanted)
  var bitmap = Bitmap.new(cell.width, cell.height)
  for done, side in Side.all {
    invariant bitmap.width == cell.width and bitmap.height == cell.height
    invariant every y in 0..cell.height {
      every x in 0..cell.width { bitmap.at(x, y) == coverage_after(cell, arms, done, 0, x, y) }
    }

    draw_arm(edit bitmap, cell, approach_from(side, arms))
  }

  // Gaps are cut afterward, since the two halves of a straight line overlap.
  for done, side in Side.all {
    invariant bitmap.width == cell.width and bitmap.height == cell.height
    invariant every y in 0..cell.height {
      every x in 0..cell.width { bitmap.at(x, y) == coverage_after(cell, arms, 4, done, x, y) }
    }

    cut_gaps(edit bitmap, cell, approach_from(side, arms))
  }

  bitmap
}

fn draw_arm(edit bitmap: Bitmap, cell: Cell, approach: Approach) {
  require bitmap.width == cell.width and bitmap.height == cell.height

  claim bitmap.width == cell.width and bitmap.height == cell.height
  claim every y in 0..cell.height {
    every x in 0..cell.width {
      bitmap.at(x, y) == if is_on_arm(cell, approach, x, y) { solid } else { (old bitmap).at(x, y) }
    }
  }

  (first, second) = arm_rects(cell, approach) else return
  fill(edit bitmap, first, solid)
  if second != first { fill(edit bitmap, second, solid) }
}

fn cut_gaps(edit bitmap: Bitmap, cell: Cell, approach: Approach) {
  require bitmap.width == cell.width and bitmap.height == cell.height

  claim bitmap.width == cell.width and bitmap.height == cell.height
  claim every y in 0..cell.height {
    every x in 0..cell.width {
      bitmap.at(x, y) == if is_in_gap(cell, approach, x, y) { blank } else { (old bitmap).at(x, y) }
    }
  }

  for index in 0..most_dashes {
    fill(edit bitmap, gap_rect(cell, approach, index) else break, blank)
  }
}

fn gap_rect(cell: Cell, approach: Approach, index: Size) -> Rect? {
  :dashed(line, dashes) = approach.own else return none
  side = approach.side
  length = side.length(cell)
  if index >= gap_count(length, dashes) { return none }
  along = gap(length, dashes, index).overlap(dashed_part(cell, approach))
  side.rect(along, band(cell, line, side.breadth(cell)))
}

// A junction stays solid, or a dashed corner could lose its point. A straight line has no junction.
fn dashed_part(cell: Cell, approach: Approach) -> Span {
  length = approach.side.length(cell)
  if approach.opposite == approach.own
      and approach.before is :absent
      and approach.after is :absent {
    return Span { start: 0, end: length }
  }

  kept = junction(cell, approach)
  if approach.side.is_first {
    Span { start: 0, end: kept.start }
  } else {
    Span { start: kept.end, end: length }
  }
}

// The arm's strokes, which are both the same unless it's double.
fn arm_rects(cell: Cell, approach: Approach) -> (Rect, Rect)? {
  side = approach.side
  line = try approach.own.line()
  (first, second) = strokes(cell, line, side.breadth(cell))

  // A double arm's stroke turns into the nearer stroke of a double arm beside it. Otherwise it runs
  // on to the far side of the junction, which closes a corner.
  (first_stops_short, second_stops_short) = if line is :double {
    (is_double(approach.before), is_double(approach.after))
  } else {
    is_blocked = faces_wall(approach)
    (is_blocked, is_blocked)
  }

  (
    side.rect(reach(cell, approach, first_stops_short), first),
    side.rect(reach(cell, approach, second_stops_short), second),
  )
}

// Whether a single arm ends on the outside of a double line, as in ╢, and so leaves its channel
// open. That takes two double arms that join. A single line that goes on, as in ╫, crosses them.
fn faces_wall(approach: Approach) -> Bool {
  before = is_double(approach.before)
  after = is_double(approach.after)
  if is_double(approach.opposite) { return before or after }
  before and after and approach.opposite is :absent
}

// How far a stroke runs from its edge: over the junction, or just over the nearer stroke of the
// double line that crosses it.
fn reach(cell: Cell, approach: Approach, stops_short: Bool) -> Span {
  length = approach.side.length(cell)
  (first, second) = strokes(cell, :double, length)
  whole = junction(cell, approach)
  if approach.side.is_first {
    Span { start: 0, end: if stops_short { first.end } else { whole.end } }
  } else {
    Span { start: if stops_short { second.start } else { whole.start }, end: length }
  }
}

// The part of an arm's length that the thickest crossing arm takes up. With none, it's where a
// light one would be, so that opposite arms still overlap.
fn junction(cell: Cell, approach: Approach) -> Span {
  before = approach.before.line() else :light
  after = approach.after.line() else :light
  thickest = if cell.thickness(before) >= cell.thickness(after) { before } else { after }
  band(cell, thickest, approach.side.length(cell))
}

fn is_double(arm: Arm) -> Bool { arm.line() is some(:double) }

// The cell's size along an arm on this side, and across it.
fn Side.length(self, cell: Cell) -> Pixels {
  if @is_horizontal { cell.width } else { cell.height }
}

fn Side.breadth(self, cell: Cell) -> Pixels {
  if @is_horizontal { cell.height } else { cell.width }
}

fn Side.rect(self, along: Span, across: Span) -> Rect {
  if @is_horizontal { Rect { x: along, y: across } } else { Rect { x: across, y: along } }
}
