// The package's rules, stated about the bitmaps that its users get. Users can't import this file.

part proved/arcs
part proved/braille
part proved/changing
part proved/junctions
part proved/mosaics
part proved/painting
part proved/prompts

import ./seamless {
  Arm, Arms, Bitmap, Block, Cell, Corner, Dots, Glyph, Grid, Line, Mosaic, Rect, Separator, Shade,
  Triangle, change_cell, draw, paint, repaint,
}
import ./drawing/arcs { Rings, is_beyond, is_touched, is_within }
import ./drawing/braille
import ./drawing/lines { Side }
import ./drawing/mosaics { has_bit }
import ./drawing/painting { joint_pixel }
import ./drawing/scene { Origin, Scene }
import ./drawing/separators
import ./drawing/shades { pattern }

// Two strokes, the gap between them and a blank pixel on each side have to fit both ways.
spec fn has_room_for_doubles(cell: Cell) -> Bool {
  3 * cell.light + 2 <= cell.width and 3 * cell.light + 2 <= cell.height
}

// Whether a line has ink at this position across a cell. It's centered, to the pixel above or to
// the left.
spec fn is_on_line(cell: Cell, line: Line?, length: Int, at: Int) -> Bool {
  is_in_light = is_in_middle(cell.light, length, at)
  match line {
    none => false
    some(:light) => is_in_light
    some(:heavy) => is_in_middle(cell.heavy, length, at)
    some(:double) => if has_room_for_doubles(cell) {
      is_in_middle(3 * cell.light, length, at) and not is_in_light
    } else {
      is_in_light
    }
  }
}

spec fn is_in_middle(thickness: Int, length: Int, at: Int) -> Bool {
  (length - thickness) / 2 <= at < (length + thickness) / 2
}

// The kind of line that a border has on one side. A dashed arm matches a solid one of its kind.
spec fn line_on(glyph: Glyph, side: Side) -> Line? {
  match (glyph, side) {
    (:lines(arms), :left) => line_of(arms.left)
    (:lines(arms), :right) => line_of(arms.right)
    (:lines(arms), :up) => line_of(arms.up)
    (:lines(arms), :down) => line_of(arms.down)
    (:arc(:top_right | :bottom_right, line), :left) => line
    (:arc(:top_left | :bottom_left, line), :right) => line
    (:arc(:bottom_left | :bottom_right, line), :up) => line
    (:arc(:top_left | :top_right, line), :down) => line
    else => none
  }
}

// This isn't `Arm.line`, so that a slip there can't change the rule too.
spec fn line_of(arm: Arm) -> Line? {
  match arm {
    :absent => none
    :light | :dashed(:light, _) => :light
    :heavy | :dashed(:heavy, _) => :heavy
    :double | :dashed(:double, _) => :double
  }
}

spec fn is_border(glyph: Glyph) -> Bool { glyph is :lines(_) | :arc(_, _) }

spec fn edge_size(cell: Cell, side: Side) -> Int {
  if side is :left | :right { cell.height } else { cell.width }
}

// The position of a pixel on one of a cell's edges.
spec fn edge_x(cell: Cell, side: Side, at: Int) -> Int {
  match side {
    :left => 0
    :right => cell.width - 1
    :up | :down => at
  }
}

spec fn edge_y(cell: Cell, side: Side, at: Int) -> Int {
  match side {
    :up => 0
    :down => cell.height - 1
    :left | :right => at
  }
}

// An edge has all of its own arm. It has nothing else, unless the cell is under three pixels.
pub proof fn an_edge_shows_its_own_arm(cell: Cell, glyph: Glyph, side: Side, at: Int) {
  require is_border(glyph), 0 <= at < edge_size(cell, side)

  spec x = edge_x(cell, side, at)
  spec y = edge_y(cell, side, at)
  spec is_inked = is_on_line(cell, line_on(glyph, side), edge_size(cell, side), at)
  claim if is_inked { draw(cell, glyph).at(x, y) == 255 }
  claim if not is_inked and cell.width >= 3 and cell.height >= 3 { draw(cell, glyph).at(x, y) == 0 }

  spec arms = match glyph {
    :lines(own) => own
    :arc(corner, line) => arcs.arms_of(corner, line)
    else => Arms {}
  }

  lines.edge_coverage(cell, arms, side, x, y)
  prove is_inked == lines.is_level_with_arm(cell, arms, side, x, y)
}

pub proof fn matching_arms_meet_side_by_side(cell: Cell, left: Glyph, right: Glyph, y: Int) {
  require is_border(left), is_border(right), line_on(left, :right) == line_on(right, :left)
  require cell.width >= 3, cell.height >= 3, 0 <= y < cell.height

  claim draw(cell, left).at(cell.width - 1, y) == draw(cell, right).at(0, y)

  an_edge_shows_its_own_arm(cell, left, :right, y)
  an_edge_shows_its_own_arm(cell, right, :left, y)
}

pub proof fn matching_arms_meet_one_above_the_other(
  cell: Cell,
  upper: Glyph,
  lower: Glyph,
  x: Int,
) {
  require is_border(upper), is_border(lower), line_on(upper, :down) == line_on(lower, :up)
  require cell.width >= 3, cell.height >= 3, 0 <= x < cell.width

  claim draw(cell, upper).at(x, cell.height - 1) == draw(cell, lower).at(x, 0)

  an_edge_shows_its_own_arm(cell, upper, :down, x)
  an_edge_shows_its_own_arm(cell, lower, :up, x)
}

// The harm would be a line that vanishes at some size, since two blank edges match too.
pub proof fn no_line_vanishes(cell: Cell, line: Line, side: Side) {
  spec size = edge_size(cell, side)
  claim any at in 0..size { is_on_line(cell, line, size, at) }

  spec first = (size - cell.thickness(line)) / 2
  prove 0 <= first < size and is_on_line(cell, line, size, first)
}

// Whether `light` is `arm`, with a light line in place of a double one.
spec fn is_made_light(arm: Arm, light: Arm) -> Bool {
  match arm {
    :double => light is :light
    :dashed(:double, dashes) => light == :dashed(:light, dashes)
    else => light == arm
  }
}

// Its companion is `an_edge_shows_its_own_arm`, by which any larger cell has two separate strokes.
pub proof fn small_cells_draw_doubles_light(cell: Cell, arms: Arms, light: Arms, x: Int, y: Int) {
  require not has_room_for_doubles(cell)
  require is_made_light(arms.left, light.left), is_made_light(arms.right, light.right)
  require is_made_light(arms.up, light.up), is_made_light(arms.down, light.down)
  require 0 <= x < cell.width, 0 <= y < cell.height

  claim draw(cell, :lines(arms)).at(x, y) == draw(cell, :lines(light)).at(x, y)
}

pub proof fn small_cells_draw_double_arcs_light(cell: Cell, corner: Corner, x: Int, y: Int) {
  require not has_room_for_doubles(cell), 0 <= x < cell.width, 0 <= y < cell.height

  claim draw(cell, :arc(corner, :double)).at(x, y) == draw(cell, :arc(corner, :light)).at(x, y)
}

// Whether one coverage is solid and the other is blank.
spec fn is_filled_once(a: u8, b: u8) -> Bool { (a == 255 and b == 0) or (a == 0 and b == 255) }

pub proof fn complementary_blocks_fill_a_cell_once(cell: Cell, block: Block, x: Int, y: Int) {
  require 0 <= x < cell.width, 0 <= y < cell.height

  claim is_filled_once(
    draw(cell, :block(block)).at(x, y),
    draw(cell, :block(block.complement())).at(x, y),
  )
}

// Whether a bar of so many eighths covers the pixel that's this far in from its side. It does if it
// covers the pixel's center, or else to keep a bar and its complement from vanishing.
spec fn is_in_bar(length: Int, eighths: Int, depth: Int, wins_a_tie: Bool) -> Bool {
  if length > 1 and 0 < eighths < 8 and (depth == 0 or depth == length - 1) { return depth == 0 }
  center = 8 * depth + 4
  center < length * eighths or (center == length * eighths and wins_a_tie)
}

// A pixel that's cut in half goes to the larger block, or else to the lower or right one.
spec fn is_in_block(cell: Cell, block: Block, x: Int, y: Int) -> Bool {
  match block {
    :upper(eighths) => is_in_bar(cell.height, eighths, y, eighths > 4)
    :lower(eighths) => is_in_bar(cell.height, eighths, cell.height - 1 - y, eighths >= 4)
    :left(eighths) => is_in_bar(cell.width, eighths, x, eighths > 4)
    :right(eighths) => is_in_bar(cell.width, eighths, cell.width - 1 - x, eighths >= 4)
    :quadrants(filled) => match (2 * y + 1 < cell.height, 2 * x + 1 < cell.width) {
      (true, true) => filled.upper_left
      (true, false) => filled.upper_right
      (false, true) => filled.lower_left
      (false, false) => filled.lower_right
    }
  }
}

// A blank block and a full one would fill a cell once too, so this says what each block is.
pub proof fn a_block_is_the_right_size(cell: Cell, block: Block, x: Int, y: Int) {
  require 0 <= x < cell.width, 0 <= y < cell.height

  claim draw(cell, :block(block)).at(x, y) == if is_in_block(cell, block, x, y) { 255 } else { 0 }
}

pub proof fn complementary_shades_fill_a_cell_once(
  cell: Cell,
  shade: Shade,
  column: Int,
  row: Int,
  x: Int,
  y: Int,
) {
  require 0 <= x < cell.width, 0 <= y < cell.height

  claim is_filled_once(
    draw(cell, :shade(shade), column, row).at(x, y),
    draw(cell, :shade(shade.complement()), column, row).at(x, y),
  )
}

// A shaded pixel depends only on where it is on the screen, so cell boundaries can't show.
pub proof fn shades_have_no_seams(cell: Cell, shade: Shade, column: Int, row: Int, x: Int, y: Int) {
  require 0 <= x < cell.width, 0 <= y < cell.height

  claim draw(cell, :shade(shade), column, row).at(x, y)
    == pattern(shade, column * cell.width + x, row * cell.height + y)
}

// So the rules above hold anywhere on the screen.
pub proof fn only_shades_depend_on_position(cell: Cell, glyph: Glyph, column: Int, row: Int) {
  require glyph is not :shade(_)

  claim draw(cell, glyph, column, row) == draw(cell, glyph)
}
