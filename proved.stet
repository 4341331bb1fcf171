// The package's rules, stated about the bitmaps that its users get. Users can't import this file.
import ./seamless { Arm, Arms, Bitmap, Block, Cell, Line, Shade, draw }
import ./drawing/lines { Side }
import ./drawing/shades { pattern }

// Whether a line has ink at this position across a cell. It's centered, to the pixel above or to
// the left.
spec fn is_on_line(cell: Cell, line: Line?, length: Int, at: Int) -> Bool {
  has_room = 3 * cell.light + 2 <= cell.width and 3 * cell.light + 2 <= cell.height
  is_in_light = is_in_middle(cell.light, length, at)
  match line {
    none => false
    some(:light) => is_in_light
    some(:heavy) => is_in_middle(cell.heavy, length, at)
    some(:double) => if has_room {
      is_in_middle(3 * cell.light, length, at) and not is_in_light
    } else {
      is_in_light
    }
  }
}

spec fn is_in_middle(thickness: Int, length: Int, at: Int) -> Bool {
  (length - thickness) / 2 <= at < (length + thickness) / 2
}

spec fn arm_on(arms: Arms, side: Side) -> Arm {
  match side {
    :left => arms.left
    :right => arms.right
    :up => arms.up
    :down => arms.down
  }
}

spec fn edge_size(cell: Cell, side: Side) -> Int {
  if side is :left | :right { cell.height } else { cell.width }
}

// The position of a pixel on one of a cell's edges.
spec fn edge_x(cell: Cell, side: Side, at: Int) -> Int {
  match side {
    :left => 0
    :right => cell.width - 1
    :up | :down => at
  }
}

spec fn edge_y(cell: Cell, side: Side, at: Int) -> Int {
  match side {
    :up => 0
    :down => cell.height - 1
    :left | :right => at
  }
}

pub proof fn an_edge_shows_its_own_arm(cell: Cell, arms: Arms, side: Side, at: Int) {
  require 0 <= at < edge_size(cell, side)

  spec pixel = draw(cell, :lines(arms)).at(edge_x(cell, side, at), edge_y(cell, side, at))
  spec is_inked = is_on_line(cell, arm_on(arms, side).line(), edge_size(cell, side), at)
  claim if is_inked { pixel == 255 }
  claim if not is_inked and cell.width >= 3 and cell.height >= 3 { pixel == 0 }

  spec x = edge_x(cell, side, at)
  spec y = edge_y(cell, side, at)
  lines.edge_coverage(cell, arms, side, x, y)
  prove is_inked == lines.is_level_with_arm(cell, arms, side, x, y) by { cases side }
}

// Whether `light` is `arm`, with a light line in place of a double one.
spec fn is_made_light(arm: Arm, light: Arm) -> Bool {
  match arm {
    :double => light is :light
    :dashed(:double, dashes) => light == :dashed(:light, dashes)
    else => light == arm
  }
}

// Its companion is `an_edge_shows_its_own_arm`, by which any larger cell has two separate strokes.
pub proof fn small_cells_draw_doubles_light(cell: Cell, arms: Arms, light: Arms, x: Int, y: Int) {
  require cell.width < 3 * cell.light + 2 or cell.height < 3 * cell.light + 2
  require is_made_light(arms.left, light.left), is_made_light(arms.right, light.right)
  require is_made_light(arms.up, light.up), is_made_light(arms.down, light.down)
  require 0 <= x < cell.width, 0 <= y < cell.height

  claim draw(cell, :lines(arms)).at(x, y) == draw(cell, :lines(light)).at(x, y)
}

// Whether one coverage is solid and the other is blank.
spec fn is_filled_once(a: u8, b: u8) -> Bool { (a == 255 and b == 0) or (a == 0 and b == 255) }

pub proof fn complementary_blocks_fill_a_cell_once(cell: Cell, block: Block, x: Int, y: Int) {
  require 0 <= x < cell.width, 0 <= y < cell.height

  claim is_filled_once(
    draw(cell, :block(block)).at(x, y),
    draw(cell, :block(block.complement())).at(x, y),
  )
}

pub proof fn complementary_shades_fill_a_cell_once(
  cell: Cell,
  shade: Shade,
  column: Int,
  row: Int,
  x: Int,
  y: Int,
) {
  require 0 <= x < cell.width, 0 <= y < cell.height

  claim is_filled_once(
    draw(cell, :shade(shade), column, row).at(x, y),
    draw(cell, :shade(shade.complement()), column, row).at(x, y),
  )
}

// A shaded pixel depends only on where it is on the screen, so cell boundaries can't show.
pub proof fn shades_have_no_seams(cell: Cell, shade: Shade, column: Int, row: Int, x: Int, y: Int) {
  require 0 <= x < cell.width, 0 <= y < cell.height

  claim draw(cell, :shade(shade), column, row).at(x, y)
    == pattern(shade, column * cell.width + x, row * cell.height + y)
}
