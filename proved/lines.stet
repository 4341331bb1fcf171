// Where each kind of line lies across a cell, and when double lines are drawn light.

part of proved

// Two strokes, the gap between them and a blank pixel on each side have to fit both ways.
spec fn has_room_for_doubles(cell: Cell) -> Bool {
  3 * cell.light + 2 <= cell.width and 3 * cell.light + 2 <= cell.height
}

// How thick a line is, including a double line's gap.
spec fn thickness_of(cell: Cell, line: Line?) -> Int {
  match line {
    none => 0
    some(:light) => cell.light
    some(:heavy) => cell.heavy
    some(:double) => if has_room_for_doubles(cell) { 3 * cell.light } else { cell.light }
  }
}

// Whether a line has ink at this position across a cell. It's centered, to the pixel above or to
// the left.
spec fn is_on_line(cell: Cell, line: Line?, length: Int, at: Int) -> Bool {
  is_in_light = is_in_middle(cell.light, length, at)
  match line {
    none => false
    some(:light) => is_in_light
    some(:heavy) => is_in_middle(cell.heavy, length, at)
    some(:double) => if has_room_for_doubles(cell) {
      is_in_middle(3 * cell.light, length, at) and not is_in_light
    } else {
      is_in_light
    }
  }
}

spec fn is_in_middle(thickness: Int, length: Int, at: Int) -> Bool {
  (length - thickness) / 2 <= at < (length + thickness) / 2
}

// Whether `light` is `arm`, with a light line in place of a double one.
spec fn is_made_light(arm: Arm, light: Arm) -> Bool {
  match arm {
    :double => light is :light
    :dashed(:double, dashes) => light == :dashed(:light, dashes)
    else => light == arm
  }
}

// Its companion is `an_edge_shows_its_own_arm`, by which any larger cell has two separate strokes.
pub proof fn small_cells_draw_doubles_light(cell: Cell, arms: Arms, light: Arms, x: Int, y: Int) {
  require not has_room_for_doubles(cell)
  require is_made_light(arms.left, light.left), is_made_light(arms.right, light.right)
  require is_made_light(arms.up, light.up), is_made_light(arms.down, light.down)
  require 0 <= x < cell.width, 0 <= y < cell.height

  claim draw(cell, :lines(arms)).at(x, y) == draw(cell, :lines(light)).at(x, y)
}

pub proof fn small_cells_draw_double_arcs_light(cell: Cell, corner: Corner, x: Int, y: Int) {
  require not has_room_for_doubles(cell), 0 <= x < cell.width, 0 <= y < cell.height

  claim draw(cell, :arc(corner, :double)).at(x, y) == draw(cell, :arc(corner, :light)).at(x, y)
}
