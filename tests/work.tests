// Changing one cell is no more work in a large grid than in a small one.
//
// Work is measured in the test runner's steps, which count calls, passes of loops, and bytes that
// are copied or compared. So the counts are exact, however slow or busy the machine is.

import runtime
import seamless { Cell, Grid, change_cell, glyph_of, paint }
import ./inputs { filled }

fn steps_so_far() -> Int {
  runtime.read(:test_steps) else panic("steps aren't being counted")
}

// An empty cell, and a glyph of each kind.
const characters = " ┼╭\u{2571}\u{2572}╳█░\u{1fb00}⣿◣\u{e0b4}"

// Puts each character in each corner, the middle of each edge and the center, and takes it out
// again. Returns the steps that each of those changes took.
fn steps_of_changes(take grid: Grid) -> List<Int> {
  cell = Cell(3, 5)
  var picture = paint(cell, grid), steps = List<Int>()
  for row in [0, grid.rows / 2, grid.rows - 1] {
    for column in [0, grid.columns / 2, grid.columns - 1] {
      background = grid.get(column, row)
      for character in characters.chars {
        for glyph in [glyph_of(character), background] {
          start = steps_so_far()
          _ = change_cell(edit picture, cell, edit grid, column, row, glyph)
          steps.push(steps_so_far() - start)
        }
      }
    }
  }

  steps
}

fn expect_no_more_work(large: Grid, small: Grid) {
  limits = steps_of_changes(small)
  for i, steps in steps_of_changes(large) { expect 0 < steps <= limits[i] }
}

// In all of these grids the changed cells have even columns and rows, so shades are drawn alike.
test "a change takes no more steps in a wide, a tall or a 4K grid than in a small one" {
  background = [glyph_of(each(' ', '─', '░', '╳'))]
  (columns, rows) = each((1001, 5), (5, 1001), (385, 109))
  expect_no_more_work(filled(columns, rows, background), filled(5, 5, background))
}

// Adding a glyph to a grid's table may pause while the table grows, which is allowed. So these two
// grids have held each of the characters before.
test "a change takes no more steps in a grid of hundreds of different glyphs than in a small one" {
  var small = filled(5, 5, [glyph_of('─')])
  var large = filled(257, 9, [glyph_of('─')])
  for character in "{characters}─".chars {
    small.set(0, 0, glyph_of(character))
    large.set(0, 0, glyph_of(character))
  }

  for dots in 0..256 { large.set(dots, 2, :braille(dots)) }
  expect_no_more_work(large, small)
}
