// The positions and sizes that a caller has to keep within.

import seamless { Bitmap, Grid, Pixels, glyph_of }
import sim
import tasks

test "a position outside a grid or a bitmap panics" {
  (column, row) = each((3, 0), (-1, 1), (0, 2))
  sim.allow_panics(3)
  expect tasks.isolated(() => Grid(3, 2).get(column, row)) fails tasks.StopReport {
    reason: :panic,
    ..,
  }

  expect tasks.isolated(() => Bitmap(3, 2).at(column, row)) fails tasks.StopReport {
    reason: :panic,
    ..,
  }

  expect tasks.isolated(() => {
    var grid = Grid(3, 2)
    grid.set(column, row, glyph_of('█'))
  }) fails tasks.StopReport { reason: :panic, .. }
}

test "the last column and row are inside a grid or a bitmap" {
  var grid = Grid(3, 2)
  grid.set(2, 1, glyph_of('█'))
  expect grid.get(2, 1) == glyph_of('█')
  expect Bitmap(3, 2).at(2, 1) == 0
}

test "a length in pixels is from 1 to 65,535" {
  expect Pixels.of(each(0, 65_536)) is none
  length = each(1, 65_535)
  expect Pixels.of(length) == length
}
