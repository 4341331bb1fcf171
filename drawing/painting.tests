// With a thick stroke, a joint covers all four of its cells.
test "cells that are painted one at a time make the whole picture" {
  cell = each(Cell(1, 1), Cell(7, 13), Cell(9, 5, 3), Cell(30, 3), Cell(12, 12, 10))
  origin = each(
    Origin { column: 0, row: 0 },
    Origin { column: -1, row: 2 },
    Origin { column: Int.max_value(), row: Int.min_value() + 1 },
  )

  text = [`\░/\\`, `▒╳╳ \`, `/╳╳┼▓`, `/ ▒\/`].join("\n")
  grid = Grid.of_text(text.replace("/", "\u{2571}").replace(`\`, "\u{2572}"))
  scene = Scene { cell, grid, origin }

  var whole = Bitmap.new(0, 0), pieced = Bitmap.new(5 * cell.width, 4 * cell.height)
  paint(edit whole, scene)
  for row in 0..4 {
    for column in 0..5 {
      tile = paint_cell(scene, column, row)
      _ = paste(edit pieced, tile, column * cell.width, row * cell.height)
    }
  }

  expect pieced == whole
}
