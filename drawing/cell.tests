fn thicknesses(width: Pixels, height: Pixels, stroke: Pixels?) -> (Int, Int, Int) {
  cell = Cell.new(width, height, stroke)
  (cell.thickness(:light), cell.thickness(:heavy), cell.thickness(:double))
}

test thicknesses {
  1, 1, none   => (1, 1, 1)
  4, 8, none   => (1, 2, 1)
  8, 4, none   => (1, 2, 1)
  5, 10, none  => (1, 3, 3)
  8, 16, none  => (1, 3, 3)
  8, 40, none  => (1, 3, 3)
  20, 40, none => (2, 4, 6)
  8, 16, 2     => (2, 4, 6)
  7, 16, 2     => (2, 4, 2)
  8, 16, 99    => (6, 6, 6)
}

test "a light line lies inside a heavy one, and fills a double one's gap" (cell: Cell) {
  length = each(cell.width, cell.height)
  light = band(cell, :light, length)
  heavy = band(cell, :heavy, length)
  expect heavy.start <= light.start < light.end <= heavy.end <= length

  (first, second) = strokes(cell, :double, length)
  if cell.separates_doubles() {
    expect 0 < first.start < first.end and second.start < second.end < length
    expect Span { start: first.end, end: second.start } == light
  } else {
    expect first == light and second == light
  }
}
