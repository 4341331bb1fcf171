import seamless { Arm, Arms, Bitmap, Cell, Corner, Line, draw }
import ./areas { is_close, sampled_coverage }
import ./inputs { Sizes }
import ./pictures { column_of, count_regions, row_of, side_by_side }

test "╭ ╮ ╰ ╯ turn the right ways" {
  expect side_by_side(Corner.all.map(corner => draw(Cell(7, 9), :arc(corner, :light)))) == """
    ....... ....... ...#... ...#...
    ....... ....... ...#... ...#...
    ....... ....... ...++.. ..++...
    ....... ....... ...+++. .+++...
    ....++# #++.... ....++# #++....
    ...+++. .+++... ....... .......
    ...++.. ..++... ....... .......
    ...#... ...#... ....... .......
    ...#... ...#... ....... .......
    """
}

fn square_corner(corner: Corner, line: Line) -> Arms {
  arm = [Arm.light, :heavy, :double][Int(line)]
  match corner {
    :top_left => Arms { right: arm, down: arm }
    :top_right => Arms { left: arm, down: arm }
    :bottom_left => Arms { right: arm, up: arm }
    :bottom_right => Arms { left: arm, up: arm }
  }
}

test "an arc has the same edges as a square corner" (sizes: Sizes, corner: Corner, line: Line) {
  round = draw(sizes.cell(), :arc(corner, line))
  square = draw(sizes.cell(), :lines(square_corner(corner, line)))
  for x in [0, sizes.width - 1] { expect column_of(round, x) == column_of(square, x) }
  for y in [0, sizes.height - 1] { expect row_of(round, y) == row_of(square, y) }
}

test "an arc is one unbroken stroke, or two if it's double" {
  corner = each(Corner.all)
  line = each(Line.all)
  stroke = each(1, 2)
  for width in 1..=16 {
    for height in [1, 2, 3, 4, 5, 8, 17] {
      cell = Cell(width, height, stroke)
      regions = count_regions(draw(cell, :arc(corner, line)), coverage => coverage >= 64)
      expect (width, height, regions)
        == (width, height, if cell.drawn_as(line) is :double { 2 } else { 1 })
    }
  }
}

test "a double arc has a blank channel from end to end, between two unbroken strokes" {
  corner = each(Corner.all)
  stroke = each(1..=4)
  for size in List.filled_by(60, i => 3 * stroke + 2 + i) + [128, 301] {
    bitmap = draw(Cell(size, size + size % 3, stroke), :arc(corner, :double))
    expect (size, count_regions(bitmap, coverage => coverage >= 64)) == (size, 2)

    // Not even faint ink joins the strokes, and the channel is apart from the inside and outside.
    expect (size, count_regions(bitmap, coverage => coverage > 0)) == (size, 2)
    expect (size, count_regions(bitmap, coverage => coverage == 0)) == (size, 3)
  }
}

test "a double arc's one-pixel strokes go around its channel" {
  expect side_by_side(Corner.all.map(corner => draw(Cell(7, 7), :arc(corner, :double)))) == """
    ....... ....... ..#.#.. ..#.#..
    ....... ....... ..+.++. .++.+..
    ...+++# #+++... ..+..+# #+..+..
    ..++... ...++.. ..++... ...++..
    ..+..+# #+..+.. ...+++# #+++...
    ..+.++. .++.+.. ....... .......
    ..#.#.. ..#.#.. ....... .......
    """
}

// Expects the pixels above and left of a center to be close to the area that some rings cover.
fn expect_rings(bitmap: Bitmap, center_x: Int, center_y: Int, rings: [(F64, F64)]) {
  for y in 0..center_y {
    for x in 0..center_x {
      sampled = sampled_coverage(x - center_x, y - center_y, (u, v) => {
        radius = (u * u + v * v).sqrt()
        rings.any(ring => ring.0 <= radius < ring.1)
      })

      expect is_close(bitmap.at(x, y), sampled)
    }
  }
}

test "a curve's coverage is close to its sampled area" {
  // In this cell, each line's curve is centered on (20, 20), and has these inner and outer radii.
  (line, rings) = each(
    (Line.light, [(8.0, 11.0), (0.0, 0.0)]),
    (Line.heavy, [(6.0, 13.0), (0.0, 0.0)]),
    (Line.double, [(5.0, 8.0), (11.0, 14.0)]),
  )

  expect_rings(draw(Cell(21, 21, 3), :arc(:top_left, line)), 20, 20, rings)
}

test "the radius grows with the cell's shorter side" {
  expect_rings(draw(Cell(10, 20), :arc(:top_left, :light)), 8, 13, [(3.0, 4.0)])
  expect_rings(draw(Cell(24, 48), :arc(:top_left, :light)), 23, 35, [(10.0, 12.0)])
  expect_rings(draw(Cell(48, 24), :arc(:top_left, :heavy)), 35, 23, [(9.0, 13.0)])
  expect_rings(draw(Cell(90, 100), :arc(:top_left, :light)), 88, 93, [(39.0, 48.0)])
}

test "a double arc falls back with the other double lines" (corner: Corner) {
  cell = each(Cell(4, 20), Cell(20, 4), Cell(2, 2), Cell(7, 20, 2))
  expect draw(cell, :arc(corner, :double)) == draw(cell, :arc(corner, :light))
}

test "an arc is drawn light in just the cells where a straight double line is" (
  sizes: Sizes,
  corner: Corner,
) {
  cell = sizes.cell()
  is_straight_light =
    draw(cell, :lines(Arms { up: :double })) == draw(cell, :lines(Arms { up: :light }))
  expect (draw(cell, :arc(corner, :double)) == draw(cell, :arc(corner, :light)))
    == is_straight_light
}
