import seamless { Cell, Triangle, draw }
import ./areas { area_of, clip, is_rounded, square_of }
import ./inputs { Sizes, large_cells }
import ./pictures { draw_character }

test "◣ and ◥ in small cells" {
  lower = each('◣', '\u{e0b8}')
  expect draw_character(Cell(2, 4), lower).pixels == [64, 0, 191, 0, 255, 64, 255, 191]
  expect draw_character(Cell(2, 4), '◥').pixels == [191, 255, 64, 255, 0, 191, 0, 64]
  expect draw_character(Cell(2, 2), lower).pixels == [128, 0, 255, 128]
  expect draw_character(Cell(2, 2), '◥').pixels == [127, 255, 0, 127]
}

test "a pixel that's cut in half gives 128 to the lower triangle" {
  cell = each(Cell(1, 1), Cell(3, 7), Cell(9, 17), Cell(201, 5))
  middles = "◢◣◤◥".chars.map(c => draw_character(cell, c).at(cell.width / 2, cell.height / 2))
  expect middles == [128, 128, 127, 127]
}

// How far a point is inside a triangle's slanted side, to some scale.
fn depth_in(cell: Cell, triangle: Triangle, x: F64, y: F64) -> F64 {
  (across, down) = (x / F64(cell.width), y / F64(cell.height))
  match triangle {
    :upper_left => 1.0 - across - down
    :upper_right => across - down
    :lower_left => down - across
    :lower_right => across + down - 1.0
  }
}

fn expect_exact_areas(cell: Cell, triangle: Triangle) {
  (bitmap, rest) = (draw(cell, :triangle(triangle)), draw(cell, :triangle(triangle.complement())))
  for y in 0..cell.height {
    for x in 0..cell.width {
      inside = clip(square_of(x, y), (u, v) => depth_in(cell, triangle, u, v))
      expect is_rounded(bitmap.at(x, y), 255.0 * area_of(inside))
      expect Int(bitmap.at(x, y)) + rest.at(x, y) == 255
    }
  }
}

test "each pixel has the area that the triangle covers, and its complement has the rest" (
  sizes: Sizes,
  triangle: Triangle,
) {
  expect_exact_areas(sizes.cell(), triangle)
}

test "triangles and their complements have exact areas in large, flat and narrow cells" {
  expect_exact_areas(each(large_cells()), each(Triangle.all))
}
