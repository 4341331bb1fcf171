import seamless { Bitmap, Cell, Direction, Separator, SeparatorShape, draw }
import ./helpers {
  Sizes, area_of, clip, column_of, draw_character, is_rounded, large_cells, row_of, square_of,
}

fn rows_of(bitmap: Bitmap) -> List<List<u8>> {
  List.filled_by(bitmap.height, y => row_of(bitmap, y))
}

test "arrows at 4 by 8" {
  solid: List<List<u8>> = [
    [255, 0, 0, 0],
    [255, 128, 0, 0],
    [255, 255, 128, 0],
    [255, 255, 255, 128],
  ]
  thin: List<List<u8>> = [[128, 0, 0, 0], [211, 128, 0, 0], [22, 211, 128, 0], [0, 22, 211, 128]]
  (right, left, upper) = each(('\u{e0b0}', '\u{e0b2}', solid), ('\u{e0b1}', '\u{e0b3}', thin))
  rows = upper + upper.reversed()
  expect rows_of(draw_character(Cell(4, 8), right)) == rows
  expect rows_of(draw_character(Cell(4, 8), left)) == rows.map(row => row.reversed())
}

// The coverage of a pixel by the part of an arrow that's at least this far inside both slanted
// sides.
fn inside_arrow(cell: Cell, inset: F64, x: Int, y: Int) -> F64 {
  (run, rise) = (F64(cell.width), F64(cell.height) / 2.0)
  length = (run * run + rise * rise).sqrt()
  below_upper = clip(square_of(x, y), (u, v) => (run * v - rise * u) / length - inset)
  255.0 * area_of(clip(below_upper, (u, v) => (run * (2.0 * rise - v) - rise * u) / length - inset))
}

fn expect_exact_arrows(cell: Cell) {
  solid = draw_character(cell, '\u{e0b0}')
  thin = draw_character(cell, '\u{e0b1}')
  for y in 0..cell.height {
    for x in 0..cell.width {
      whole = inside_arrow(cell, 0.0, x, y)
      expect is_rounded(solid.at(x, y), if x == 0 { 255.0 } else { whole })
      expect is_rounded(thin.at(x, y), whole - inside_arrow(cell, F64(cell.light), x, y))
    }
  }
}

test "each pixel has the area that an arrow covers" (sizes: Sizes) {
  expect_exact_arrows(sizes.cell())
}

test "so it does in tiny cells" { expect_exact_arrows(Cell(each(1..=5), each(1..=7))) }

test "so it does in large, flat and narrow cells" { expect_exact_arrows(each(large_cells())) }

test "separators are exact mirror images, and the same upside down" (
  sizes: Sizes,
  shape: SeparatorShape,
  is_thin: Bool,
) {
  right = rows_of(draw(sizes.cell(), :separator(Separator { shape, points: :right, is_thin })))
  left = rows_of(draw(sizes.cell(), :separator(Separator { shape, points: :left, is_thin })))
  expect left == right.map(row => row.reversed())
  expect right == right.reversed()
}

test "a solid separator has a solid column beside its segment" (
  sizes: Sizes,
  shape: SeparatorShape,
) {
  (points, x) = each((Direction.right, 0), (Direction.left, sizes.width - 1))
  bitmap = draw(sizes.cell(), :separator(Separator { shape, points }))
  expect column_of(bitmap, x) == List.filled(sizes.height, u8(255))
}
