import seamless { Bitmap, Cell, Direction, Grid, Separator, SeparatorShape, draw, paint }
import ./areas { area_of, clip, is_close, is_rounded, sampled_coverage, square_of }
import ./inputs { Sizes, large_cells }
import ./pictures { column_of, draw_character, row_of, side_by_side }

fn rows_of(bitmap: Bitmap) -> List<List<u8>> {
  List.filled_by(bitmap.height, y => row_of(bitmap, y))
}

test "arrows at 4 by 8" {
  solid: List<List<u8>> = [
    [255, 0, 0, 0],
    [255, 128, 0, 0],
    [255, 255, 128, 0],
    [255, 255, 255, 128],
  ]
  thin: List<List<u8>> = [[128, 0, 0, 0], [211, 128, 0, 0], [22, 211, 128, 0], [0, 22, 211, 128]]
  (right, left, upper) = each(('\u{e0b0}', '\u{e0b2}', solid), ('\u{e0b1}', '\u{e0b3}', thin))
  rows = upper + upper.reversed()
  expect rows_of(draw_character(Cell(4, 8), right)) == rows
  expect rows_of(draw_character(Cell(4, 8), left)) == rows.map(row => row.reversed())
}

// The coverage of a pixel by the part of an arrow that's at least this far inside both slanted
// sides.
fn inside_arrow(cell: Cell, inset: F64, x: Int, y: Int) -> F64 {
  (run, rise) = (F64(cell.width), F64(cell.height) / 2.0)
  length = (run * run + rise * rise).sqrt()
  below_upper = clip(square_of(x, y), (u, v) => (run * v - rise * u) / length - inset)
  255.0 * area_of(clip(below_upper, (u, v) => (run * (2.0 * rise - v) - rise * u) / length - inset))
}

fn expect_exact_arrows(cell: Cell) {
  solid = draw_character(cell, '\u{e0b0}')
  thin = draw_character(cell, '\u{e0b1}')
  for y in 0..cell.height {
    for x in 0..cell.width {
      whole = inside_arrow(cell, 0.0, x, y)
      expect is_rounded(solid.at(x, y), if x == 0 { 255.0 } else { whole })
      expect is_rounded(thin.at(x, y), whole - inside_arrow(cell, F64(cell.light), x, y))
    }
  }
}

test "each pixel has the area that an arrow covers" (sizes: Sizes) {
  expect_exact_arrows(sizes.cell())
}

test "arrows have exact areas in tiny cells" { expect_exact_arrows(Cell(each(1..=5), each(1..=7))) }

test "arrows have exact areas in large, flat and narrow cells" {
  expect_exact_arrows(each(large_cells()))
}

test "caps at 2 by 6 and 4 by 4" {
  caps = "\u{e0b4}\u{e0b5}\u{e0b6}\u{e0b7}"
  expect side_by_side(caps.chars.map(cap => draw_character(Cell(2, 6), cap))) == """
    #+ ++ +# ++
    #+ ++ +# ++
    ## .# ## #.
    ## .# ## #.
    #+ ++ +# ++
    #+ ++ +# ++
    """
  expect draw_character(Cell(4, 4), '\u{e0b4}').sketch() == "#+..\n#+..\n#+..\n#+.."
}

test "a solid separator fills a cell of one pixel" {
  expect draw_character(Cell(1, 1), each('\u{e0b0}', '\u{e0b4}')).pixels == [255]
}

// How far a point is inside a cap's outline. It's negative outside.
fn depth_in_cap(cell: Cell, x: F64, y: F64) -> F64 {
  height = F64(cell.height)
  radius = min(F64(cell.width), height / 2.0)
  radius - x.hypot(y - y.clamp(radius, height - radius))
}

// An arc's pixel has the share of a unit's depth, around its center, that's inside the stroke.
fn expect_caps_like_arcs(cell: Cell) {
  solid = draw_character(cell, '\u{e0b4}')
  thin = draw_character(cell, '\u{e0b5}')
  for y in 0..cell.height {
    for x in 0..cell.width {
      depth = depth_in_cap(cell, F64(x) + 0.5, F64(y) + 0.5)
      whole = 255.0 * (depth + 0.5).clamp(0.0, 1.0)
      hollow = 255.0 * (depth - F64(cell.light) + 0.5).clamp(0.0, 1.0)
      expect is_rounded(solid.at(x, y), if x == 0 { 255.0 } else { whole })
      expect is_rounded(thin.at(x, y), whole - hollow)
    }
  }
}

test "a cap's pixels follow their distance from its outline" (sizes: Sizes) {
  expect_caps_like_arcs(sizes.cell())
}

test "caps follow their outlines in tiny cells" {
  expect_caps_like_arcs(Cell(each(1..=5), each(1..=7)))
}

test "caps follow their outlines in large, flat and narrow cells" {
  expect_caps_like_arcs(each(large_cells()))
}

test "a thin cap has the same grays as an arc of its radius" {
  // Both curves run from 8 to 11 pixels from their centers, and the arc's is (20, 20).
  cap = draw_character(Cell(11, 30, 3), '\u{e0b7}')
  arc = draw_character(Cell(21, 21, 3), '╭')
  for y in 0..11 { expect row_of(cap, y) == row_of(arc, 9 + y)[9..20] }
}

test "a cap's coverage is close to its sampled area" {
  cell = each(Cell(8, 16), Cell(9, 17), Cell(7, 22), Cell(30, 25, 4))
  (character, thickness) = each(('\u{e0b4}', F64.infinity()), ('\u{e0b5}', F64(cell.light)))
  bitmap = draw_character(cell, character)
  for y in 0..cell.height {
    for x in 1..cell.width {
      sampled = sampled_coverage(x, y, (u, v) => 0.0 <= depth_in_cap(cell, u, v) <= thickness)
      expect is_close(bitmap.at(x, y), sampled)
    }
  }
}

test "a prompt's segment has no seams" {
  picture = paint(Cell(8, 16), Grid.of_text("\u{e0b6}██\u{e0b0}"))
  expect (picture.width, picture.height) == (32, 16)
  for x in 7..=24 { expect column_of(picture, x) == List.filled(16, u8(255)) }
}

test "separators are exact mirror images, and the same upside down" (
  sizes: Sizes,
  shape: SeparatorShape,
  is_thin: Bool,
) {
  right = rows_of(draw(sizes.cell(), :separator(Separator { shape, points: :right, is_thin })))
  left = rows_of(draw(sizes.cell(), :separator(Separator { shape, points: :left, is_thin })))
  expect left == right.map(row => row.reversed())
  expect right == right.reversed()
}

test "a solid separator has a solid column beside its segment" (
  sizes: Sizes,
  shape: SeparatorShape,
) {
  (points, x) = each((Direction.right, 0), (Direction.left, sizes.width - 1))
  bitmap = draw(sizes.cell(), :separator(Separator { shape, points }))
  expect column_of(bitmap, x) == List.filled(sizes.height, u8(255))
}
