import seamless { Cell, Diagonal, Pixels, draw, joint }
import ./areas { cross_coverage, falling_line_coverage, is_rounded }
import ./inputs { Sizes, large_cells }
import ./pictures { column_of, draw_character, side_by_side }

test "diagonals run from corner to corner" {
  expect side_by_side(Diagonal.all.map(diagonal => draw(Cell(5, 5), :diagonal(diagonal)))) == """
    ...++ ++... ++.++
    ..+++ +++.. +++++
    .+++. .+++. .+#+.
    +++.. ..+++ +++++
    ++... ...++ ++.++
    """
}

fn expect_exact_areas(cell: Cell) {
  falling = draw(cell, :diagonal(:falling))
  cross = draw(cell, :diagonal(:cross))
  for y in 0..cell.height {
    for x in 0..cell.width {
      expect is_rounded(falling.at(x, y), falling_line_coverage(cell, x, y))
      expect is_rounded(cross.at(x, y), cross_coverage(cell, x, y))
    }
  }
}

test "each pixel has the area that a diagonal's lines cover, counted once" (sizes: Sizes) {
  expect_exact_areas(sizes.cell())
}

test "diagonals have exact areas in large, flat and narrow cells" {
  expect_exact_areas(each(large_cells()))
}

test "diagonals have exact areas in large cells where they cross in the middle of a pixel" {
  expect_exact_areas(each(Cell(151, 171), Cell(121, 121, 99), Cell(2001, 3), Cell(11, 701, 9)))
}

test "diagonals have exact areas in every small cell, with every stroke" {
  for width in 1..=12 {
    for height in 1..=12 {
      for stroke in 1..=min(width, height) { expect_exact_areas(Cell(width, height, stroke)) }
    }
  }
}

// So a rising and a falling line meet at the same pixels, side by side or one above the other.
test "diagonals are exact mirror images" (sizes: Sizes) {
  rising = draw(sizes.cell(), :diagonal(:rising))
  falling = draw(sizes.cell(), :diagonal(:falling))
  expect falling.at(0, 0) >= 64
  for y in 0..sizes.height {
    for x in 0..sizes.width {
      expect falling.at(x, y) == rising.at(sizes.width - 1 - x, y)
      expect falling.at(x, y) == rising.at(x, sizes.height - 1 - y)
    }
  }
}

// The column, row and coverage of each pixel where ╳ differs from the darker single line.
fn shared_pixels(width: Pixels, height: Pixels) -> List<(Int, Int, u8)> {
  cell = Cell(width, height)
  (rising, falling) = (draw_character(cell, '\u{2571}'), draw_character(cell, '\u{2572}'))
  var shared = List<(Int, Int, u8)>()
  for i, coverage in draw_character(cell, '╳').pixels {
    if coverage != max(rising.pixels[i], falling.pixels[i]) {
      shared.push((i % width, i / width, coverage))
    }
  }

  shared
}

test "both lines of ╳ add to the middle column or row of an odd cell" {
  expect shared_pixels(9, 17)
    == [(4, 6, 36), (4, 7, 230), (3, 8, 51), (4, 8, 255), (5, 8, 51), (4, 9, 230), (4, 10, 36)]
  expect shared_pixels(9, 18)
    == [(4, 6, 2), (4, 7, 156), (4, 8, 255), (4, 9, 255), (4, 10, 156), (4, 11, 2)]
  expect shared_pixels(8, 17) == [(3, 8, 171), (4, 8, 171)]
}

test "in an even cell, each pixel of ╳ is the darker of its two lines" {
  expect shared_pixels(8, 16) == []
  expect shared_pixels(10, 20) == []
}

test "╳ with a thick stroke" {
  cross = draw_character(Cell(9, 17, 3), '╳')
  expect column_of(cross, 4)[4..7] == [57, 243, 255]
  expect (cross.at(2, 8), cross.at(6, 8)) == (84, 84)
}

test "╳ fills a cell of one pixel, though neither line does" {
  expect "╳\u{2571}\u{2572}".chars.map(c => draw_character(Cell(1, 1), c).at(0, 0))
    == [255, 233, 233]
}

test "joints at 8 by 16" {
  (diagonal, pixels) = each(
    (Diagonal.falling, [u8(205), 1, 205, 79, 79, 205, 1, 205]),
    (Diagonal.rising, [u8(1), 205, 79, 205, 205, 79, 205, 1]),
    (Diagonal.cross, [u8(205); 8]),
  )

  piece = joint(Cell(8, 16), diagonal)
  expect (piece.width, piece.height) == (2, 4)
  expect piece.pixels == pixels
}
