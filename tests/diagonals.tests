import seamless { Cell, Diagonal, draw }
import ./helpers { Sizes, falling_line_coverage, is_rounded, large_cells, side_by_side }

test "diagonals run from corner to corner" {
  expect side_by_side(Diagonal.all.map(diagonal => draw(Cell(5, 5), :diagonal(diagonal)))) == """
    ...++ ++... ++.++
    ..+++ +++.. +++++
    .+++. .+++. .+++.
    +++.. ..+++ +++++
    ++... ...++ ++.++
    """
}

fn expect_exact_areas(cell: Cell) {
  rising = draw(cell, :diagonal(:rising))
  falling = draw(cell, :diagonal(:falling))
  cross = draw(cell, :diagonal(:cross))
  for y in 0..cell.height {
    for x in 0..cell.width {
      expect is_rounded(falling.at(x, y), falling_line_coverage(cell, x, y))
      expect cross.at(x, y) == max(rising.at(x, y), falling.at(x, y))
    }
  }
}

test "each pixel has the area that the line covers" (sizes: Sizes) {
  expect_exact_areas(sizes.cell())
}

test "so it does in large, flat and narrow cells" { expect_exact_areas(each(large_cells())) }

// So a rising and a falling line meet at the same pixels, side by side or one above the other.
test "diagonals are exact mirror images" (sizes: Sizes) {
  rising = draw(sizes.cell(), :diagonal(:rising))
  falling = draw(sizes.cell(), :diagonal(:falling))
  expect falling.at(0, 0) >= 64
  for y in 0..sizes.height {
    for x in 0..sizes.width {
      expect falling.at(x, y) == rising.at(sizes.width - 1 - x, y)
      expect falling.at(x, y) == rising.at(x, sizes.height - 1 - y)
    }
  }
}
