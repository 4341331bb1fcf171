import seamless { Cell, Shade, draw }
import ./inputs { Sizes }
import ./pictures { fill_exactly_once, side_by_side }

test "shades ink a quarter, a half and three quarters of the pixels" {
  expect side_by_side(Shade.all.map(shade => draw(Cell(4, 2), :shade(shade)))) == """
    #.#. #.#. .#.# .#.#
    .... .#.# #.#. ####
    """
}

test "a cell shows its part of one large pattern" (sizes: Sizes, shade: Shade) {
  (column, row) = (each(0..3), each(0..3))
  whole = draw(Cell(3 * sizes.width, 3 * sizes.height), :shade(shade))
  part = draw(sizes.cell(), :shade(shade), column, row)
  for y in 0..sizes.height {
    for x in 0..sizes.width {
      expect part.at(x, y) == whole.at(column * sizes.width + x, row * sizes.height + y)
    }
  }
}

test "the pattern goes on above and left of the screen, and however far away" {
  cell = Cell(3, 5)
  glyph = seamless.Glyph.shade(:light)
  expect draw(cell, glyph, -1, -3) == draw(cell, glyph, 1, 1)
  expect draw(cell, glyph, Int.max_value(), Int.min_value()) == draw(cell, glyph, 1, 0)
}

test "a shade and its complement fill a cell exactly once" (
  sizes: Sizes,
  shade: Shade,
  column: Int,
  row: Int,
) {
  expect fill_exactly_once(
    draw(sizes.cell(), :shade(shade), column, row),
    draw(sizes.cell(), :shade(shade.complement()), column, row),
  )
}
