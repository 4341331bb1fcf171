import seamless { Bitmap, Cell, Dots, Grid, Rect, draw, paint }
import ./inputs { Sizes, large_cells }
import ./pictures { count_regions, draw_character, rect, solid_in }

// A cell with a dot of this side at each of these columns, in each of these rows.
fn dots_at(cell: Cell, side: Int, columns: [Int], rows: [Int]) -> Bitmap {
  solid_in(cell, columns.flat_map(x => rows.map(y => rect(x, x + side - 1, y, y + side - 1))))
}

test "dots at 9 by 18" {
  cell = Cell(9, 18)
  expect draw_character(cell, '⣿') == dots_at(cell, 2, [1, 5], [1, 5, 10, 15])
  expect draw_character(cell, '\u{2848}') == solid_in(cell, [rect(5, 6, 1, 2), rect(1, 2, 15, 16)])
  expect draw_character(cell, '\u{2800}') == Bitmap(9, 18)
}

test "dots at 10 by 20" {
  cell = Cell(10, 20)
  expect draw_character(cell, '⣿') == dots_at(cell, 3, [1, 6], [1, 6, 11, 16])
}

test "a cell of one pixel has only dot 6" {
  expect draw_character(Cell(1, 1), '\u{2820}').pixels == [255]
  expect draw_character(Cell(1, 1), '\u{28df}').pixels == [0]
}

// The rectangle around an octant part, as it's drawn, or none if it has no pixels.
fn bounds_of_part(cell: Cell, number: Int) -> Rect? {
  pixels = draw(cell, :mosaic(:octants(2.pow(number - 1)))).pixels
  (first, last) = (try pixels.find(255), try pixels.find_last(255))
  rect(first % cell.width, last % cell.width, first / cell.width, last / cell.width)
}

// The plain version, which measures each part.
fn plain_braille(cell: Cell, dots: Dots) -> Bitmap {
  parts = [1, 3, 5, 2, 4, 6, 7, 8].map(number => bounds_of_part(cell, number))
  sides = parts.filter_map(part => part.map(p => min(p.x.end - p.x.start, p.y.end - p.y.start)))
  side = (sides.min() else panic("no part has pixels")).ceil_div(2)
  var squares = List<Rect>()
  for bit, part in parts {
    if dots / 2.pow(bit) % 2 == 1 and part is some(area) {
      (x, y) = ((area.x.start + area.x.end - side) / 2, (area.y.start + area.y.end - side) / 2)
      squares.push(rect(x, x + side - 1, y, y + side - 1))
    }
  }

  solid_in(cell, squares)
}

test "braille matches the plain version" (sizes: Sizes, dots: Dots) {
  expect draw(sizes.cell(), :braille(dots)) == plain_braille(sizes.cell(), dots)
}

test "each dot matches the plain version in tiny cells" {
  cell = Cell(each(1..=5), each(1..=12))
  for dots in [1, 2, 4, 8, 16, 32, 64, 128, 255] {
    expect (dots, draw(cell, :braille(dots))) == (dots, plain_braille(cell, dots))
  }
}

test "all eight dots match the plain version in large, flat and narrow cells" {
  cell = each(large_cells())
  expect draw(cell, :braille(255)) == plain_braille(cell, 255)
}

test "no two dots touch, even across cells" {
  picture = paint(Cell(each(4..=11), each(8..=23)), Grid.of_text("⣿⣿\n⣿⣿"))
  expect count_regions(picture, coverage => coverage > 0) == 32
}
