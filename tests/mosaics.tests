import seamless { Block, Cell, Glyph, Mosaic, Quadrants, draw, glyph_of }
import ./inputs { Sizes, every_mosaic }
import ./pictures { draw_character, fill_exactly_once, rect, side_by_side, solid_in }

test "parts are numbered left to right and then down" {
  mosaics: List<Mosaic> = [
    :sextants(0b00_00_01),
    :sextants(0b00_10_00),
    :sextants(0b01_00_10),
    :octants(0b00_00_00_10),
    :octants(0b00_00_01_00),
    :octants(0b01_10_00_00),
  ]

  expect side_by_side(mosaics.map(mosaic => draw(Cell(3, 7), :mosaic(mosaic)))) == """
    #.. ... .## .## ... ...
    #.. ... .## .## ... ...
    ... .## ... ... #.. ...
    ... .## ... ... ... .##
    ... .## ... ... ... .##
    ... ... #.. ... ... #..
    ... ... #.. ... ... #..
    """
}

// The plain version, which finds each pixel's part by looking at the blocks that the cuts follow.
fn plain_pixels(cell: Cell, mosaic: Mosaic) -> List<u8> {
  left = draw(cell, :block(:left(4)))
  lower = [6, 4, 2].map(eighths => draw(cell, :block(:lower(eighths))))
  thirds = [1.0, 2.0].map(n => (F64(cell.height) * n / 3.0).round())
  List.filled_by(cell.width * cell.height, i => {
    (x, y) = (i % cell.width, i / cell.width)
    (pattern, row) = match mosaic {
      :sextants(bits) => (Int(bits), thirds.count(third => F64(y) >= third))
      :octants(bits) => (Int(bits), lower.count(block => block.at(x, y) == 255))
    }

    number = 2 * row + if left.at(x, y) == 255 { 1 } else { 2 }
    if pattern / 2.pow(number - 1) % 2 == 1 { u8(255) } else { 0 }
  })
}

test "a mosaic matches the plain version" (sizes: Sizes, mosaic: Mosaic) {
  expect draw(sizes.cell(), :mosaic(mosaic)).pixels == plain_pixels(sizes.cell(), mosaic)
}

test "in a tiny cell, each mosaic matches the plain version and fills it once with its complement" {
  cell = Cell(each(1..=3), each(1..=9))
  for mosaic in every_mosaic() {
    bitmap = draw(cell, :mosaic(mosaic))
    expect (mosaic, bitmap.pixels) == (mosaic, plain_pixels(cell, mosaic))
    expect fill_exactly_once(bitmap, draw(cell, :mosaic(mosaic.complement())))
  }
}

test "a mosaic with a block's shape has its pixels" (sizes: Sizes) {
  var pairs: List<(Mosaic, Block)> = [
    (:sextants(0), :lower(0)),
    (:sextants(0b01_01_01), :left(4)),
    (:sextants(0b10_10_10), :right(4)),
    (:sextants(0b11_11_11), :lower(8)),
    (:octants(0b11_00_00_00), :lower(2)),
    (:octants(0b11_11_11_00), :lower(6)),
    (:octants(0b00_00_00_11), :upper(2)),
    (:octants(0b00_11_11_11), :upper(6)),
  ]

  for upper in 0..4 {
    for lower in 0..4 {
      filled = Quadrants {
        upper_left: upper % 2 == 1,
        upper_right: upper >= 2,
        lower_left: lower % 2 == 1,
        lower_right: lower >= 2,
      }

      pairs.push((:octants(upper * 0b01_01 + lower * 0b01_01_00_00), :quadrants(filled)))
    }
  }

  for (mosaic, block) in pairs {
    expect draw(sizes.cell(), :mosaic(mosaic)) == draw(sizes.cell(), :block(block))
  }
}

test "sextants 1, 4 and 5 at 9 by 17, and the rest" {
  cell = Cell(9, 17)
  bitmap = draw_character(cell, '\u{1fb17}')
  expect bitmap == solid_in(cell, [rect(0, 3, 0, 5), rect(0, 3, 11, 16), rect(4, 8, 6, 10)])
  expect fill_exactly_once(bitmap, draw_character(cell, '\u{1fb24}'))
}

test "octants 1, 4, 5 and 8 at 9 by 18, and the rest" {
  cell = Cell(9, 18)
  bitmap = draw_character(cell, '\u{1cd89}')
  expect bitmap
    == solid_in(cell, [rect(0, 3, 0, 3), rect(0, 3, 9, 13), rect(4, 8, 4, 8), rect(4, 8, 14, 17)])
  expect fill_exactly_once(bitmap, draw_character(cell, '\u{1cd57}'))
  expect draw(cell, :mosaic(:octants(0b11_00_00_00))) == draw_character(cell, '▂')
}

// In a cell of 2 by 4, each part is a pixel.
fn parts_of(character: Char) -> List<Int> {
  pixels = draw_character(Cell(2, 4), character).pixels
  List.filled_by(8, i => i + 1).filter(number => pixels[number - 1] == 255)
}

test parts_of {
  '\u{1cd00}' => [3]
  '\u{1cde5}' => [2, 3, 4, 5, 6, 7, 8]
  '\u{1cea8}' => [1]
  '\u{1ceab}' => [2]
  '\u{1cea3}' => [7]
  '\u{1cea0}' => [8]
  '\u{1fbe6}' => [3, 5]
  '\u{1fbe7}' => [4, 6]
}

test "the run of octants has each pattern that no other character has, in order" {
  others =
    "▘▝▀▖▌▞▛▗▚▐▜▄▙▟█▂▆\u{1fb82}\u{1fb85}" + "\u{1cea8}\u{1ceab}\u{1cea3}\u{1cea0}\u{1fbe6}\u{1fbe7}"
  skipped = others.char_list().map(other => parts_of(other).sum(number => 2.pow(number - 1)))
  var code: u32 = 0x1cd00
  for pattern in 1..256 {
    if skipped.has(pattern) { continue }
    expect (code, glyph_of(try Char.of(code))) == (code, some(Glyph.mosaic(:octants(pattern))))
    code += 1
  }

  expect code == 0x1cde6
}
