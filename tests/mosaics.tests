import seamless { Block, Cell, Mosaic, Quadrants, draw }
import ./helpers { Sizes, every_mosaic, fill_exactly_once, side_by_side }

test "parts are numbered left to right and then down" {
  mosaics: List<Mosaic> = [
    :sextants(0b00_00_01),
    :sextants(0b00_10_00),
    :sextants(0b01_00_10),
    :octants(0b00_00_00_10),
    :octants(0b00_00_01_00),
    :octants(0b01_10_00_00),
  ]

  expect side_by_side(mosaics.map(mosaic => draw(Cell(3, 7), :mosaic(mosaic)))) == """
    #.. ... .## .## ... ...
    #.. ... .## .## ... ...
    ... .## ... ... #.. ...
    ... .## ... ... ... .##
    ... .## ... ... ... .##
    ... ... #.. ... ... #..
    ... ... #.. ... ... #..
    """
}

// The plain version, which finds each pixel's part by looking at the blocks that the cuts follow.
fn plain_pixels(cell: Cell, mosaic: Mosaic) -> List<u8> {
  left = draw(cell, :block(:left(4)))
  lower = [6, 4, 2].map(eighths => draw(cell, :block(:lower(eighths))))
  thirds = [1.0, 2.0].map(n => (F64(cell.height) * n / 3.0).round())
  List.filled_by(cell.width * cell.height, i => {
    (x, y) = (i % cell.width, i / cell.width)
    (pattern, row) = match mosaic {
      :sextants(bits) => (Int(bits), thirds.count(third => F64(y) >= third))
      :octants(bits) => (Int(bits), lower.count(block => block.at(x, y) == 255))
    }

    number = 2 * row + if left.at(x, y) == 255 { 1 } else { 2 }
    if pattern / 2.pow(number - 1) % 2 == 1 { u8(255) } else { 0 }
  })
}

test "a mosaic matches the plain version" (sizes: Sizes, mosaic: Mosaic) {
  expect draw(sizes.cell(), :mosaic(mosaic)).pixels == plain_pixels(sizes.cell(), mosaic)
}

test "every mosaic does in tiny cells, and fills one exactly once with its complement" {
  cell = Cell(each(1..=3), each(1..=9))
  for mosaic in every_mosaic() {
    bitmap = draw(cell, :mosaic(mosaic))
    expect (mosaic, bitmap.pixels) == (mosaic, plain_pixels(cell, mosaic))
    expect fill_exactly_once(bitmap, draw(cell, :mosaic(mosaic.complement())))
  }
}

test "a mosaic with a block's shape has its pixels" (sizes: Sizes) {
  var pairs: List<(Mosaic, Block)> = [
    (:sextants(0), :lower(0)),
    (:sextants(0b01_01_01), :left(4)),
    (:sextants(0b10_10_10), :right(4)),
    (:sextants(0b11_11_11), :lower(8)),
    (:octants(0b11_00_00_00), :lower(2)),
    (:octants(0b11_11_11_00), :lower(6)),
    (:octants(0b00_00_00_11), :upper(2)),
    (:octants(0b00_11_11_11), :upper(6)),
  ]

  for upper in 0..4 {
    for lower in 0..4 {
      filled = Quadrants {
        upper_left: upper % 2 == 1,
        upper_right: upper >= 2,
        lower_left: lower % 2 == 1,
        lower_right: lower >= 2,
      }

      pairs.push((:octants(upper * 0b01_01 + lower * 0b01_01_00_00), :quadrants(filled)))
    }
  }

  for (mosaic, block) in pairs {
    expect draw(sizes.cell(), :mosaic(mosaic)) == draw(sizes.cell(), :block(block))
  }
}
