// Where mosaics have their ink.

part of proved

// Whether a pattern has the part or the dot with this number.
spec fn has_number(pattern: Int, number: Int) -> Bool {
  require 1 <= number <= 8

  pattern / [1, 2, 4, 8, 16, 32, 64, 128][number - 1] % 2 == 1
}

// The column and the row of the part that a pixel is in, counting from 0.
spec fn part_column(cell: Cell, x: Int) -> Int {
  if is_in_block(cell, :left(4), x, 0) { 0 } else { 1 }
}

spec fn octant_row(cell: Cell, y: Int) -> Int {
  if is_in_block(cell, :upper(2), 0, y) { return 0 }
  if is_in_block(cell, :upper(4), 0, y) { return 1 }
  if is_in_block(cell, :lower(2), 0, y) { 3 } else { 2 }
}

// This is the third of the height that the pixel's center is in.
spec fn sextant_row(cell: Cell, y: Int) -> Int {
  center = 6 * y + 3
  if center < 2 * cell.height { 0 } else if center < 4 * cell.height { 1 } else { 2 }
}

spec fn is_in_mosaic(cell: Cell, mosaic: Mosaic, x: Int, y: Int) -> Bool {
  match mosaic {
    :sextants(pattern) => has_number(pattern, 2 * sextant_row(cell, y) + part_column(cell, x) + 1)
    :octants(pattern) => has_number(pattern, 2 * octant_row(cell, y) + part_column(cell, x) + 1)
  }
}

pub proof fn a_mosaic_fills_just_its_parts(cell: Cell, mosaic: Mosaic, x: Int, y: Int) {
  require 0 <= x < cell.width, 0 <= y < cell.height

  claim draw(cell, :mosaic(mosaic)).at(x, y)
    == if is_in_mosaic(cell, mosaic, x, y) { 255 } else { 0 }
}

pub proof fn complementary_mosaics_fill_a_cell_once(cell: Cell, mosaic: Mosaic, x: Int, y: Int) {
  require 0 <= x < cell.width, 0 <= y < cell.height

  claim is_filled_once(
    draw(cell, :mosaic(mosaic)).at(x, y),
    draw(cell, :mosaic(mosaic.complement())).at(x, y),
  )

  a_mosaic_fills_just_its_parts(cell, mosaic, x, y)
  a_mosaic_fills_just_its_parts(cell, mosaic.complement(), x, y)
}

// Each block character that has the shape of a mosaic, with that mosaic.
spec fn has_same_shape(mosaic: Mosaic, block: Block) -> Bool {
  match (mosaic, block) {
    (:sextants(0) | :octants(0), :upper(0) | :lower(0) | :left(0) | :right(0)) => true
    (:sextants(63) | :octants(255), :upper(8) | :lower(8) | :left(8) | :right(8)) => true
    (:sextants(0b01_01_01) | :octants(0b01_01_01_01), :left(4)) => true
    (:sextants(0b10_10_10) | :octants(0b10_10_10_10), :right(4)) => true
    (:octants(0b00_00_00_11), :upper(2)) | (:octants(0b11_00_00_00), :lower(2)) => true
    (:octants(0b00_00_11_11), :upper(4)) | (:octants(0b11_11_00_00), :lower(4)) => true
    (:octants(0b00_11_11_11), :upper(6)) | (:octants(0b11_11_11_00), :lower(6)) => true
    (:octants(pattern), :quadrants(filled)) => pattern
      == (if filled.upper_left { 0b00_00_01_01 } else { 0 })
        + (if filled.upper_right { 0b00_00_10_10 } else { 0 })
        + (if filled.lower_left { 0b01_01_00_00 } else { 0 })
        + (if filled.lower_right { 0b10_10_00_00 } else { 0 })
    else => false
  }
}

pub proof fn mosaics_line_up_with_blocks(cell: Cell, mosaic: Mosaic, block: Block, x: Int, y: Int) {
  require has_same_shape(mosaic, block), 0 <= x < cell.width, 0 <= y < cell.height

  claim draw(cell, :mosaic(mosaic)).at(x, y) == draw(cell, :block(block)).at(x, y)

  a_mosaic_fills_just_its_parts(cell, mosaic, x, y)
  a_block_is_the_right_size(cell, block, x, y)
}
