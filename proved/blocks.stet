// What each block covers, and that it fills a cell with its complement.

part of proved

// Whether one coverage is solid and the other is blank.
spec fn is_filled_once(a: u8, b: u8) -> Bool { (a == 255 and b == 0) or (a == 0 and b == 255) }

pub proof fn complementary_blocks_fill_a_cell_once(cell: Cell, block: Block, x: Int, y: Int) {
  require 0 <= x < cell.width, 0 <= y < cell.height

  claim is_filled_once(
    draw(cell, :block(block)).at(x, y),
    draw(cell, :block(block.complement())).at(x, y),
  )
}

// Whether a bar of so many eighths covers the pixel that's this far in from its side. It does if it
// covers the pixel's center, or else to keep a bar and its complement from vanishing.
spec fn is_in_bar(length: Int, eighths: Int, depth: Int, wins_a_tie: Bool) -> Bool {
  if length > 1 and 0 < eighths < 8 and (depth == 0 or depth == length - 1) { return depth == 0 }
  center = 8 * depth + 4
  center < length * eighths or (center == length * eighths and wins_a_tie)
}

// A pixel that's cut in half goes to the larger block, or else to the lower or right one.
spec fn is_in_block(cell: Cell, block: Block, x: Int, y: Int) -> Bool {
  match block {
    :upper(eighths) => is_in_bar(cell.height, eighths, y, eighths > 4)
    :lower(eighths) => is_in_bar(cell.height, eighths, cell.height - 1 - y, eighths >= 4)
    :left(eighths) => is_in_bar(cell.width, eighths, x, eighths > 4)
    :right(eighths) => is_in_bar(cell.width, eighths, cell.width - 1 - x, eighths >= 4)
    :quadrants(filled) => match (2 * y + 1 < cell.height, 2 * x + 1 < cell.width) {
      (true, true) => filled.upper_left
      (true, false) => filled.upper_right
      (false, true) => filled.lower_left
      (false, false) => filled.lower_right
    }
  }
}

// A blank block and a full one would fill a cell once too, so this says what each block is.
pub proof fn a_block_is_the_right_size(cell: Cell, block: Block, x: Int, y: Int) {
  require 0 <= x < cell.width, 0 <= y < cell.height

  claim draw(cell, :block(block)).at(x, y) == if is_in_block(cell, block, x, y) { 255 } else { 0 }
}
