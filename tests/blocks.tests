import seamless { Block, Cell, Quadrants, draw }
import ./inputs { Sizes }
import ./pictures { fill_exactly_once, side_by_side }

test "▀ ▄ ▌ ▐ ▁ ▕ ▞ ▙ in a cell with odd sides" {
  blocks: List<Block> = [
    :upper(4),
    :lower(4),
    :left(4),
    :right(4),
    :lower(1),
    :right(1),
    :quadrants(Quadrants { upper_right: true, lower_left: true }),
    :quadrants(Quadrants { upper_left: true, lower_left: true, lower_right: true }),
  ]

  expect side_by_side(blocks.map(block => draw(Cell(3, 5), :block(block)))) == """
    ### ... #.. .## ... ..# .## #..
    ### ... #.. .## ... ..# .## #..
    ... ### #.. .## ... ..# #.. ###
    ... ### #.. .## ... ..# #.. ###
    ... ### #.. .## ### ..# #.. ###
    """
}

test "a block and its complement fill a cell exactly once" (sizes: Sizes, block: Block) {
  cell = sizes.cell()
  expect fill_exactly_once(draw(cell, :block(block)), draw(cell, :block(block.complement())))
}

fn ink(cell: Cell, block: Block) -> Int { draw(cell, :block(block)).pixels.count(p => p == 255) }

test "a bar grows by eighths, to within a pixel" {
  for length in 1..=70 {
    tall = Cell(1, length)
    wide = Cell(length, 1)
    var previous = 0
    for eighths in 0..=8 {
      size = ink(tall, :lower(eighths))
      expect size == ink(wide, :right(eighths))
      expect ink(tall, :upper(eighths)) == ink(wide, :left(eighths))
      expect (8 * size - length * eighths).abs() <= if length >= 4 { 4 } else { 7 }
      expect size >= previous
      if eighths != 4 { expect size == ink(tall, :upper(eighths)) }
      if 0 < eighths < 8 and length > 1 { expect 0 < size < length }
      if 0 < eighths and length >= 8 { expect size > previous }
      previous = size
    }
  }
}

test "quadrants line up with half blocks" (sizes: Sizes) {
  (half, quadrants) = each(
    (Block.upper(4), Quadrants { upper_left: true, upper_right: true }),
    (Block.lower(4), Quadrants { lower_left: true, lower_right: true }),
    (Block.left(4), Quadrants { upper_left: true, lower_left: true }),
    (Block.right(4), Quadrants { upper_right: true, lower_right: true }),
  )

  expect draw(sizes.cell(), :block(half)) == draw(sizes.cell(), :block(:quadrants(quadrants)))
}
