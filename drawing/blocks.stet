// Block characters, divided into whole pixels.
//
// A block and its complement are cut at the same place, so an odd pixel goes to just one of them.

import ./bitmap { Bitmap, Rect, Span, blank, fill, solid }
import ./cell { Cell, Pixels }

pub type Eighths = Int where 0 <= it <= 8

pub data Quadrants {
  upper_left: Bool = false,
  upper_right: Bool = false,
  lower_left: Bool = false,
  lower_right: Bool = false,
}

// The first four fill so many eighths of the cell, starting from that side.
pub type Block =
  | upper(Eighths)
  | lower(Eighths)
  | left(Eighths)
  | right(Eighths)
  | quadrants(Quadrants)

// The block that fills the rest of the cell.
pub fn Block.complement(self) -> Block {
  match self {
    :upper(eighths) => :lower(8 - eighths)
    :lower(eighths) => :upper(8 - eighths)
    :left(eighths) => :right(8 - eighths)
    :right(eighths) => :left(8 - eighths)
    :quadrants(filled) => :quadrants(Quadrants {
      upper_left: not filled.upper_left,
      upper_right: not filled.upper_right,
      lower_left: not filled.lower_left,
      lower_right: not filled.lower_right,
    })
  }
}

// Where a length is cut, so many eighths from the top or the left. Cuts in the second half mirror
// those in the first, so that ▔ is as thick as ▁.
pub fn cut(length: Pixels, eighths: Eighths) -> Size {
  if eighths <= 4 { thickness(length, eighths) } else { length - thickness(length, 8 - eighths) }
}

// The nearest whole number of pixels, or the smaller of two. A thin block keeps one pixel, unless
// that's the whole cell.
fn thickness(length: Pixels, eighths: Eighths) -> Size {
  if eighths == 0 or length == 1 { 0 } else { max(1, (length * eighths + 3) / 8) }
}

fn before_cut(length: Pixels, eighths: Eighths) -> Span {
  Span { start: 0, end: cut(length, eighths) }
}

fn after_cut(length: Pixels, eighths: Eighths) -> Span {
  Span { start: cut(length, eighths), end: length }
}

// Whether a block has ink at a pixel.
pub spec fn inks(cell: Cell, block: Block, x: Int, y: Int) -> Bool {
  match block {
    :upper(eighths) => y < cut(cell.height, eighths)
    :lower(eighths) => y >= cut(cell.height, 8 - eighths)
    :left(eighths) => x < cut(cell.width, eighths)
    :right(eighths) => x >= cut(cell.width, 8 - eighths)
    :quadrants(filled) => if y < cell.height / 2 {
      if x < cell.width / 2 { filled.upper_left } else { filled.upper_right }
    } else {
      if x < cell.width / 2 { filled.lower_left } else { filled.lower_right }
    }
  }
}

pub fn draw(cell: Cell, block: Block) -> Bitmap {
  claim result.width == cell.width and result.height == cell.height
  claim every y in 0..cell.height {
    every x in 0..cell.width {
      result.at(x, y) == if inks(cell, block, x, y) { solid } else { blank }
    }
  }

  (width, height) = (cell.width, cell.height)
  columns = Span { start: 0, end: width }
  rows = Span { start: 0, end: height }
  var bitmap = Bitmap.new(width, height)
  match block {
    :upper(eighths) => fill(edit bitmap, Rect { x: columns, y: before_cut(height, eighths) }, solid)
    :lower(eighths) =>
      fill(edit bitmap, Rect { x: columns, y: after_cut(height, 8 - eighths) }, solid)
    :left(eighths) => fill(edit bitmap, Rect { x: before_cut(width, eighths), y: rows }, solid)
    :right(eighths) => fill(edit bitmap, Rect { x: after_cut(width, 8 - eighths), y: rows }, solid)
    :quadrants(filled) => {
      (left, right) = (before_cut(width, 4), after_cut(width, 4))
      (upper, lower) = (before_cut(height, 4), after_cut(height, 4))
      if filled.upper_left { fill(edit bitmap, Rect { x: left, y: upper }, solid) }
      if filled.upper_right { fill(edit bitmap, Rect { x: right, y: upper }, solid) }
      if filled.lower_left { fill(edit bitmap, Rect { x: left, y: lower }, solid) }
      if filled.lower_right { fill(edit bitmap, Rect { x: right, y: lower }, solid) }
    }
  }

  bitmap
}
